ah am an as at aw ax be by do eh go ha he hi if in is it ma me my no of oh on or ow ox pa pi so to
up us we

ace act add ado ads aft age ago aid ail aim air ale all amp and ant any ape app apt arc are ark arm
art ash ask asp ate awe awl axe aye baa bad bag ban bar bat bay bed bee beg bet bib bid big bin bit
boa bob bog boo bop bow box boy bud bug bun bus but buy bye cab cad cam can cap car cat caw cob cod
cog con coo cop cot cow coy cry cub cud cue cup cur cut dab dad dam day den dew did die dig dim din
dip doe dog don dot dry dub dud due dug duo dye ear eat ebb eel egg ego eke elf elk elm emu end eon
era err eve ewe eye fad fan far fat fax fed fee fen few fez fib fig fin fir fit fix flu fly fob foe
fog for fox fro fry fun fur gab gag gal gap gas gel gem get gig gin gnu gob god goo got gum gun gut
guy gym had hag ham has hat hay hem hen her hew hex hey hid him hip his hit hob hoe hog hop hot how
hub hue hug hum hut ice icy ilk ill imp ink inn ion ire irk its ivy jab jam jar jaw jay jet jig job
jog jot joy jug jut keg key kid kin kit lab lad lag lap law lax lay led lee leg let lid lie lip lit
lob log lop lot low lug lye mad man map mar mat maw may men met mew mid mix mob mom moo mop mow mud
mug mum nab nag nap nay net new nib nil nip nit nod nor not now nub nun nut oaf oak oar oat odd ode
off oft oil old one opt orb ore our out owe owl own pad pal pan par pat paw pay pea peg pen pep per
pet pew pie pig pin pip pit ply pod pop pot pox pro pry pub pug pun pup put rag ram ran rap rat raw
ray red rev rib rid rig rim rip rob rod roe rot row rub rue rug rum run rut rye sac sad sag sap sat
saw say sea see set sew she shy sin sip sir sit six ski sky sly sob sod son sop sow soy spa spy sty
sub sue sum sun sup tab tad tag tan tap tar tax tea tee ten the thy tic tie tin tip toe ton too top
tot tow toy try tub tug two urn use van vat vet vex via vie vow wad wag wan war was wax way web wed
wee wet who why wig win wit woe wok won woo wow wry yak yam yap yaw yen yes yet yew you zag zap zig
zip zoo

able aced aces ache achy acid acne acre acts adds afar aged ages ahoy aide aids ails aims airs airy
ajar akin alas ales ally alms aloe also alto amen amid amok amps anew ante ants apes apex apps aqua
arch arcs area aria arid arks arms army arts arty ashy asks asps atom atop aunt aura auto avid avow
away awed awes awls awry axed axes axis axle babe baby back bade bags bail bait bake bald bale balk
ball balm band bane bang bank bans barb bard bare bark barn bars base bash bask bass bath bats bawl
bays bead beak beam bean bear beat beds beef been beep beer bees beet begs bell belt bend bent berg
best beta bets bevy bias bibs bide bids bike bile bill bind bins bird bite bits blab bled blew blip
blob bloc blog blot blow blue blur boar boas boat bobs bode body bogs boil bold bolt bomb bond bone
bony book boom boon boor boos boot bore born boss both bout bowl bows boys brag bran brat bray bred
brew brie brig brim brow buck buds buff bugs bulb bulk bull bump bung bunk buns bunt buoy burn burp
burr bury bush busk bust busy buys buzz byte cabs cafe cage cake calf call calm came camp cane cans
cape caps card care carp cars cart case cash cask cast cats cave caws cede cell cent chap char chat
chef chew chic chin chip chop chow chug chum cite city clad clam clan clap claw clay clef clip clod
clog clop clot club clue coal coat coax cobs coda code cogs coil coin cola cold colt coma comb come
cone cons cook cool coop coos cope cops copy cord core cork corn cost cosy cots coup cove cowl cows
cozy crab crag cram crew crib crop crow crux cube cubs cued cues cuff cull cult cups curb curd cure
curl curt cusp cute cuts cyan dabs dads daft dais dale dame damp dams dank dare dark darn dart dash
data date daub dawn days daze dead deaf deal dean dear debt deck deed deem deep deer deft defy deli
dell demo dens dent deny desk dewy dial dice died dies diet digs dill dime dims dine ding dins dint
dips dire dirt disc dish disk diva dive dock dodo doer does doff dogs dole doll dolt dome done dons
doom door dope dose dote dots dour dove down doze dozy drab drag dram draw drew drip drop drug drum
dual dubs duck duct dude duds duel dues duet duke dull duly dump dune dung dunk duos dupe dusk dust
duty dyed dyes each earl earn ears ease east easy eats eave ebbs echo eddy edge edgy edit eels eggs
egos eked elks elms else emit emus ends envy eons epic eras errs etch even ever eves evil ewer ewes
exam exit eyed eyes face fact fade fads fail fair fake fall fame fang fans fare farm fast fate fats
faun fawn faze fear feat feed feel fees feet fell felt fend fens fern feta feud fibs fife figs file
fill film find fine fins fire firm firs fish fist fits five fizz flab flag flak flan flap flat flaw
flax flay flea fled flee flew flex flip flit floe flog flop flow flue flux foal foam foes fogs foil
fold folk fond font food fool foot ford fore fork form fort foul four fowl foxy fray free fret frog
from fuel full fume fund funk furl furs fury fuse fuss fuzz gaff gags gain gait gala gale gall gals
game gang gape gaps garb gash gasp gate gave gawk gaze gear geek gels gems gene gent germ gets gift
gigs gild gill gilt gins gird girl gist give glad glee glen glib glob glow glue glug glum glut gnat
gnaw gnus goad goal goat gods goes gold golf gone gong good goof goon goop gore gory gosh gout gown
grab gram gray grew grey grid grim grin grip grit grow grub gulf gull gulp gums gunk guns guru gush
gust guts guys gyms hack hags hail hair hake hale half hall halo halt hams hand hang hard hare hark
harm harp hash hate hats haul have hawk haze hazy head heal heap hear heat heck heed heel heft heir
held helm help hemp hems hens herb herd here hero hers hewn hews hide high hike hill hilt hind hint
hips hire hiss hits hive hoax hobs hoed hoes hogs hold hole holy home hone honk hood hoof hook hoop
hoot hope hops horn hose host hour hove howl hubs hued hues huff huge hugs hulk hull hump hums hung
hunk hunt hurl hurt hush husk huts hymn hype ibis iced ices icon idea idle idly idol iffy ills imps
inch info inks inky inns into ions iota iris irks iron isle itch item jabs jack jade jail jamb jams
jars jaws jays jazz jeep jeer jell jerk jest jets jibe jigs jilt jinx jive jobs jogs join joke jolt
jots jowl joys judo jugs jump junk jury just jute juts kale keel keen keep kegs kelp kept kerb keys
kick kids kill kiln kilo kilt kind king kink kiss kite kits kiwi knee knew knit knob knot know labs
lace lack lacy lads lady lags laid lain lair lake lamb lame lamp land lane lank laps lard lark lash
lass last late laud lava lawn laws lays laze lazy lead leaf leak lean leap leek leer left legs lend
lens lent less lest lets levy liar lice lick lids lied lies life lift like lilt lily limb lime limo
limp line link lint lion lips lisp list live load loaf loam loan lobe lobs loch lock lode loft logo
logs loin loll lone long look loom loon loop loot lope lops lord lore lose loss lost lots loud lout
love lows luck lugs lull lump lung lure lurk lush lute lynx lyre mace made mage maid mail maim main
make male mall malt mama mane many maps mare mark mars mart mash mask mass mast mate math mats maul
maze mead meal mean meat meek meet meld melt memo mend menu meow mere mesa mesh mess mews mice mild
mile milk mill mime mind mine mini mink mint mire miss mist mite mitt moan moat mobs mock mode mold
mole molt moms monk mood moon moor moos moot mope mops more morn moss most mote moth move mown mows
much muck muff mugs mule mull mums murk muse mush musk must mute mutt myth nabs nags nail name nape
naps nave navy near neat neck need neon nerd nest nets news newt next nibs nice nick nigh nine nips
nits node nods none nook noon nope norm nose nosy note noun nova nubs null numb nuns nuts oafs oaks
oars oath oats obey oboe odds odes odor ogle ogre oils oily oink okay okra omen omit once ones only
onto onyx oops ooze opal open opts opus oral orbs orca ores ouch ours oust outs oval oven over owed
owes owls owns oxen pace pack pact pads page paid pail pain pair pale pall palm pals pane pang pans
pant papa pare park part pass past pate path pats pave pawn paws pays peak peal pear peas peat peck
peek peel peep peer pegs pelt pens pent perk perm pert pest pets pews pick pied pier pies pigs pike
pile pill pine ping pink pins pint pipe pips pita pith pits pity plan play plea pled plod plop plot
plow ploy plug plum plus pods poem poet poke poky pole poll polo pomp pond pony pool poor pope pops
pore pork port pose posh post posy pots pour pout pram pray prep prey prim prod prom prop pros prow
pubs puck puff pugs pull pulp puma pump punk puns punt puny pupa pups pure purl purr push puts putt
pyre quad quay quip quit quiz race rack racy raft rage rags raid rail rain rake ramp rams rang rank
rant raps rapt rare rash rasp rate rats rave rays raze read real ream reap rear redo reds reed reef
reek reel rein rely rend rent rest revs ribs rice rich ride rids rife riff rift rigs rile rime rims
rind ring rink riot ripe rips rise risk rite road roam roar robe robs rock rode rods role roll romp
roof rook room root rope rose rosy rota rote rots rout rove rows rubs ruby rude rued rues ruff rugs
ruin rule rump rune rung runs runt ruse rush rusk rust ruts sack sacs safe saga sage sags said sail
sake sale salt same sand sane sang sank saps sari sash sass sate save sawn saws says scab scam scan
scar scum seal seam sear seas seat sect seed seek seem seen seep seer sees self sell send sent serf
sets sewn sews sham shed shin ship shod shoe shoo shop shot show shun shut sick side sift sigh sign
silk sill silo silt sine sing sink sins sips sire sirs site sits size skew skid skim skin skip skis
skit slab slam slap slat slaw slay sled slew slid slim slip slit slob sloe slog slop slot slow slug
slum slur smog smug snag snap snip snob snow snub snug soak soap soar sobs sock soda sofa soft soil
sold sole solo some song sons soon soot sore sort soul soup sour sown sows span spar spas spat sped
spew spin spit spot spry spud spun spur stab stag star stay stem step stew stir stop stow stub stud
stun subs such suck suds sued sues suet suit sulk sumo sump sums sung sunk suns sups sure surf swab
swam swan swap swat sway swig swim swum sync tabs tack taco tact tags tail take talc tale talk tall
tame tamp tang tank tans tape taps tarn tarp tars tart task taut taxi teak teal team tear teas teed
teem teen tees tell temp tend tens tent term tern test text than that thaw thee them then they thin
this thou thud thug thus tick tics tide tidy tied tier ties tiff tile till tilt time tine tins tint
tiny tips tire toad toed toes tofu toga toil told toll tomb tome tone tong tons took tool toot tops
tore torn toss tote tots tour tout town tows toys tram trap tray tree trek trim trio trip trod trot
true tsar tuba tube tubs tuck tuft tugs tuna tune turf turn tusk tutu twig twin twit twos type typo
tyre ugly undo unit unto upon urge urns used user uses vain vale vamp vane vans vary vase vast vats
veal veer veil vein vend vent verb very vest veto vets vial vibe vice vied vies view vile vine visa
void vole volt vote vows wade wads waft wage wags waif wail wait wake walk wall wand wane want ward
ware warm warn warp wars wart wary wash wasp watt wave wavy waxy ways weak wean wear webs weds weed
week weep weir weld well welt wend went wept were west wets wham what when whet whew whey whim whip
whir whiz whoa whom wick wide wife wigs wild wile will wilt wily wimp wind wine wing wink wins wipe
wire wiry wise wish wisp with wits woes woke woks wolf womb wood woof wool woos word wore work worm
worn wove wows wrap wren writ yaks yams yank yaps yard yarn yawn yeah year yell yelp yeti yews yoga
yoke yolk yore your yowl yuck yule zany zaps zeal zero zest zinc zing zips zone zoom zoos
