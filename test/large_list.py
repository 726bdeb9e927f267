"""Helps scripts to play the built program, $PROGRAM, and to time hints on a list of 500,000 entries."""
import os
import random
import signal
import subprocess
import sys

HINT_SECONDS = 20

# With seed 1 and par 22, this wanders far from the charm, and ends in a dead end.
WANDER = """
    oucter outer oucter oucte oucta ucta umta umia umic umin umon unmon unmona unmon unmona unmon
    unmnn unmon unmona unmon nmon smon slon slan llan llaun llarn llrn llarn llrn lnrn lnrnd lnrndi
    lncndi
""".split()


def write_list():
    rng = random.Random(1)
    with open("large", "w") as file:
        for _ in range(500_000):
            print("".join(rng.choices("etaoinshrdlucm", k=rng.randint(3, 10))), file=file)


def play(options, lines):
    """Returns all that a run prints for these lines, and fails the script unless it exits with 0."""
    command = [os.environ["PROGRAM"], *options.split()]
    return subprocess.check_output(command, input="".join(f"{line}\n" for line in lines), text=True)


class Game(subprocess.Popen):
    """A puzzle on that list, which is played a line at a time."""

    def __init__(self, seed, par):
        self.options = f"--words large --seed {seed} --par {par}"
        command = [os.environ["PROGRAM"], *self.options.split()]
        super().__init__(command, stdin=subprocess.PIPE, stdout=subprocess.PIPE, text=True, bufsize=1)
        while "Rung 0:" not in self.paragraph():
            pass

    def paragraph(self):
        text = ""
        while (line := self.stdout.readline()) != "\n":
            assert line, f"the run with {self.options} ended"
            text += line
        return text.rstrip()

    def answer(self, line):
        print(line, file=self.stdin)
        return self.paragraph()

    def hint(self):
        """Returns the answer to /hint, and fails the script if that's late."""

        def give_up(*_):
            self.kill()
            sys.exit(f"a hint took over {HINT_SECONDS} seconds, with {self.options}")

        signal.signal(signal.SIGALRM, give_up)
        signal.alarm(HINT_SECONDS)
        text = self.answer("/hint")
        signal.alarm(0)
        return text
