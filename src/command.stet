// A command is typed with a slash, since its name may be a word in the list too. /help lists them
// in this order.
pub type Command =
  | moves
  | hint
  | undo
  | restart
  | redo
  | ladder
  | rules
  | report
  | solve
  | help
  | quit
