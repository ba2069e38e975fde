// The few lines that are meant for the game, and not for anyone at the door.

pub type Command = help | notes | quit

// A command has to be the whole line, spelled out, since "note?" is a fair thing to ask someone.
pub fn parse(line: Str) -> Command? {
  match line.trim().trim_chars(ascii_set(".!")).lower_ascii() {
    "help" | "hint" | "instructions" => :help
    "notes" | "notebook" | "pocket-book" | "pocketbook" => :notes
    "quit" | "exit" => :quit
    else => none
  }
}

expect parse(" Notes. ") == :notes
expect parse("note?") is none
expect parse("quit?") is none
expect parse("help me") is none
