// Games that have been played up to a point, for the tests in this folder to go on from.
import ../game { Session, after, after_goodbyes }

pub fn admiral_doubting() -> Session { after(["ducks", "Pomfret", "mutiny", "terms"]) }

// Begins a game, and gets as far as the Admiral's arrival on Tuesday with her eggshell.
pub fn with_eggshell() -> Session {
  var session = after_goodbyes(2, ["Have a seat", "May I have the eggshell?"])
  for _ in 0..5 { session.say("goodbye") }
  session
}

pub fn chancellor_begun() -> Session { after(["goodbye", "goodbye", "goodbye", "rabbit"]) }

pub fn chancellor_doubting() -> Session {
  var session = chancellor_begun()
  for line in ["Tilly", "rash", "bell"] { session.say(line) }
  session
}

// Begins a game, and gets as far as the Chancellor's arrival on Tuesday with his candle.
pub fn with_candle() -> Session {
  var session = after_goodbyes(5, ["Have a seat", "May I have the candle?"])
  for _ in 0..6 { session.say("goodbye") }
  expect session.last.ends_with("[7:27 | Chancellor | held 0 of 10, 3 to spare]")
  session
}

pub const chancellors_tale: [Str] = ["rabbit", "Tilly", "rash", "bell", "You kept your word"]

// These hold the Admiral from the start of a game, until her shadow is one minute away.
pub const nine_lines: [Str] = [
  "ducks", "Pomfret", "mutiny", "terms", "You are brave", "egg", "review", "Lieutenant", "lessons",
]
