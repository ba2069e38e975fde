// The commands, and the pocket-book.
import ../game { Session, after, after_goodbyes }
import ./openings { chancellors_tale, with_eggshell }

test "help and the pocket-book each take their minute" {
  var session = Session.new()
  session.say("notes")
  expect session.last.contains("which is blank")
  session.say("HELP")
  expect session.last.contains("Standing Orders") and session.last.contains("keepsakes")
  expect session.last.contains("One moment, please")
  expect session.last.ends_with("[7:02 | Admiral | held 2 of 10, 1 to spare]")
}

test "the pocket-book holds just what you've learned, and opens when its owner comes back" {
  var session = Session.new()
  session.say("Terrible weather")
  session.say("notes")
  expect session.last.starts_with("(Your pocket-book, on the Admiral: Bored by the weather.)")
  session.wait_for("The Royal Architect arrives")
  session.say("Good night")
  session.say("What is she proud of?")
  session.say("What offends her?")
  session.say("Good night")
  session.wait_for("TUESDAY")
  session.wait_for("The Admiral arrives")
  expect session.last.contains(
    `Loves ducks. Proud of her courage. Never say "pond". Bored by the weather. `
      + "The shadow has her eggshell.)"
  )
}

test "the pocket-book says who has a keepsake, but not before you've heard of it" {
  var session = after(["ducks", "Pomfret", "mutiny", "terms", "You are brave", "notes"])
  expect session.last.starts_with("(Your pocket-book") and not session.last.contains("eggshell")
  session.say_all(["egg", "review", "Lieutenant", "lessons", "notes"])
  expect session.last.contains("The Admiral has her eggshell back.)")

  var giving = with_eggshell()
  expect giving.last.contains("You have her eggshell.)")
  giving.say_all(["ducks", "Pomfret", "mutiny", "terms", "You are brave", "eggshell", "notes"])
  expect giving.last.contains("The Admiral has her eggshell back.)")
  expect giving.last.contains("The shadow has his candle.)") and not giving.last.contains("slipper")
}

test "the Chancellor's warning puts the candle in the pocket-book, and his tale alone doesn't" {
  expect not after_goodbyes(3, ["rabbit", "notes"]).last.contains("his candle")
  var session = after_goodbyes(3, chancellors_tale)
  session.say("notes")
  expect session.last.contains("The shadow has his candle.")
}

test "the commands answer to their other names" {
  var session = Session.new()
  for (line, answer) in [
    ("hint", "Standing Orders"),
    ("Instructions.", "Standing Orders"),
    ("notebook", "your pocket-book, which is blank"),
    ("pocket-book", "your pocket-book, which is blank"),
  ] {
    session.say(line)
    expect session.last.contains(answer)
  }

  expect session.last.ends_with(
    "[7:10 | Royal Architect | held 1 of 10, 2 to spare | also here: shadow]"
  )
  session.say("exit")
  expect session.last.starts_with("You hang up the keys") and session.game.is_over()
}
