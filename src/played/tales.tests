// What keeps an owner talking, and what loses them.
import ../cast { Dignitary }
import ../game { Session, after }
import ../testing/prose { printed }
import ../script
import ./openings { chancellors_tale, with_candle }

test "following the tale holds the Admiral until her shadow comes" {
  var session = Session.new()
  for line in [
    "ducks?",
    "Who is Mrs Pomfret?",
    "A mutiny!",
    "What terms?",
    "Not at all",
    "An egg?",
    "the review",
  ] {
    session.say(line)
  }

  session.say("go on")
  session.say("Whose lessons?")
  session.say("What difficulty?")
  expect session.last.contains("7:10. The Admiral's shadow slides into place")
}

test "saying only 'go on' doesn't hold an owner" {
  var session = Session.new()
  session.say("ducks")
  for _ in 0..2 { session.say("go on") }
  expect session.last.contains("edging away")
  for _ in 0..4 { session.say("go on") }
  expect session.last.contains("7:07. The Admiral sweeps on")
}

test "asking about the marmalade, just as the Astronomer Royal has named it, shows listening" {
  var session = Session.new()
  session.wait_for("The Astronomer Royal arrives")
  session.play_well(7)
  session.say("go on")
  expect session.last.starts_with("\"Marmalade.")
  session.say("Marmalade?")
  expect not session.last.contains("edging away")
}

test "'Good job' keeps the Admiral's tale going, and isn't held against you" {
  var session = after(["ducks", "Good job"])
  expect session.last.contains("who led the mutiny")
  expect session.last.ends_with("[7:02 | Admiral | held 2 of 10, 4 to spare]")
  session.say("notes")
  expect session.last.starts_with("(Your pocket-book, on the Admiral: Loves ducks.)")
}

test "the praise that the Chancellor asks for wins its minute in the middle of his tale" {
  var session = with_candle()
  session.say_all(chancellors_tale)
  for line in ["Here is your candle", "go on", "You kept your word"] { session.say(line) }
  expect session.last.contains("I have kept every promise")
  expect session.last.contains("held 8 of 10, 4 to spare")
}

test "every tale is heard to its end, once, even if some minutes were wasted" {
  var session = Session.new()
  session.wait(each(0, 1, 2))
  session.play_well(100)
  for who in Dignitary.all {
    passages = script.of(who).tale.passages
    expect passages.size == 9
    for passage in passages {
      expect session.all.count(text => text == printed(passage.text)) == 1
    }
  }
}

test "nonsense gets a different hint from an owner each time" {
  var session = Session.new()
  for hint in ["hail my shadow", "feathers", "Something that floats"] {
    session.say("xyzzy")
    expect session.last.contains(hint)
  }
}

test "nonsense in the middle of the tale is pointed back to it" {
  var session = Session.new()
  session.say("ducks")
  session.say("xyzzy")
  expect session.last.contains("coming to Mrs Pomfret")
}

test "a dull topic costs a minute, and is remembered the next evening" {
  var session = Session.new()
  session.say("How is the navy?")
  session.say("Hello")
  expect session.last.contains("7:02. The Admiral sweeps on")

  session.wait_for("TUESDAY")
  session.wait_for("The Admiral arrives")
  expect session.last.contains("Not the navy again")
  session.say("Any new ships?")
  expect session.last.contains("We have done the navy")
  expect session.last.contains("The Admiral sweeps on")
}

test "someone who enjoyed your company spares a fourth minute next time" {
  var session = Session.new()
  session.say("ducks")
  session.wait_for("TUESDAY")
  session.wait_for("7:09. The Admiral arrives")
  expect session.last.contains("The intelligent doorkeeper")
  session.wait(4)
  expect session.last.contains("7:13. The Admiral sweeps on")
}
