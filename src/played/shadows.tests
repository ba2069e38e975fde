// What a shadow tells you, and what pleases or hurts it.
import ../game { Session, after, after_goodbyes }

test "a shadow lets the subject slip even while you're busy, and tells the rest when you're free" {
  var session = Session.new()
  session.wait_for("7:10. The Admiral's shadow trudges up")
  expect session.last.contains("asked about her ducks")
  session.wait_for("The Royal Architect sweeps on")
  session.say("What is she proud of?")
  expect session.last.contains("Her courage")
  session.say("xyzzy")
  expect session.last.contains("what you must never say")
}

test "a shadow says how close you came to holding its owner" {
  (minutes, advice) = each((1, "That was five minutes!"), (4, "moment to bring up her courage"))
  var session = Session.new()
  session.play_well(minutes)
  session.wait_for("The Admiral's shadow trudges up")
  expect session.last.contains(advice)
}

test "a puzzled shadow varies its answer, and always suggests a question" {
  var session = Session.new()
  session.wait_for("The Royal Architect sweeps on")
  for answer in ["wind in my ears", "the outline of things", "in about ten minutes"] {
    session.say("xyzzy")
    expect session.last.contains(answer) and session.last.contains("Ask me what she is proud of")
  }
}

test "a shadow remembers an insult, and says what went wrong with its owner once it's mended" {
  var session = Session.new()
  session.wait_for("The Royal Architect sweeps on")
  session.say("Go away")
  session.wait_for("TUESDAY")
  session.wait_for("The Admiral's shadow trudges up")
  expect session.last.contains("not speaking to you")
  session.wait_for("The Astronomer Royal sweeps on")
  session.say("I do apologize")

  session.wait_for("WEDNESDAY")
  expect session.last.contains("The Admiral arrives")
  session.say("You old fool")
  session.wait_for("The Admiral's shadow trudges up")
  expect session.last.contains("Say you're sorry")
}

test "a shadow tells what its owner finds boring, and is hurt only if you call it so" {
  for line in ["boring", "boring topics", "topics she finds boring"] {
    session = after(["goodbye", "goodbye", line])
    expect session.last.contains("The navy") and session.last.contains("And the weather")
  }

  expect after(["goodbye", "goodbye", "You are boring"]).last.contains("walked on by experts")
}

test "a shadow isn't hurt by an insult that's denied" {
  session = after_goodbyes(2, ["No one thinks you are useless"])
  expect session.guest(:admiral).shadow.regard == :indifferent
}

test "an offer of a seat earns the eggshell, whatever else the line seems to ask" {
  offer = each(
    "You must be tired of all those steps. Have a seat",
    "I hate to see you limp. Have a seat",
    "You shouldn't be standing. Have a seat",
    "Would you not like a seat?",
    "Have a seat. What is she proud of?",
  )
  var session = after_goodbyes(2, [offer])
  expect session.last.contains("You give it the stool")
  expect session.last.contains("Her courage") == offer.contains("proud")
  session.say("May I have the eggshell?")
  expect session.carried() == [:admiral]
  expect session.last.ends_with("[7:12 | Admiral's shadow | 5 to spare]")
}

test "thanks beside a question about a secret don't earn the eggshell" {
  session = after_goodbyes(2, ["Thanks. What must I never say?", "May I have the eggshell?"])
  expect session.last.contains("A bit of kindness first")
}

test "a shadow that you ignored says so next time, and rests as long as ever" {
  var session = after_goodbyes(2, [])
  for _ in 0..5 { session.say("help") }
  for _ in 0..7 { session.say("goodbye") }
  expect session.evening() == 2 and session.last.contains("You hadn't a word for me last time")
  expect session.last.ends_with("[7:19 | Admiral's shadow | 5 to spare]")
}
