// Which lines send someone away, and what a shadow says as it goes.
import ../game { Session, after, after_goodbyes }

// Gives the Admiral's shadow the stool, and hears all three of its secrets.
fn told_all() -> Session {
  after_goodbyes(2, [
    "Have a seat",
    "What is she proud of?",
    "What must I never say?",
    "What bores her?",
  ])
}

test "talk about a goodbye sends nobody away" {
  var session = after_goodbyes(1, ["sandcastles", "recipe", "client", "complaint", "Your dome"])
  session.say_all(["rival", "moat", "flag", "So you said goodbye to the castle"])
  expect session.last.ends_with(
    "[7:18 | Royal Architect | held 9 of 10, 4 to spare | also here: chancellor]"
  )
  expect after_goodbyes(15, ["It's a good night for stars"]).last
    == after_goodbyes(15, ["It's a night for stars"]).last
}

test "an exclamation before a goodbye doesn't keep an owner from leaving" {
  goodbye = each("What a lovely story! Good night", "well goodbye then", "Have a good night")
  session = after(["ducks", goodbye])
  expect session.last.contains("7:02. The Admiral sweeps on")
  expect session.last.ends_with("[7:09 | Royal Architect | held 0 of 10, 3 to spare]")
}

test "an exclamation before a goodbye doesn't keep a shadow from leaving" {
  session = after_goodbyes(2, ["How kind. Good night"])
  expect session.last.contains("7:11. The Admiral's shadow limps indoors")
}

test "a shadow remembers the thanks that came with a goodbye" {
  var session = after_goodbyes(2, ["Thank you, good night"])
  expect session.last.contains("7:11. The Admiral's shadow limps indoors")
  expect session.last.ends_with("[7:18 | Chancellor | held 0 of 10, 3 to spare]")
  for _ in 0..7 { session.say("goodbye") }
  expect session.last.contains("has been waving ever since")
  expect session.last.ends_with("[7:19 | Admiral's shadow | 6 to spare]")
  session.say("May I have the eggshell?")
  expect session.carried() == [:admiral]
}

test "the Admiral's shadow is pleased by a kind goodbye, and doesn't lie at anchor" {
  var session = after_goodbyes(2, [each("Thank you, good night", "Have a seat. Good night")])
  expect not session.last.contains("stool") and not session.last.contains("anchor")
  expect session.last.contains("a following wind")
  expect session.last.contains("7:11. The Admiral's shadow limps indoors")
  expect session.last.ends_with("[7:18 | Chancellor | held 0 of 10, 3 to spare]")
  for _ in 0..7 { session.say("goodbye") }
  expect session.last.contains("has been waving ever since")
  expect session.last.ends_with("[7:19 | Admiral's shadow | 6 to spare]")
}

test "the Architect's shadow doesn't offer to stop a while after a kind goodbye" {
  session = after_goodbyes(4, ["Thanks, bye"])
  expect not session.last.contains("stretches out") and not session.last.contains("stop a while")
  expect session.last.contains("all the way indoors")
  expect session.last.contains("7:20. The Royal Architect's shadow limps indoors")
}

test "the Chancellor's shadow takes no recess after a kind goodbye" {
  session = after_goodbyes(5, ["Thanks, bye"])
  expect not session.last.contains("sits down") and not session.last.contains("recess")
  expect session.last.contains("The House rises")
  expect session.last.contains("7:29. The Chancellor's shadow limps indoors")
}

test "the Astronomer Royal's shadow doesn't say that it will stay after a kind goodbye" {
  session = after_goodbyes(12, ["Thank you, good night"])
  expect not session.last.contains("I'll stay")
  expect session.last.contains("I shall set now")
  expect session.last.contains("7:29. The Astronomer Royal's shadow limps indoors")
  expect session.last.ends_with("[7:37 | Chancellor's shadow | 5 to spare]")
}

test "a shadow doesn't tell a secret twice over, or invite a question as it leaves" {
  asked = after_goodbyes(2, ["Have a seat", "Have a seat. What is she proud of?"])
  expect asked.last.count("Her courage") == 1
  thanked = after_goodbyes(2, ["Thank you, good night"])
  expect thanked.last.contains("That's seamanlike") and not thanked.last.contains("It leans closer")
}

test "a shadow that has told all invites nothing after a kind goodbye" {
  line = each("Thanks, bye", "Thank you. Hand it over, and good night")
  var session = told_all()
  session.say(line)
  expect not session.last.contains("Ask about me") and not session.last.contains("say good night")
  expect session.last.contains("a following wind")
  expect session.carried().has(:admiral) == line.contains("Hand it over")
  expect session.last.contains("7:15. The Admiral's shadow limps indoors")
}

test "a shadow hands over its keepsake as it leaves, with no word of staying" {
  session = after_goodbyes(2, ["Thank you. Hand it over, and good night"])
  expect not session.last.contains("stool") and not session.last.contains("anchor")
  expect session.last.contains("a following wind")
  expect session.last.contains("It lowers the eggshell") and session.carried() == [:admiral]
  expect session.last.contains("Then say, 'Here is your eggshell'")
  expect session.last.contains("7:11. The Admiral's shadow limps indoors")
}

test "a second kindness pleases a shadow as it leaves, and still draws a secret" {
  var session = after_goodbyes(2, ["Have a seat", "Thank you, good night"])
  expect session.last.contains("Her courage") and session.last.contains("a following wind")
  expect session.last.contains("7:12. The Admiral's shadow limps indoors")
  session.say("notes")
  expect session.last.contains("Proud of her courage.")
}

test "thanks with no goodbye settle a shadow, or get its invitation" {
  settled = after_goodbyes(2, ["Thank you"])
  expect settled.last.contains("You give it the stool") and settled.last.contains("lie at anchor")
  expect settled.last.ends_with("[7:11 | Admiral's shadow | 6 to spare]")

  var session = told_all()
  session.say("Thanks")
  expect session.last.contains("That's all I have on the subject of my better half. Ask about me")
  expect session.last.ends_with("[7:15 | Admiral's shadow | 2 to spare]")
}

test "an offended shadow only says good night to a kind goodbye" {
  session = after_goodbyes(2, ["You idiot", "Thank you, good night"])
  expect session.last.lines()[..2] == [
    `"Good night, doorkeeper. Same time tomorrow, plus ten."`,
    "7:12. The Admiral's shadow limps indoors.",
  ]
}

test "an offended shadow keeps its keepsake from a request with a goodbye, and goes in" {
  session = after_goodbyes(2, ["You idiot", "Hand it over, good night"])
  paragraphs = session.last.lines()
  expect paragraphs[0].starts_with("It puts the eggshell behind its back")
  expect paragraphs[0].contains("I should want an apology")
  expect paragraphs[1..3] == [
    `"Good night, doorkeeper. Same time tomorrow, plus ten."`,
    "7:12. The Admiral's shadow limps indoors.",
  ]
}
