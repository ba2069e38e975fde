// What offends an owner, what only seems to, and what mends it.
import ../game { Session, after, after_goodbyes }

test "an offense lasts for evenings on end, until you apologize" {
  var session = Session.new()
  session.say("Do you keep ducks on your pond?")
  expect session.last.contains("It is the Inland Sea")
  session.wait_for("WEDNESDAY")
  session.wait_for("The Admiral arrives")
  expect session.last.contains("the first had better be an apology")
  session.say("ducks")
  expect session.last.contains("until it says it is sorry")
  session.say("I'm sorry")
  expect session.last.contains("Handsomely said")
  expect session.last.contains("The Admiral sweeps on")

  session.wait_for("The Admiral arrives")
  expect session.last.contains("You again")
}

test "an apology for not apologizing works, and a refusal doesn't" {
  (line, answer) = each(
    ("I am sorry I did not apologize sooner", "Handsomely said"),
    ("I will never apologize", "until it says it is sorry"),
  )
  expect after(["You fool", line]).last.contains(answer)
}

test "rudeness wins no minute by coming with a question" {
  (line, answer, to_spare) = each(
    ("You are boring. Are we done?", "I shall want an apology", 2),
    ("Shut up, will you?", "I shall want an apology", 2),
    ("How boring!", "how you meant that", 3),
  )
  var session = after(["ducks"])
  session.say(line)
  expect session.last.contains(answer)
  expect session.last.ends_with("[7:02 | Admiral | held 2 of 10, {to_spare} to spare]")
}

test "the Architect is stung if you ask whether his tower doesn't lean" {
  expect after(["goodbye", "Doesn't your tower lean?"]).last.contains("East Tower does not lean")
}

test "a real dismissal offends the Admiral" {
  session = after(["ducks", each("Shut up", "I don't care")])
  expect session.guest(:admiral).owner.regard == :offended
}

test "a fair question doesn't offend by having a 'you' in it" {
  session = after(["goodbye", "sandcastles", "recipe", "Do you think the client was ugly?"])
  expect session.last.contains("A crab. He moved in")
}

test "the Astronomer Royal isn't offended by her shadow's own words" {
  session = after_goodbyes(15, ["I hear you don't care for stars. Tell me about breakfast"])
  expect session.last.ends_with(
    "[7:10 | Astronomer Royal | held 1 of 10, 4 to spare | also here: shadow]"
  )
}

test "the Admiral isn't offended by talk of being shut up, or by the dot in 'Mrs.'" {
  shed = after(["ducks", "Pomfret", "mutiny", "You were shut up in the shed for two days!"])
  expect shed.guest(:admiral).owner.is_doubting
  expect shed.last.ends_with("[7:04 | Admiral | held 4 of 10, 4 to spare]")

  dotted = after(["ducks", "I don't think Mrs. Pomfret is silly"])
  expect dotted.last.contains("Mrs Pomfret is white, stout")
  expect dotted.last.ends_with("[7:02 | Admiral | held 2 of 10, 4 to spare]")
}
