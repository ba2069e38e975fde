// Taking up what an owner has dangled.
import ../game { after, after_goodbyes }

test "the Admiral follows a question on her teased colleague, unless it mentions a pond" {
  session = after(["Tell me about yourself", "What colleague?"])
  expect session.last.contains("Ducks. Who told you?")
  expect session.last.ends_with("[7:02 | Admiral | held 2 of 10, 3 to spare]")

  stung = after(["Tell me about yourself", "Does the colleague have a pond?"])
  expect stung.last.contains("It is the Inland Sea")
  expect stung.last.contains("7:02. The Admiral sweeps on")
}

test "the Chancellor follows a bare 'What?' after his tease about his shadow" {
  session = after_goodbyes(3, ["Where is your shadow?", each("What?", "What for?", "What was it?")])
  expect session.last.contains("\"The rabbit,\" says the Chancellor")
  expect session.last.ends_with(
    "[7:20 | Chancellor | held 2 of 10, 3 to spare | also here: shadow]"
  )
}

test "the Architect follows 'Which materials?' after his tease about the weather" {
  session = after(["goodbye", "Nice weather", "Which materials?"])
  expect session.last.contains("the only serious architecture")
  expect session.last.ends_with(
    "[7:11 | Royal Architect | held 2 of 10, 3 to spare | also here: shadow]"
  )
}

test "the Astronomer Royal follows an answer to her tease about mornings" {
  session = after_goodbyes(9, ["Tell me about yourself", each("They eat", "Yes", "No")])
  expect session.last.contains("Breakfast! Then you've heard of it")
  expect session.last.ends_with(
    "[7:20 | Astronomer Royal | held 2 of 10, 3 to spare | also here: shadow]"
  )
}

test "a tease lapses once you've said something else" {
  var session = after(["Tell me about yourself", "asdf"])
  expect session.last.contains("hail my shadow")
  session.say("What colleague?")
  expect session.last.contains("anything with feathers on")
  expect session.last.contains("7:03. The Admiral sweeps on")
}

test "a tease outlasts a line that isn't for its owner" {
  aside = each("notes", "help", "Shadow, do sit down")
  session = after(["goodbye", "Nice weather", aside, "Architect, which?"])
  expect session.last.contains("the only serious architecture")
}
