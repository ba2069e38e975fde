// Asking an owner to wait.
import ../game { Session, after, after_goodbyes }
import ./openings { chancellors_tale, nine_lines, with_candle }

// Asks the Architect to wait at 7:10 on Monday, and spends the next minute on the Admiral's shadow.
fn aside() -> Session {
  after(["goodbye", "hello", "One moment, please", "Shadow, have a seat"])
}

// Gets three passages into the Astronomer Royal's tale on Tuesday, and keeps the Admiral's shadow
// at the door until 7:27.
fn astronomer_in_company() -> Session {
  var session = after_goodbyes(2, ["Have a seat"])
  session.wait_for("The Astronomer Royal arrives")
  session.say_all(["breakfast", "accident", "smell", "Shadow, have a seat"])
  session
}

test "the Architect waits while you get the eggshell" {
  var session = after(["goodbye", "hello", "One moment, please"])
  expect session.last.contains("Every good design has a gap")
  expect session.last.ends_with(
    "[7:11 | Royal Architect | held 2 of 10, 2 to spare | also here: shadow]"
  )
  session.say_all(["Shadow, have a seat", "May I have the eggshell?", "Architect, sandcastles"])
  expect session.carried() == [:admiral]
  expect session.last.ends_with(
    "[7:14 | Royal Architect | held 5 of 10, 3 to spare | also here: shadow]"
  )
}

test "the Chancellor waits while you get the slipper, and can still be held" {
  var session = with_candle()
  session.say_all(["rabbit", "Bear with me", "Shadow, have a seat", "May I have the slipper?"])
  session.say("Chancellor, Tilly")
  expect session.carried().has(:astronomer) and session.last.contains("had measles")
  expect session.last.ends_with(
    "[7:32 | Chancellor | held 5 of 10, 4 to spare | also here: shadow]"
  )
  session.say_all(["rash", "bell", "You kept your word", "Here is your candle", "shriek"])
  expect session.last.contains("7:37. The Chancellor's shadow slides into place")
}

test "the Architect waits while the Admiral meets her shadow, and goes on waiting alone" {
  var session = after(nine_lines)
  session.say("Architect, just a minute")
  expect session.last.contains("Every good design has a gap")
  expect session.last.contains("7:10. The Admiral's shadow slides into place")
  expect session.last.ends_with("[7:10 | Royal Architect | held 1 of 10, 3 to spare]")
  session.say_all(["notes", "help"])
  expect session.last.ends_with("restless.\n[7:12 | Royal Architect | held 3 of 10, 3 to spare]")
}

test "two can wait at once, and a wait's minutes count toward a meeting" {
  var session = astronomer_in_company()
  session.say_all(["Astronomer, butter", "No", "", "One moment", "notes", "Chancellor, one moment"])
  expect session.last.contains("7:28. The Astronomer Royal's shadow slides into place")
  session.say_all(["notes", "notes"])
  expect session.last.ends_with("[7:30 | Chancellor | held 3 of 10, 3 to spare]")
  expect session.all.filter(text => text.contains("restless"))
    == ["The Chancellor is growing restless."]
}

test "when a wait runs out, the Architect grows restless, and his patience runs on again" {
  var session = aside()
  session.say("May I have the eggshell?")
  expect session.last.contains("The Royal Architect is growing restless.")
  session.say("What is she proud of?")
  expect session.last.ends_with("[7:14 | Admiral's shadow | 3 to spare | also here: architect]")
  session.say("What must I never say?")
  expect session.last.contains("7:15. The Royal Architect sweeps on")
  expect session.all.count(text => text.contains("restless")) == 1
}

test "a line to the Architect ends his wait, and he declines to wait again" {
  var session = aside()
  session.say("Architect, hello")
  expect session.last.ends_with(
    "[7:13 | Royal Architect | held 4 of 10, 1 to spare | also here: shadow]"
  )
  session.say("Just a moment")
  expect session.last.contains("Two is a ruin")
  expect session.last.contains("7:14. The Royal Architect sweeps on")
  expect not session.all.any(text => text.contains("restless"))
}

test "an empty line to a shadow doesn't end the Architect's wait" {
  var session = aside()
  session.say("")
  expect session.last.contains("growing restless")
}

test "asking with nobody there uses up no wait, and an empty line ends one but a command doesn't" {
  var session = after(["goodbye", "Excuse me"])
  expect session.last.contains("no load-bearing part")
  expect session.last.ends_with(
    "[7:10 | Royal Architect | held 1 of 10, 2 to spare | also here: shadow]"
  )
  session.say("Excuse me")
  expect session.last.contains("Every good design has a gap")
  session.say(each("notes", "help"))
  expect session.last.ends_with("held 3 of 10, 2 to spare | also here: shadow]")
  session.say("")
  expect session.last.ends_with(
    "[7:13 | Royal Architect | held 4 of 10, 1 to spare | also here: shadow]"
  )
}

test "the Architect agrees to wait again on a later evening" {
  var session = aside()
  session.wait_for("WEDNESDAY")
  session.wait_for("The Royal Architect arrives")
  session.say_all(["hello", "One moment"])
  expect session.last.contains("Every good design has a gap")
}

test "an offended Architect who is asked to wait only wants an apology" {
  var session = after(["goodbye", "sandcastles", "You idiot", "One moment, please"])
  expect session.last.contains("until it says it is sorry")
  expect session.last.ends_with(
    "[7:12 | Royal Architect | held 3 of 10, 1 to spare | also here: shadow]"
  )
}

test "someone in doubt wants an answer, and will still wait once they have had it" {
  var session = astronomer_in_company()
  session.say_all(["Astronomer, butter", "One moment"])
  expect session.last.ends_with("held 6 of 10, 2 to spare | also here: shadow]")
  session.say_all(["No", "One moment"])
  expect session.last.contains("I shall appear stationary")
}

test "a longer line that only begins like a request to wait is an ordinary remark" {
  session = after(["goodbye", "sandcastles", "One moment, what recipe?"])
  expect session.last.contains("Eight parts sand")
  expect session.last.ends_with(
    "[7:11 | Royal Architect | held 2 of 10, 4 to spare | also here: shadow]"
  )
}

test "two requests to wait in one line only puzzle, and don't use up the request" {
  var session = after(["goodbye", "hello", "Excuse me, one moment"])
  expect session.last.contains("no load-bearing part")
  expect session.last.ends_with(
    "[7:11 | Royal Architect | held 2 of 10, 1 to spare | also here: shadow]"
  )
  session.say("One moment")
  expect session.last.contains("By all means")
  expect session.last.ends_with(
    "[7:12 | Royal Architect | held 3 of 10, 1 to spare | also here: shadow]"
  )
}

test "a shadow isn't asked to wait" {
  session = after(["goodbye", "hello", "Shadow, one moment"])
  expect session.last.ends_with("[7:11 | Admiral's shadow | 4 to spare | also here: architect]")
  expect session.guests().all(guest => not guest.owner.has_agreed_to_wait)
}

test "a wait is no way round the Architect's doubt" {
  var session =
    after(["goodbye", "sandcastles", "recipe", "client", "dome", "One moment", "notes", "notes"])
  expect session.last.ends_with("restless.\n[7:16 | Royal Architect | held 7 of 10, 2 to spare]")
  session.wait_for("7:18. The Royal Architect sweeps on")
  session.wait_for("7:19. The Royal Architect's shadow trudges up")
}

test "a wait is no way round the Chancellor's bell" {
  var session = with_candle()
  session.say_all(chancellors_tale)
  session.say("One moment")
  expect session.last.contains("A short recess is granted")
  session.say_all(["notes", "notes", "notes"])
  expect session.last.contains("7:36. The Chancellor sweeps on. It has been nine minutes")
}

test "someone who can't stay past nine minutes leaves in the middle of a wait" {
  var session = astronomer_in_company()
  session.say_all(["Astronomer, your sums are perfect", "", "", "One moment"])
  expect session.last.ends_with(
    "[7:26 | Astronomer Royal | held 8 of 10, 1 to spare | also here: shadow]"
  )
  session.say("notes")
  expect session.last.contains("7:27. The Astronomer Royal sweeps on")
  session.say("notes")
  expect session.last.contains("7:28. The Astronomer Royal's shadow trudges up")
  expect not session.all.any(text => text.contains("restless"))
}
