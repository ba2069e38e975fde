// The Chancellor's candle, and the bell that rings if he doesn't have it.
import ../game { after_goodbyes }
import ./openings { chancellors_tale, with_candle }

test "without his candle, the Chancellor says why he can't stay, and leaves at the bell" {
  var session = after_goodbyes(3, chancellors_tale)
  expect session.last.contains("I can't wait out the bell without my candle")
  session.say_all(["shriek", "argument", "practice"])
  expect session.last.ends_with("[7:26 | Chancellor | held 8 of 10, 1 to spare]")
  session.say("Ulm")
  expect session.last.contains("7:27. The Chancellor sweeps on. It has been nine minutes")
  expect session.last.contains("the bell rings")
  session.wait_for("7:28. The Chancellor's shadow trudges up")
  expect session.last.contains("until he has his candle back")
  expect not session.last.contains("never get away")
}

test "with his candle, the Chancellor stays, and the ceremony honors you" {
  var session = with_candle()
  session.say_all(chancellors_tale)
  session.say("shriek")
  expect session.last.ends_with("[7:33 | Chancellor | held 6 of 10, 3 to spare]")
  session.say("Here is your candle")
  expect session.last.contains("Let them ring")
  expect session.last.ends_with("[7:34 | Chancellor | held 7 of 10, 4 to spare]")
  session.say_all(["argument", "practice", "Ulm"])
  expect session.last.contains("7:37. The Chancellor's shadow slides into place")
  expect session.last.contains("Keeper of the Tenth Minute")
}

test "the Chancellor disowns the candle at first, and hears it as a word of his tale" {
  var session = with_candle()
  session.say("Here is your candle")
  expect session.last.contains("no knowledge of any candle")
  expect session.last.contains("when I have made a full statement, and you have settled my doubts")
  expect session.last.ends_with(
    "[7:28 | Chancellor | held 1 of 10, 2 to spare | also here: shadow]"
  )
  session.say_all(["rabbit", "Why a candle?"])
  expect session.last.contains("had measles")
  expect session.last.ends_with(
    "[7:30 | Chancellor | held 3 of 10, 3 to spare | also here: shadow]"
  )
  expect session.carried() == [:chancellor]
}

test "an offended Chancellor takes the candle only after an apology" {
  var session = with_candle()
  session.say_all(chancellors_tale)
  session.say("You idiot")
  var mended = copy session
  session.say("Here is your candle")
  expect session.last.starts_with("\"Relations are suspended")
  expect session.last.ends_with("[7:34 | Chancellor | held 7 of 10, 1 to spare]")
  expect session.carried() == [:chancellor]

  mended.say_all(["sorry", "Here is your candle"])
  expect mended.last.contains("Let them ring")
  expect mended.last.ends_with("[7:35 | Chancellor | held 8 of 10, 2 to spare]")
}

test "the ninth minute isn't too late for the candle, but it's no use in your pocket" {
  var session = with_candle()
  session.say_all(chancellors_tale)
  session.say_all(["shriek", "argument", "practice"])
  var in_time = copy session
  in_time.say_all(["candle", ""])
  expect in_time.last.contains("7:37. The Chancellor's shadow slides into place")

  session.say("Ulm")
  expect session.last.contains("the bell rings")
  expect session.last.contains("until he has his candle back")
  expect session.last.contains("You have the candle, remember")
}

test "the bell doesn't ring for a Chancellor who leaves at nine in doubt" {
  var session = after_goodbyes(3, ["You kept your word", "rabbit", "Tilly", "rash", "bell"])
  session.wait(4)
  expect session.last.contains("7:27. The Chancellor sweeps on. \"Adjourned")
}

test "the bell doesn't ring for a Chancellor who leaves before nine, or who has his candle" {
  (sixth_line, minutes) = each(("", 8), ("candle", 9))
  var session = with_candle()
  session.say_all(chancellors_tale)
  session.say(sixth_line)
  session.wait(minutes - 7)
  session.say("goodbye")
  expect session.last.contains("7:{27 + minutes}. The Chancellor sweeps on. \"Adjourned")
  expect session.last.contains("until he has his candle back") == (sixth_line != "candle")
}

test "once the Chancellor has had his candle, the bell never troubles him again" {
  var session = with_candle()
  session.say_all(chancellors_tale)
  session.say_all(["candle", "goodbye", "goodbye"])
  session.wait_for("The Chancellor arrives")
  session.say_all(chancellors_tale)
  expect session.last.contains("held 5 of 10, 4 to spare") and not session.last.contains("notice")
  session.say_all(["shriek", "argument", "practice", "Ulm", "letter"])
  expect session.last.contains("Keeper of the Tenth Minute")
}
