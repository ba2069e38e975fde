// The clock, and who comes and goes.
import ../game { Session, after, after_goodbyes }
import ./openings { nine_lines }

test "the first evening's comings and goings" {
  var session = Session.new()
  session.wait_for("TUESDAY")
  expect session.news() == [
    "7:00. The Admiral arrives",
    "7:03. The Admiral sweeps on",
    "7:09. The Royal Architect arrives",
    "7:10. The Admiral's shadow trudges up",
    "7:12. The Royal Architect sweeps on",
    "7:15. The Admiral's shadow limps indoors",
    "7:18. The Chancellor arrives",
    "7:19. The Royal Architect's shadow trudges up",
    "7:21. The Chancellor sweeps on",
    "7:24. The Royal Architect's shadow limps indoors",
    "7:28. The Chancellor's shadow trudges up",
    "7:33. The Chancellor's shadow limps indoors",
    "7:00. The Royal Architect arrives",
  ]
}

test "the Astronomer Royal joins on the second evening, and the Chancellor stays last" {
  var session = Session.new()
  session.wait_for("TUESDAY")
  expect session.guests().map(guest => guest.who())
    == [:architect, :admiral, :astronomer, :chancellor]
}

test "the clock runs by itself only while the step is empty" {
  var session = Session.new()
  session.wait(2)
  expect session.last.contains("[7:02")
  session.wait(1)
  expect session.last.contains("The step is empty for 6 minutes.")
  expect session.last.contains("[7:09")
}

test "a goodbye takes its minute, and ends the talk" {
  var session = Session.new()
  session.say("Good night, ma'am")
  expect session.last.contains("7:01. The Admiral sweeps on")
}

test "an owner who leaves a minute short misses her shadow" {
  var session = Session.new()
  session.play_well(8)
  session.say("Goodbye")
  session.say("")
  expect session.news().has("7:09. The Admiral sweeps on")
  expect session.last.contains("7:10. The Admiral's shadow trudges up")
}

test "a pair who have met are glimpsed as the next evening opens, and only then" {
  var session = after(nine_lines)
  session.say("shore")
  for _ in 0..4 { session.say("goodbye") }
  expect session.last.contains("~ ~ ~ TUESDAY EVENING ~ ~ ~\nDown the avenue, at a waddle")
  expect session.last.contains("in line astern.\n7:00. The Royal Architect arrives")
  for _ in 0..6 { session.say("goodbye") }
  expect session.last.contains("~ ~ ~ WEDNESDAY EVENING ~ ~ ~\n7:00. The Astronomer Royal arrives")
}

test "Monday comes round again after Sunday" {
  session = after_goodbyes(54, [])
  expect session.all.filter(text => text.starts_with("~")).last_items(2)
    == ["~ ~ ~ SUNDAY EVENING ~ ~ ~", "~ ~ ~ MONDAY EVENING ~ ~ ~"]
  expect session.last.contains("7:38. The Chancellor's shadow limps indoors.\nThat is everyone")
  expect session.last.ends_with("[7:00 | Royal Architect | held 0 of 10, 3 to spare]")
}
