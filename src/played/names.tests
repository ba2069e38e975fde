// Calling someone by name.
import ../game { Session, after }
import ./openings { admiral_doubting, chancellor_begun }

test "a name turns you to someone else, and the other's minutes run on" {
  var session = Session.new()
  session.wait_for("7:10.")
  expect session.last.ends_with(
    "[7:10 | Royal Architect | held 1 of 10, 2 to spare | also here: shadow]"
  )
  session.say("Shadow, what bores her?")
  expect session.last.contains("The navy")
  expect session.last.ends_with("[7:11 | Admiral's shadow | 4 to spare | also here: architect]")
  session.say("Architect! Sandcastles?")
  expect session.last.ends_with("held 3 of 10, 2 to spare | also here: shadow]")
}

test "the Architect answers to the name that he gives you" {
  session = after(["goodbye", "Who are you?", "Shadow", "Sir Lucan, I admire your dome"])
  expect session.all.any(text => text.starts_with("\"Sir Lucan Plumb."))
  expect session.last.contains("You've noticed the dome?")
}

test "a request to wait reaches the Architect with no comma by his name" {
  request =
    each("One moment please Architect", "Just a minute Architect", "Please Architect, one moment")
  session = after(["goodbye", "hello", "Shadow, have a seat", request])
  expect session.last.contains("Every good design has a gap")
  expect session.last.ends_with(
    "[7:12 | Royal Architect | held 3 of 10, 1 to spare | also here: shadow]"
  )
}

test "a short line reaches a shadow with no comma by its name, but talk about the shadow doesn't" {
  dismissed = after(["goodbye", "hello", "good night shadow"])
  expect dismissed.last.contains("7:11. The Admiral's shadow limps indoors")
  expect dismissed.last.ends_with("[7:11 | Royal Architect | held 2 of 10, 1 to spare]")

  comforted = after(["goodbye", "hello", each("Thank you shadow", "Have a seat shadow")])
  expect comforted.last.ends_with("[7:11 | Admiral's shadow | 6 to spare | also here: architect]")

  asked = after(["goodbye", "hello", "Have you met your shadow"])
  expect asked.last.contains("I put shadows in all my drawings")
}

test "calling the Chancellor by name doesn't pass for listening" {
  (line, answer, to_spare) = each(
    ("What about taxes?", "He looks at his watch", 2),
    ("Chancellor, what about taxes?", "He looks at his watch", 2),
    ("Chancellor, xyzzy", "coming to Tilly", 3),
    ("Chancellor, who is Tilly?", "My sister", 4),
  )
  var session = chancellor_begun()
  session.say(line)
  expect session.last.contains(answer)
  expect session.last.contains("[7:20 | Chancellor | held 2 of 10, {to_spare} to spare")
}

test "the Admiral passes over a 'sir'" {
  var session = admiral_doubting()
  session.say("Yes, sir")
  expect session.last.contains("I shall want an apology")
}

test "naming a shadow doesn't turn a question into an insult" {
  expect after(["goodbye", "", "Shadow, why does she feel a fool"]).last.contains("Her courage")
}
