// Praise, and the answers to an owner's doubt.
import ../game { Session, after }
import ./openings { admiral_doubting, chancellor_doubting }

// Says the line, which has to get an answer that asks again.
fn Session.puzzle(edit self, line: Str) {
  @say(line)
  expect @last.contains("how you meant that")
}

test "the Architect glows only if you like his dome" {
  var session = after(["goodbye"])
  session.puzzle("I hate your dome")
  expect session.last.contains("[7:10 | Royal Architect | held 1 of 10, 2 to spare")

  admired = after(["goodbye", "I admire your dome"])
  expect admired.last.contains("You've noticed the dome?")
  expect admired.last.contains("[7:10 | Royal Architect | held 1 of 10, 3 to spare")
}

test "the Admiral grows an inch at a leading question, and not at a denial" {
  session = after([each("Aren't you brave!", "Aren't you brave?")])
  expect session.last.contains("She has grown an inch")
  expect session.last.ends_with("[7:01 | Admiral | held 1 of 10, 3 to spare]")
  expect after(["You aren't brave"]).last.ends_with("[7:01 | Admiral | held 1 of 10, 2 to spare]")
}

test "the doubting Admiral asks again, and doesn't take a line backwards" {
  var session = admiral_doubting()
  session.puzzle(
    each("Nonsense! You were very brave", "You are no hero", "Totally ridiculous, isn't it?")
  )
  expect session.last.ends_with("[7:05 | Admiral | held 5 of 10, 3 to spare]")
  session.say("You were brave")
  expect session.last.contains("It did take some nerve")
}

test "the doubting Admiral takes a plain line as it's meant" {
  (line, answer, to_spare) = each(
    ("Not at all", "an egg in my best hat", 4),
    ("Don't be silly, you were brave", "an egg in my best hat", 4),
    ("Far from ridiculous", "an egg in my best hat", 4),
    ("Utterly ridiculous", "I shall want an apology", 2),
    ("Yes", "I shall want an apology", 2),
  )
  var session = admiral_doubting()
  session.say(line)
  expect session.last.contains(answer)
  expect session.last.ends_with("[7:05 | Admiral | held 5 of 10, {to_spare} to spare]")
}

test "the doubting Chancellor asks again, and is delighted only by plain praise" {
  var session = chancellor_doubting()
  session.puzzle(
    each(
      "Nonsense, you kept your word",
      "You broke a promise to a sick child",
      "You failed to keep your word",
    )
  )
  expect session.last.contains("[7:23 | Chancellor | held 5 of 10, 3 to spare")

  for line in ["You are not a fraud, you kept your word", "You never broke your word"] {
    var afresh = chancellor_doubting()
    afresh.say(line)
    expect afresh.last.contains("She did get her rabbit")
  }
}

test "the doubting Architect hears praise in a leading question" {
  session =
    after(["goodbye", "sandcastles", "recipe", "client", "complaint", "Isn't your dome lovely?"])
  expect session.last.contains("is a bucket, upside down") and session.last.contains("my rival")
  expect session.last.ends_with(
    "[7:14 | Royal Architect | held 5 of 10, 4 to spare | also here: shadow]"
  )
}

test "the doubting Admiral is reassured by any plain denial of the mockery" {
  var session = admiral_doubting()
  session.say(
    each(
      "By no means ridiculous",
      "In no way ridiculous",
      "There's no reason to feel silly",
      "You mustn't feel ridiculous",
      "You needn't feel foolish",
      "None of it is ridiculous",
      "It's neither silly nor ridiculous",
    )
  )
  expect session.last.contains("She searches your face for mockery")
  expect session.last.ends_with("[7:05 | Admiral | held 5 of 10, 4 to spare]")
}

test "a denial reaches the mockery that it denies, and no further" {
  (doubting, line, answer) = each(
    (admiral_doubting(), "I do not think that you are at all ridiculous", "an egg in my best hat"),
    (admiral_doubting(), "I won't lie - you are a fool", "I shall want an apology"),
    (chancellor_doubting(), "You are not a fraud and you kept your word", "did get her rabbit"),
  )
  var session = copy doubting
  session.say(line)
  expect session.last.contains(answer)
}

test "a denial of an owner's pride leaves their doubt standing" {
  var admiral = admiral_doubting(), praised = admiral_doubting(), chancellor = chancellor_doubting()
  admiral.say(each("You are by no means brave", "No one would call you brave"))
  expect admiral.guest(:admiral).owner.is_doubting
  expect admiral.last.ends_with("[7:05 | Admiral | held 5 of 10, 3 to spare]")

  praised.say("Certainly not, madam, you were brave")
  expect praised.last.contains("It did take some nerve")

  chancellor.say("You are in no way honest")
  expect chancellor.guest(:chancellor).owner.is_doubting
  expect chancellor.last.ends_with(
    "[7:23 | Chancellor | held 5 of 10, 3 to spare | also here: shadow]"
  )
}
