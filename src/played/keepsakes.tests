// Getting a keepsake from its shadow, and giving it back.
import ../cast { Dignitary }
import ../game { Session, after_goodbyes }
import ../testing/prose { printed }
import ../script
import ./openings { with_eggshell }

test "a shadow mentions its keepsake on arriving, unless it's offended or has parted with it" {
  who = each(Dignitary.all)
  (line, mentions_it) = each(("hello", true), ("You idiot", false), ("Sit. Hand it over", false))
  arrival = "The {who.title}'s shadow trudges up"
  glimpse = printed(script.of(who).keepsake.carried)
  var session = Session.new()
  session.wait_for(arrival)
  expect session.last.contains(glimpse)
  session.say("Shadow, {line}")
  session.wait_for(arrival)
  expect session.last.contains(glimpse) == mentions_it
}

test "the Chancellor's shadow gives the candle to someone who has been kind" {
  var session = after_goodbyes(5, [])
  expect session.last.contains("The Chancellor's shadow trudges up")
  expect session.last.contains("a stub of nursery candle")
  session.say("What are you carrying?")
  expect session.last.contains("A bit of kindness first")
  expect session.last.ends_with("[7:29 | Chancellor's shadow | 4 to spare]")
  for line in ["Have a seat", "May I have the candle?"] { session.say(line) }
  expect session.last.contains("It makes over the candle")
  expect session.last.ends_with("[7:31 | Chancellor's shadow | 4 to spare]")
  session.say("notes")
  expect session.last.contains(
    "on the Chancellor: Loves rabbits on the wall. You have his candle.)"
  )
}

test "a hurt shadow wants an apology, and then a kindness, for the candle" {
  var session = after_goodbyes(5, ["Have a seat", "You idiot", "May I have the candle?"])
  expect session.last.contains("I should want an apology")
  for line in ["sorry", "Have a seat", "May I have the candle?"] { session.say(line) }
  expect session.last.contains("It makes over the candle")
  expect session.last.ends_with("[7:34 | Chancellor's shadow | 1 to spare]")
}

test "one line can be kind to a shadow and ask for its keepsake, in one minute" {
  session = after_goodbyes(5, ["May I have the candle? Do sit down"])
  expect session.last.contains("I'll take a recess") and session.last.contains("It makes over")
  expect session.last.ends_with("[7:29 | Chancellor's shadow | 6 to spare]")
}

test "you can carry several keepsakes overnight, and are told whose each is" {
  var session = after_goodbyes(2, ["Sit. Hand it over", "goodbye", "goodbye", "goodbye"])
  session.say_all(["Sit. Hand it over", "You idiot", "goodbye"])
  expect session.last.contains("TUESDAY")
  for (line, answer) in [
    ("Is this your eggshell?", "Try the Admiral."),
    ("Here is your candle", "Try the Chancellor."),
    ("Here is your starfish", "no load-bearing part"),
  ] {
    session.say(line)
    expect session.last.contains(answer)
  }

  expect session.last.contains("7:03. The Royal Architect sweeps on")
  expect session.carried() == [:admiral, :chancellor]
}

test "the Admiral takes her eggshell for two minutes, and her tale waits" {
  var session = with_eggshell()
  session.say_all(["ducks", "Pomfret", "mutiny", "terms", "You are brave", "", ""])
  expect session.last.ends_with("[7:16 | Admiral | held 7 of 10, 2 to spare]")
  session.say("I have your eggshell")
  expect session.last.contains("keeping something whole") and session.last.contains("as the egg")
  expect session.last.ends_with("[7:17 | Admiral | held 8 of 10, 3 to spare]")
  session.say("egg")
  expect session.last.contains("the Grand Review")
}

test "a keepsake is its owner's for good, even if they then get away" {
  var session = with_eggshell()
  session.say_all(["ducks", "Pomfret", "mutiny", "terms", "No", "eggshell", "goodbye", "goodbye"])
  session.say("What are you carrying?")
  expect session.last.contains("The Admiral has it, thanks to you")
  session.wait_for("The Admiral arrives")
  session.say_all(["Admiral, ducks", "Pomfret", "mutiny", "terms", "No", "eggshell"])
  expect session.last.contains("You've lost me")
}
