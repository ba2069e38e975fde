// The ceremonies, and the end of the game.
import ../cast { Dignitary }
import ../game { Session, after }
import ../testing/prose { printed }
import ../script
import ./openings { nine_lines, with_eggshell }

// Plays well, but holds none of these until it has their keepsake, which it then gives back.
fn Session.win_giving_back(edit self, chosen: [Dignitary]) {
  for _ in 0..200 {
    if @is_won() { return }
    listener = @listener()
    guest = @guest(listener.who)
    is_chosen = chosen.has(listener.who)
    @say(
      if is_chosen and guest.shadow.has_keepsake {
        if listener.form == :owner { "goodbye" } else { "Have a seat. What are you carrying?" }
      } else if is_chosen and listener.form == :owner and guest.owner.would_take_keepsake() {
        "Here is your {script.of(listener.who).keepsake.name}"
      } else {
        @best_line()
      }
    )
  }
}

test "a goodbye in the tenth minute ends in the rest of the tale, and a meeting" {
  var session = after(nine_lines)
  session.say("goodbye")
  expect session.last.starts_with("You hold the door wide.")
  expect session.last.contains(
    "Best passage I ever made.\"\n7:10. The Admiral's shadow slides into"
  )
  expect session.last.contains(
    "thanks the doorkeeper, without whom both parties would have been on time"
  )
}

test "an insult in the tenth minute ends the tale, but not the meeting" {
  var session = after(nine_lines)
  session.say("You idiot")
  expect session.last.contains("I shall want an apology.\"\n7:10. The Admiral's shadow slides into")
  expect session.last.contains("pardons the doorkeeper for certain remarks")
}

test "the ceremony recalls how you treated the shadow" {
  (line, recalled) = each(("Do sit down", "kind to the tired"), ("Go away", "certain remarks"))
  var session = Session.new()
  session.wait_for("The Royal Architect sweeps on")
  session.say(line)
  session.wait_for("TUESDAY")
  session.wait_for("The Admiral arrives")
  session.play_well(10)
  expect session.last.contains("The Admiral's shadow slides into place")
  expect session.last.contains(recalled)
}

test "the ceremony honors you for a keepsake that you gave back, or else it's handed over there" {
  (start, sixth_line, presentation) = each(
    (Session.new(), "eggshell", "The shadow hands over the eggshell itself"),
    (with_eggshell(), "", "You hand over the eggshell"),
    (with_eggshell(), "eggshell", "an honorary Rear Duck"),
  )
  var session = copy start
  session.say_all(["ducks", "Pomfret", "mutiny", "terms", "You are brave", sixth_line])
  session.say_all(["egg", "review", "Lieutenant", "lessons"])
  expect session.last.contains("The Admiral's shadow slides into place")
  expect session.all.count(text => text.contains("over the eggshell") or text.contains("Rear Duck"))
    == 1
  expect session.last.contains(presentation)
  expect session.given_back().has(:admiral) == presentation.contains("Rear Duck")

  // Either way, it's no longer yours to show.
  session.say("Is this your eggshell?")
  expect session.carried() == [] and not session.last.contains("Try the Admiral")
}

test "a perfect game unites all four in two evenings, and ends" {
  var session = Session.new()
  session.play_well(100)
  expect session.news().filter(news => news.ends_with("slides into place")) == [
    "7:10. The Admiral's shadow slides into place",
    "7:19. The Royal Architect's shadow slides into place",
    "7:10. The Astronomer Royal's shadow slides into place",
    "7:19. The Chancellor's shadow slides into place",
  ]
  expect session.all.count(text => text.contains("in line astern")) == 1
  expect session.last.contains("It has taken you 2 evenings.")
  expect session.last.ends_with("THE END")
}

test "all but the Chancellor can be held without keepsakes, and the ending says one of four" {
  var session = after(nine_lines)
  session.say("shore")
  expect session.last.contains("7:10. The Admiral's shadow slides into place")
  expect session.last.contains("The shadow hands over the eggshell itself")
  session.play_well(100)
  expect session.last.contains("You gave back one of four keepsakes")
}

test "the ending counts the keepsakes that you gave back, and all four earn a scene" {
  others = [Dignitary.admiral, Dignitary.architect, Dignitary.astronomer]
  var chosen: List<Dignitary> = [:chancellor], session = Session.new()
  for who in others {
    if each(false, true) { chosen.push(who) }
  }

  session.win_giving_back(chosen)
  expect session.last.ends_with("THE END")
  count = ["one of four", "two of four", "three of four", "all four"][chosen.size - 1]
  expect session.last.contains("You gave back {count} keepsakes")
  expect session.last.contains("There is more to find") == (chosen.size < 4)
  expect session.last.contains("By that one small light") == (chosen.size == 4)
  for who in Dignitary.all {
    keepsake = script.of(who).keepsake
    for prose in [keepsake.entrusted, keepsake.cherished, keepsake.honor] {
      times = session.all.count(text => text.starts_with(printed(prose)))
      expect times == if chosen.has(who) { 1 } else { 0 }
    }
  }
}
