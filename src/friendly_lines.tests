// Lines that only look rude, in every mood.
import ./cast { Dignitary }
import ./testing/listeners { hearings }
import ./remark { Remark }
import ./script

// Returns ways for a line to go on, with a remark of each kind.
fn endings(who: Dignitary) -> List<Text> {
  part = script.of(who)
  [
    "",
    "?",
    " for work",
    " for {part.tale.subject}",
    " for the {part.temper.sore_spot}",
    " with that fool",
    ". What about {part.tale.passages[0].hook}?",
    ", but I admire {part.pride.point}",
    ", you idiot",
    ". Have a seat",
    ". Good night",
  ]
}

test "'you don't care' and 'was shut up' are heard as other words for them are" {
  who = each(Dignitary.all)
  (words, paraphrase) = each(
    ("You don't care", "You don't greatly care"),
    ("I hear you don't care", "I hear you don't greatly care"),
    ("She was shut up", "She was cooped up"),
    ("You were shut up", "You were cooped up"),
    ("You must have been shut up", "You must have been cooped up"),
  )
  for ending in endings(who) {
    line = "{words}{ending}"
    expect (line, hearings(line, who)) == (line, hearings("{paraphrase}{ending}", who))
  }

  heard = hearings(words, who)
  expect not heard.by_owner.has(:insult) and not heard.by_shadow.has([:insult])
}

test "'don't care' offends unless it follows 'you', and 'shut up' unless it follows 'was'" {
  line = each(
    "Don't care",
    "I don't care",
    "Thank you, don't care",
    "You don't care but I don't care",
    "You shut up",
    "Whoever it was, shut up",
    "You were shut up. Now shut up",
  )
  heard = hearings(line, each(Dignitary.all))
  expect heard.by_owner.all(move => move == :insult)
  expect heard.by_shadow.all(moves => moves == [:insult])
}

test "the dot of 'Mr.' or 'Mrs.' changes nothing" (before: Text, rest: Text) {
  for title in ["Mr", "Mrs", "MRS", "mr"] {
    plain = Remark("{before} {title} {rest}")
    expect Remark("{before} {title}. {rest}") == plain
    expect Remark("{before} {title}.{rest}") == Remark("{before} {title}\"{rest}")
  }
}

// NOTES.md asks whether this should stay.
test "the 'up' of 'was shut up' does for the 'in' of a phrase that follows it" {
  who = each(Dignitary.all)
  for rest in ["your hand", "the least you fool", "any way you fool", "the slightest you fool"] {
    line = "I don't think it was shut up {rest}"
    expect (line, hearings(line, who)) == (line, hearings(line.replace("shut up", "shut in"), who))
  }
}
