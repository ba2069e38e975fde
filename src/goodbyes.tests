// Which lines send a listener away, in every mood.
import ./cast { Dignitary }
import ./testing/listeners { hearings }
import ./script

const goodbyes: List<Text> = [
  "goodbye", "good-bye", "bye", "bye bye", "farewell", "goodnight", "good night", "see you later",
]

fn sends_both_away(line: Str, who: Dignitary) -> Bool {
  heard = hearings(line, who)
  heard.by_owner.all(move => move == :farewell)
    and heard.by_shadow.all(moves => moves.has(:farewell))
}

fn sends_either_away(line: Str, who: Dignitary) -> Bool {
  heard = hearings(line, who)
  heard.by_owner.has(:farewell) or heard.by_shadow.any(moves => moves.has(:farewell))
}

// Returns a remark of each kind, to go with the goodbye that's talked about.
fn topics(who: Dignitary) -> List<Text> {
  part = script.of(who)
  [
    "",
    "xyzzy",
    "work",
    "that old fool",
    "{part.tale.subject}",
    "{part.tale.passages[0].hook}",
    "{part.pride.point}",
    "the {part.temper.sore_spot}",
  ]
}

test "a line that tells of a goodbye means what the rest of it means" {
  who = each(Dignitary.all)
  opening = each("So you said", "You went without saying", "She never said")
  for topic in topics(who) {
    rest = hearings("{opening} to {topic}", who)
    for goodbye in goodbyes {
      line = "{opening} {goodbye} to {topic}"
      expect (line, hearings(line, who)) == (line, rest)
    }
  }
}

test "a good night for something is just a night for it" {
  who = each(Dignitary.all)
  for topic in topics(who) {
    for opening in ["It's", "What", "Isn't it"] {
      line = "{opening} a good night for {topic}"
      expect (line, hearings(line, who)) == (line, hearings("{opening} a night for {topic}", who))
    }
  }
}

test "a real goodbye still counts beside one that's talked about" {
  who = each(Dignitary.all)
  for goodbye in goodbyes {
    for talk in ["You said {goodbye}.", "As I said,", "It's a good night for it, so", "Have a"] {
      line = "{talk} {goodbye}"
      expect (line, sends_both_away(line, who)) == (line, true)
    }
  }
}

test "a sentence undoes a goodbye only if it asks, and doesn't end in '!' or '.'" {
  who = each(Dignitary.all)
  opening = each("What a story", "How kind", "What a story, sir", "Tell me tomorrow", "Is that so")
  for line in ["{opening}! Good night", "{opening}. Bye", "{opening}... bye", "{opening}, bye!"] {
    expect (line, sends_both_away(line, who)) == (line, true)
  }

  for line in [
    "{opening}? Good night",
    "{opening}?! Good night",
    "{opening}!? Good night",
    "{opening}, good night",
    "{opening}! Good night?",
    "{opening}! Is it good night",
  ] {
    expect (line, sends_either_away(line, who)) == (line, false)
  }
}
