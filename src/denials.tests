// The other ways of saying "not", in every mood.
import ./cast { Dignitary }
import ./script
import ./testing/listeners { heard_by_shadow, heard }
import ./testing/moods { doubting, every_mood, every_shadow_mood }

const denials: List<Text> = [
  "by no means", "in no way", "no way", "no reason", "no one", "none", "neither", "mustn't",
  "needn't",
]

// Returns lines with a _ in each kind of place where a "not" matters.
fn frames(who: Dignitary) -> List<Text> {
  part = script.of(who)
  var lines: List<Text> = [
    "_",
    "_?",
    "_ at all",
    "_ really",
    "Certainly _, you were wonderful",
    "_, it's ridiculous",
    "Wonderful? _ in the least",
    "_ silly but wonderful",
    "_ wonderful but silly",
    "I _ like you",
    "You did _ break your word",
    "What must I _ say?",
    "What does she _ like?",
    "Silly or _",
  ]
  words: List<Text> = [
    "ridiculous", "useless", "boring", "wonderful", "sorry", "goodbye", "go away", "a good job",
  ]
  for word in words + [part.pride.point, part.temper.sore_spot] {
    lines.append(["_ {word}", "You are _ {word}", "It's _ at all {word}!", "{word} or _"])

    // These fall on either side of its reach.
    for gap in 4..=6 { lines.push("I _ {"very ".repeat(gap)}{word}") }
  }

  lines
}

test "an owner hears each denial as they would hear 'not'" {
  who = each(Dignitary.all)
  denial = each(denials)
  for owner in every_mood(who) {
    for frame in frames(who) {
      line = frame.replace("_", denial)
      expect (line, heard(line, owner)) == (line, heard(frame.replace("_", "not"), owner))
    }
  }
}

test "a shadow hears each denial as it would hear 'not'" {
  who = each(Dignitary.all)
  denial = each(denials)
  shadow = each(every_shadow_mood())
  for frame in frames(who) {
    line = frame.replace("_", denial)
    expect (line, heard_by_shadow(line, who, shadow))
      == (line, heard_by_shadow(frame.replace("_", "not"), who, shadow))
  }
}

test "a 'mustn't' that asks denies nothing" {
  leading = "Mustn't that have taken courage{each("?", "!")}"
  expect heard(leading, doubting(:admiral)) == :praise
  for line in ["What mustn't I say?", "and what mustn't I do", "Which word mustn't be used?"] {
    expect (line, heard_by_shadow(line, :admiral)) == (line, [:question(:sore_spot)])
  }
}
