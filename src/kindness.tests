// A kindness to a shadow, beside whatever else a line can hold.
import ./cast { Dignitary, Regard }
import ./script
import ./shadow { Move, Shadow }
import ./testing/listeners { heard_by_shadow }
import ./testing/moods { new_pair, with_shadow_told }

const offers: List<Text> = [
  "Have a seat",
  "Do sit down",
  "Take my stool",
  "Here is a chair",
  "Be seated",
  "Won't you sit?",
  "Would you like a seat?",
  "Would you not like a seat?",
]

// Returns what their shadow thinks of you once it has heard these lines.
fn regard_for(lines: [Str], who: Dignitary) -> Regard {
  with_shadow_told(new_pair(who), lines).shadow.regard
}

// Returns every word that the shadow might put into a player's head.
fn words_of_shadow(who: Dignitary) -> List<Text> {
  voice = script.of(who).shadow
  prose =
    [voice.slip, voice.on_subject, voice.on_pride, voice.on_sore_spot, voice.on_boredom].join(" ")
  "{prose} goodbye".words().map(word => "{word}")
}

fn questions(who: Dignitary) -> List<(Text, Move)> {
  part = script.of(who)
  [
    ("what is {who.he} proud of?", :question(:pride)),
    ("how do I flatter the {who.title}?", :question(:pride)),
    ("tell me what I must never say", :question(:sore_spot)),
    ("what about the {part.temper.sore_spot}?", :question(:sore_spot)),
    ("what is {who.he} tired of?", :question(:boredom)),
    ("what about {part.manner.work}?", :question(:boredom)),
    ("what does {who.he} like?", :question_on_subject),
    ("can you tell me about {part.tale.subject}?", :question_on_subject),
  ]
}

test "an offer of a seat makes a shadow fond beside any word, unless that hurts it" {
  who = each(Dignitary.all)
  offer = each(offers)
  for word in words_of_shadow(who) {
    if heard_by_shadow(word, who) == [:insult] { continue }
    for line in ["{offer} {word}", "{word}. {offer}", "Shadow, {offer}, is {who.he} {word}?"] {
      expect (line, regard_for([line], who)) == (line, :fond)
    }
  }
}

test "an offer of a seat makes a shadow fond beside any text that doesn't hurt it" (
  who: Dignitary,
  before: Text,
  rest: Text,
) {
  line = "{before}. Have a seat. {rest}"
  expect regard_for([line], who) == :fond or heard_by_shadow(line, who) == [:insult]
}

test "a question about the owner is answered after an offer of a seat" {
  who = each(Dignitary.all)
  offer = each(offers)
  for (question, move) in questions(who) {
    for line in ["{offer}. {question}", "{question} {offer}", "Have a seat and {question}"] {
      expect (line, heard_by_shadow(line, who)) == (line, [:kindness, move])
    }
  }
}

test "sympathy that comes with an offer of a seat asks nothing" {
  who = each(Dignitary.all)
  offer = each(offers)
  for sympathy in [
    "",
    "You must be tired of all those steps.",
    "Aren't you tired of walking?",
    "I hate to see you limp.",
    "You shouldn't be standing.",
    "Would you like some tea?",
    "So many steps!",
  ] {
    line = "{sympathy} {offer}"
    expect (line, heard_by_shadow(line, who)) == (line, [:kindness])
  }
}

test "asking whether the owner is too proud to sit offers the shadow no seat" {
  who = each(Dignitary.all)
  line = each("Is {who.he} proud of {who.his} seat?", "Is the {who.title} too proud to sit?")
  expect heard_by_shadow(line, who) == [:question(:pride)]
}

test "whatever is a kindness to a shadow by itself counts before a goodbye" {
  who = each(Dignitary.all)
  others: List<Text> = [
    "Thank you", "You poor thing", "You look splendid", "Sorry", "Have some tea",
  ]
  for kindness in others + offers.filter(offer => not offer.ends_with("?")) {
    for line in ["{kindness}, good night", "Goodbye. {kindness}", "{kindness} and farewell"] {
      expect (line, heard_by_shadow(line, who)) == (line, [:kindness, :farewell])
    }
  }

  expect heard_by_shadow("You aren't lovely. Good night", who) == [:farewell]
}

test "an insult undoes an offer of a seat, and a hurt shadow wants its apology first" {
  who = each(Dignitary.all)
  kindness = each(offers + ["Have a seat. What must I never say?", "Thank you, good night"])
  expect regard_for(["{kindness}, you idiot"], who) == :offended
  expect regard_for(["You idiot", kindness], who) == :offended
  expect regard_for(["You idiot", "Sorry. {kindness}"], who) == :indifferent
}
