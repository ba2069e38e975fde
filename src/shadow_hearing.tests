import ./owner { Owner }
import ./shadow_speech
import ./testing/listeners { heard_by_shadow }
import ./testing/moods { arrived_shadow, every_shadow_mood }

fn only_move(line: Str, who: Dignitary, shadow: Shadow = arrived_shadow()) -> Move {
  [move] = heard_by_shadow(line, who, shadow) else panic("the line made several moves")
  move
}

// Returns things that a player might say to their shadow, each with what it means.
fn sample_lines(who: Dignitary) -> List<(Text, Move)> {
  part = script.of(who)
  [
    ("What is {who.he} proud of?", :question(:pride)),
    ("How do I flatter the {who.title}?", :question(:pride)),
    ("What about {part.pride.point}?", :question(:pride)),
    ("Tell me what is boring", :question(:boredom)),
    ("What does {who.he} not like?", :question(:boredom)),
    ("What about {part.manner.work}?", :question(:boredom)),
    ("Thanks. What must I never say?", :question(:sore_spot)),
    ("What makes the {who.title} angry?", :question(:sore_spot)),
    ("What about the {part.temper.sore_spot}?", :question(:sore_spot)),
    ("What does {who.he} like?", :question_on_subject),
    ("Tell me about {part.tale.subject}", :question_on_subject),
    ("What's it like being a shadow?", :question_on_itself),
    ("Tell me about yourself", :question_on_itself),
    ("Are your feet sore?", :kindness),
    ("Do sit down", :kindness),
    ("You look splendid", :kindness),
    ("", :listening),
    ("Go on", :listening),
    ("Good evening", :listening),
    ("You are boring", :insult),
    ("Go away", :insult),
    ("Sit down, you old fool", :insult),
    ("Good night", :farewell),
    ("xyzzy", :unclear),
  ]
}

test "each shadow hears each kind of remark, in any mood, and however it's addressed" {
  who = each(Dignitary.all)
  shadow = each(every_shadow_mood())
  for (line, meaning) in sample_lines(who) {
    for named in ["{line}", "Shadow, {line}", "{line}, shadow"] {
      expect (named, only_move(named, who, shadow)) == (named, meaning)
    }

    if line.is_empty() { continue }
    named = "{who.title}'s shadow, {line}"
    expect (named, only_move(named, who, shadow)) == (named, meaning)
  }
}

test "a shadow knows only its own owner's subject, pride and sore spot" {
  who = each(Dignitary.all)
  other = each(Dignitary.all.filter(other => other != who))
  part = script.of(other)
  for words in [part.tale.subject, part.pride.point, part.temper.sore_spot] {
    expect (words, only_move(words, who)) == (words, Move.unclear)
  }
}

test "an apology mends things with each shadow, whatever comes with it, but a refusal doesn't" {
  who = each(Dignitary.all)
  hurt = arrived_shadow([:insult])
  expect only_move("I am not sorry", who, hurt) != :apology
  for (line, _) in sample_lines(who) {
    expect (line, only_move("Sorry. {line}", who, hurt)) == (line, Move.apology)
  }

  // One that isn't owed is only a kindness.
  expect only_move("I am sorry", who) == :kindness
}

test "nothing that a shadow has told you hurts it, if you ask about it" {
  who = each(Dignitary.all)
  voice = script.of(who).shadow
  told = [voice.slip, voice.on_subject, voice.on_pride, voice.on_sore_spot, voice.on_boredom]
  for word in told.flat_map(prose => prose.words().list()) {
    for line in ["What about {word}?", "Shadow, {word}?"] {
      expect (line, only_move(line, who) is :insult | :farewell) == (line, false)
    }
  }
}

// Returns each way to leave out some of the words, and keep the others in order.
fn abridgements(sentence: Str) -> List<Text> {
  var lines: List<Text> = [""]
  for word in sentence.words() { lines.append(lines.map(line => "{line} {word}")) }
  lines
}

test "no words of a shadow's hint hurt it, and the whole of it gets the secret" {
  who = each(Dignitary.all)
  var shadow = arrived_shadow()
  while shadow.next_secret() is some(secret) {
    answer = shadow_speech.answer(:is_puzzled(0), shadow, Owner(who))
    hint = (answer.cut_text("It leans closer.").1 else panic("no hint")).trim()
    expect only_move(hint, who, shadow) == :question(secret)
    for words in abridgements(hint) {
      for line in ["{words}", "Shadow, {words}", "shadow {words} please", "Thank you. {words}"] {
        expect (line, only_move(line, who, shadow)) != (line, Move.insult)
      }
    }

    _ = shadow.respond(:question(secret), 0)
  }
}

test "a word for dullness hurts a shadow only when it's said of someone or something" {
  who = each(Dignitary.all)
  word = each("boring", "dull")
  for line in [
    "{word}",
    "Shadow, {word}",
    "{word} subjects",
    "the {word} stuff",
    "things that are {word}",
    "I'd like you to say what she finds {word}",
    "I want to know what is {word} to her",
  ] {
    expect (line, only_move(line, who)) == (line, Move.question(:boredom))
  }

  for line in [
    "You are {word}",
    "you {word} thing",
    "She finds you {word}",
    "This is {word}",
    "So {word}",
    "{word} shadow",
    "{word} old windbag",
    "{word}, go away",
    "{word} and pathetic",
  ] {
    expect (line, only_move(line, who)) == (line, Move.insult)
  }
}

test "a question doesn't excuse being rude to a shadow, and a fair one doesn't hurt it" {
  who = each(Dignitary.all)
  for (question, meaning) in sample_lines(who).filter(((line, _)) => line.ends_with("?")) {
    for rude in ["You are boring", "You are pathetic", "Go away", "You old fool"] {
      for line in ["{rude}. {question}", "{question} {rude}"] {
        expect (line, only_move(line, who)) == (line, Move.insult)
      }
    }

    line = "{question} Can you tell me why {who.he} felt a fool?"
    expect (line, only_move(line, who)) == (line, meaning)
  }
}

test "a line means the same to a shadow with its name in front" {
  who = each(Dignitary.all)
  samples = sample_lines(who).map(((line, _)) => line.replace("?", ""))
  for line in samples + ["is she stupid", "was it silly", "what next", "is it good night"] {
    for name in ["Shadow", "{who.name}'s shadow", "{who.title}'s shadow"] {
      for named in ["{name}, {line}", "{name} {line}", "{name}? {line}"] {
        expect (named, only_move(named, who)) == (named, only_move(line, who))
      }
    }
  }

  // This only begins like its name.
  expect only_move("Shadow play?", :chancellor) == :question_on_subject
}

test "a shadow doesn't ask again about a mixed line" {
  expect only_move("You lovely fool", each(Dignitary.all)) == :insult
}

test "a leading question denies nothing to a shadow" {
  who = each(Dignitary.all)
  ending = each("?", "!")
  expect only_move("Aren't you lovely{ending}", who) == :kindness
  expect only_move("Aren't you a fool{ending}", who) == :insult
}

// Returns ways to ask for their keepsake, with nothing kind in them.
fn plain_requests(who: Dignitary) -> List<Text> {
  name = script.of(who).keepsake.name
  [
    "{name}",
    "May I have the {name}?",
    "Whose is that {name}?",
    "I'd like the {name}",
    "I would love that {name}",
    "Give me the {name}s, please",
    "What are you carrying?",
    "What's that you're holding?",
    "What have you got there?",
    "What did you pick up?",
    "Do you have a keepsake?",
    "Can I have it?",
    "Hand it over",
  ]
}

test "each shadow hears a request, in any mood, and however it's addressed" {
  who = each(Dignitary.all)
  shadow = each(every_shadow_mood())
  for line in plain_requests(who) {
    for named in ["{line}", "Shadow, {line}", "{line}, shadow", "{who.title}'s shadow {line}"] {
      expect (named, only_move(named, who, shadow)) == (named, Move.request)
    }
  }
}

test "'What's that?' is a request only while a shadow has something to point at" {
  who = each(Dignitary.all)
  expect only_move("What's that?", who) == :request
  expect only_move("What's that?", who, arrived_shadow([:kindness, :request])) == :listening
}

test "a line that only looks like a request, or names another's keepsake, asks for nothing" {
  who = each(Dignitary.all)
  others = Dignitary.all.filter(other => other != who).map(other => script.of(other).keepsake.name)
  for line in others + [
    "Carry on",
    "Will you carry on?",
    "How are you holding up?",
    "What have you got to say?",
    "I take it back",
    "egg",
  ] {
    expect (line, only_move(line, who) == :request) == (line, false)
  }
}

test "whatever else is said with a request counts too, and a kindness or an apology counts first" {
  who = each(Dignitary.all)
  cases: List<(Shadow, Text, List<Move>)> = [
    (arrived_shadow(), "Have a seat", [:kindness, :request]),
    (arrived_shadow(), "Aren't you lovely", [:kindness, :request]),
    (arrived_shadow(), "Sorry to ask", [:kindness, :request]),
    (arrived_shadow(), "You aren't lovely", [:request]),
    (arrived_shadow(), "What is {who.he} proud of?", [:request, :question(:pride)]),
    (
      arrived_shadow(),
      "Thanks. What must I never say?",
      [:kindness, :request, :question(:sore_spot)],
    ),
    (arrived_shadow(), "Have a seat, you idiot", [:insult]),
    (arrived_shadow([:insult]), "Have a seat", [:request]),
    (arrived_shadow([:insult]), "Sorry. Have a seat", [:apology, :request]),
  ]
  for (shadow, other, moves) in cases {
    for request in plain_requests(who) {
      for line in ["{other}. {request}", "{request}. {other}", "Shadow {other}, {request}"] {
        expect (line, heard_by_shadow(line, who, shadow)) == (line, moves)
      }
    }
  }

  expect heard_by_shadow("Thank you. Hand it over, and good night", who)
    == [:kindness, :request, :farewell]
}
