import ./owner { Owner }
import ./shadow_speech

// Returns a shadow that has just arrived, and then heard these.
fn after(moves: [Move]) -> Shadow {
  var shadow = Shadow()
  shadow.begin_visit()
  for elapsed, move in moves { _ = shadow.respond(move, elapsed) }
  shadow
}

fn only_move(line: Str, shadow: Shadow, who: Dignitary) -> Move {
  [move] = interpret(Remark(line), shadow, who) else panic("the line made several moves")
  move
}

fn heard(line: Str, who: Dignitary) -> Move { only_move(line, after([]), who) }

// Returns things that a player might say to their shadow, each with what it means.
fn sample_lines(who: Dignitary) -> List<(Text, Move)> {
  part = script.of(who)
  [
    ("What is {who.he} proud of?", :question(:pride)),
    ("How do I flatter the {who.title}?", :question(:pride)),
    ("What about {part.pride.point}?", :question(:pride)),
    ("Tell me what is boring", :question(:boredom)),
    ("What does {who.he} not like?", :question(:boredom)),
    ("What about {part.manner.work}?", :question(:boredom)),
    ("Thanks. What must I never say?", :question(:sore_spot)),
    ("What makes the {who.title} angry?", :question(:sore_spot)),
    ("What about the {part.temper.sore_spot}?", :question(:sore_spot)),
    ("What does {who.he} like?", :question_on_subject),
    ("Tell me about {part.tale.subject}", :question_on_subject),
    ("What's it like being a shadow?", :question_on_itself),
    ("Tell me about yourself", :question_on_itself),
    ("Are your feet sore?", :kindness),
    ("Do sit down", :kindness),
    ("You look splendid", :kindness),
    ("", :listening),
    ("Go on", :listening),
    ("Good evening", :listening),
    ("You are boring", :insult),
    ("Go away", :insult),
    ("Sit down, you old fool", :insult),
    ("Good night", :farewell),
    ("xyzzy", :unclear),
  ]
}

test "each shadow hears each kind of remark, in any mood, and however it's addressed" {
  who = each(Dignitary.all)
  shadow = each(after([]), after([:kindness]), after([:insult]))
  for (line, meaning) in sample_lines(who) {
    for named in ["{line}", "Shadow, {line}", "{line}, shadow"] {
      expect (named, only_move(named, shadow, who)) == (named, meaning)
    }

    if line.is_empty() { continue }
    named = "{who.title}'s shadow, {line}"
    expect (named, only_move(named, shadow, who)) == (named, meaning)
  }
}

test "a shadow knows only its own owner's subject, pride and sore spot" {
  who = each(Dignitary.all)
  other = each(Dignitary.all.filter(other => other != who))
  part = script.of(other)
  for words in [part.tale.subject, part.pride.point, part.temper.sore_spot] {
    expect (words, heard(words, who)) == (words, Move.unclear)
  }
}

test "an apology mends things with each shadow, whatever comes with it, but a refusal doesn't" {
  who = each(Dignitary.all)
  hurt = after([:insult])
  expect only_move("I am not sorry", hurt, who) != :apology
  for (line, _) in sample_lines(who) {
    expect (line, only_move("Sorry. {line}", hurt, who)) == (line, Move.apology)
  }

  // One that isn't owed is only a kindness.
  expect heard("I am sorry", who) == :kindness
}

test "nothing that a shadow has told you hurts it, if you ask about it" {
  who = each(Dignitary.all)
  voice = script.of(who).shadow
  told = [voice.slip, voice.on_subject, voice.on_pride, voice.on_sore_spot, voice.on_boredom]
  for word in told.flat_map(prose => prose.words().list()) {
    for line in ["What about {word}?", "Shadow, {word}?"] {
      expect (line, heard(line, who) is :insult | :farewell) == (line, false)
    }
  }
}

// Returns each way to leave out some of the words, and keep the others in order.
fn abridgements(sentence: Str) -> List<Text> {
  var lines: List<Text> = [""]
  for word in sentence.words() { lines.append(lines.map(line => "{line} {word}")) }
  lines
}

test "no words of a shadow's hint hurt it, and the whole of it gets the secret" {
  who = each(Dignitary.all)
  var shadow = after([])
  while shadow.next_secret() is some(secret) {
    answer = shadow_speech.answer(:is_puzzled(0), shadow, Owner(who))
    hint = (answer.cut_text("It leans closer.").1 else panic("no hint")).trim()
    expect only_move(hint, shadow, who) == :question(secret)
    for words in abridgements(hint) {
      for line in ["{words}", "Shadow, {words}", "shadow {words} please", "Thank you. {words}"] {
        expect (line, only_move(line, shadow, who)) != (line, Move.insult)
      }
    }

    _ = shadow.respond(:question(secret), 0)
  }
}

test "a word for dullness hurts only when it's said of someone or something" {
  who = each(Dignitary.all)
  word = each("boring", "dull")
  for line in [
    "{word}",
    "Shadow, {word}",
    "{word} subjects",
    "the {word} stuff",
    "things that are {word}",
    "I'd like you to say what she finds {word}",
    "I want to know what is {word} to her",
  ] {
    expect (line, heard(line, who)) == (line, Move.question(:boredom))
  }

  for line in [
    "You are {word}",
    "you {word} thing",
    "She finds you {word}",
    "This is {word}",
    "So {word}",
    "{word} shadow",
    "{word} old windbag",
    "{word}, go away",
    "{word} and pathetic",
  ] {
    expect (line, heard(line, who)) == (line, Move.insult)
  }
}

test "a question doesn't excuse being rude to a shadow, and a fair one doesn't hurt it" {
  who = each(Dignitary.all)
  for (question, meaning) in sample_lines(who).filter(((line, _)) => line.ends_with("?")) {
    for rude in ["You are boring", "You are pathetic", "Go away", "You old fool"] {
      for line in ["{rude}. {question}", "{question} {rude}"] {
        expect (line, heard(line, who)) == (line, Move.insult)
      }
    }

    line = "{question} Can you tell me why {who.he} felt a fool?"
    expect (line, heard(line, who)) == (line, meaning)
  }
}

test "a line means the same to a shadow with its name in front" {
  who = each(Dignitary.all)
  samples = sample_lines(who).map(((line, _)) => line.replace("?", ""))
  for line in samples + ["is she stupid", "was it silly", "what next", "is it good night"] {
    for name in ["Shadow", "{who.name}'s shadow", "{who.title}'s shadow"] {
      for named in ["{name}, {line}", "{name} {line}", "{name}? {line}"] {
        expect (named, heard(named, who)) == (named, heard(line, who))
      }
    }
  }

  // This only begins like its name.
  expect heard("Shadow play?", :chancellor) == :question_on_subject
}

test "a shadow doesn't ask again about a mixed line" {
  expect heard("You lovely fool", each(Dignitary.all)) == :insult
}

test "a leading question denies nothing to a shadow either" {
  who = each(Dignitary.all)
  ending = each("?", "!")
  expect heard("Aren't you lovely{ending}", who) == :kindness
  expect heard("Aren't you a fool{ending}", who) == :insult
}

// Returns ways to ask for their keepsake, with nothing kind in them.
fn plain_requests(who: Dignitary) -> List<Text> {
  name = script.of(who).keepsake.name
  [
    "{name}",
    "May I have the {name}?",
    "Whose is that {name}?",
    "I'd like the {name}",
    "I would love that {name}",
    "Give me the {name}s, please",
    "What are you carrying?",
    "What's that you're holding?",
    "What have you got there?",
    "What did you pick up?",
    "Do you have a keepsake?",
    "Can I have it?",
    "Hand it over",
  ]
}

test "each shadow hears a request, in any mood, and however it's addressed" {
  who = each(Dignitary.all)
  shadow = each(after([]), after([:kindness]), after([:insult]), after([:kindness, :request]))
  for line in plain_requests(who) {
    for named in ["{line}", "Shadow, {line}", "{line}, shadow", "{who.title}'s shadow {line}"] {
      expect (named, only_move(named, shadow, who)) == (named, Move.request)
    }
  }
}

test "'What's that?' is a request only while it has something to point at" {
  who = each(Dignitary.all)
  expect heard("What's that?", who) == :request
  expect only_move("What's that?", after([:kindness, :request]), who) == :listening
}

test "a line that only looks like a request, or names another's keepsake, asks for nothing" {
  who = each(Dignitary.all)
  others = Dignitary.all.filter(other => other != who).map(other => script.of(other).keepsake.name)
  for line in others + [
    "Carry on",
    "Will you carry on?",
    "How are you holding up?",
    "What have you got to say?",
    "I take it back",
    "egg",
  ] {
    expect (line, heard(line, who) == :request) == (line, false)
  }
}

test "whatever else is said with a request counts too, and a kindness or an apology counts first" {
  who = each(Dignitary.all)
  cases: List<(Shadow, Text, List<Move>)> = [
    (after([]), "Have a seat", [:kindness, :request]),
    (after([]), "Aren't you lovely", [:kindness, :request]),
    (after([]), "Sorry to ask", [:kindness, :request]),
    (after([]), "You aren't lovely", [:request]),
    (after([]), "What is {who.he} proud of?", [:request, :question(:pride)]),
    (after([]), "Thanks. What must I never say?", [:kindness, :request, :question(:sore_spot)]),
    (after([]), "Have a seat, you idiot", [:insult]),
    (after([:insult]), "Have a seat", [:request]),
    (after([:insult]), "Sorry. Have a seat", [:apology, :request]),
  ]
  for (shadow, other, moves) in cases {
    for request in plain_requests(who) {
      for line in ["{other}. {request}", "{request}. {other}", "Shadow {other}, {request}"] {
        expect (line, interpret(Remark(line), shadow, who)) == (line, moves)
      }
    }
  }

  expect interpret(Remark("Thank you. Hand it over, and good night"), after([]), who)
    == [:kindness, :request, :farewell]
}
