import ./shadow_speech

fn heard(line: Str) -> Move { interpret(Remark(line), Shadow(), :admiral) }

expect heard("What is she proud of?") == :question(:pride)
expect heard("Tell me what is boring") == :question(:boredom)
expect heard("Thanks. What must I never say?") == :question(:sore_spot)
expect heard("Are your feet sore?") == :kindness
expect heard("What does she like?") == :question_on_subject
expect heard("What's it like being a shadow?") == :question_on_itself
expect heard("You are boring") == :insult

// Returns each way to leave out some of the words, and keep the others in order.
fn abridgements(sentence: Str) -> List<Text> {
  var lines: List<Text> = [""]
  for word in sentence.words() { lines.append(lines.map(line => "{line} {word}")) }
  lines
}

test "no words of a shadow's hint hurt it, and the whole of it gets the secret" {
  who = each(Dignitary.all)
  var shadow = Shadow()
  shadow.begin_visit()
  while shadow.next_secret() is some(secret) {
    answer = shadow_speech.answer(:is_puzzled(0), shadow, who)
    hint = (answer.cut_text("It leans closer.").1 else panic("no hint")).trim()
    expect interpret(Remark(hint), shadow, who) == :question(secret)
    for words in abridgements(hint) {
      for line in ["{words}", "Shadow, {words}", "shadow {words} please", "Thank you. {words}"] {
        expect (line, interpret(Remark(line), shadow, who)) != (line, Move.insult)
      }
    }

    _ = shadow.respond(:question(secret), 0)
  }
}

test "a word for dullness hurts only when it's said of someone or something" {
  word = each("boring", "dull")
  for line in [
    "{word}",
    "Shadow, {word}",
    "{word} subjects",
    "the {word} stuff",
    "things that are {word}",
    "I'd like you to say what she finds {word}",
    "I want to know what is {word} to her",
  ] {
    expect (line, heard(line)) == (line, Move.question(:boredom))
  }

  for line in [
    "You are {word}",
    "you {word} thing",
    "She finds you {word}",
    "This is {word}",
    "So {word}",
    "{word} shadow",
    "{word} old windbag",
    "{word}, go away",
    "{word} and pathetic",
  ] {
    expect (line, heard(line)) == (line, Move.insult)
  }
}
