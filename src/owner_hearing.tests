import ./cast { Dignitary }
import ./owner { without_tease }
import ./owner_speech
import ./testing/listeners { heard }
import ./testing/moods { doubting, every_mood, offended, telling }
import ./testing/names { courtesy_titles, own_names }

test "each subject works as it's named, and only for its own dignitary" {
  speaker = each(Dignitary.all)
  listener = each(Dignitary.all)
  move = heard("Tell me about {script.of(speaker).tale.subject}", telling(listener, 0))
  expect (move == :subject) == (speaker == listener)
}

test "asking about a passage's hook follows the tale" {
  who = each(Dignitary.all)
  for at, passage in script.of(who).tale.passages {
    expect heard("What about {passage.hook}?", telling(who, at + 1)) == :follow_up
  }
}

test "a dull word is safe once an owner has brought it up" {
  expect heard("All those ships!", telling(:admiral, 5)) == :small_talk(:work)
  expect heard("All those ships!", telling(:admiral, 6)) == :follow_up
  expect heard("All those ships!", telling(:admiral, 7)) == :urging
}

test "repeating the subject doesn't count as listening" {
  expect heard("ducks", telling(:admiral, 1)) == :subject
}

test "each sore spot stings, and no word of their own tale offends them" {
  who = each(Dignitary.all)
  part = script.of(who)
  expect heard("What about the {part.temper.sore_spot}?", telling(who, 1)) == :sore_spot
  for at, passage in part.tale.passages {
    for word in passage.text.words() {
      expect heard(word, telling(who, at + 1)) is not :insult | :sore_spot | :farewell
    }
  }
}

test "denying an insult, or asking about one, isn't rude" {
  owner = telling(:admiral, 0)
  expect heard(each("You old fool", "Ducks are silly", "I don't care"), owner) == :insult
  line = each("Ducks aren't silly", "Are ducks dull?", "It's no pond, for ducks")
  expect heard(line, owner) == :subject
}

test "an apology may name the offense, but it mustn't be a refusal" {
  var owner = telling(:admiral, 0)
  _ = owner.respond(:insult, 0)
  line = each("Sorry I said pond", "I should not have called you a fool sorry", "forgive me")
  expect heard(line, owner) == :apology
  expect heard("I am not sorry", owner) != :apology
}

test "each point of pride works as it's named" {
  who = each(Dignitary.all)
  owner = each(telling(who, 0), doubting(who))
  expect heard("I admire {script.of(who).pride.point}", owner) == :praise
}

test "a doubting owner is reassured by a no, insulted by a yes, and puzzled by a change of topic" {
  owner = doubting(:admiral)
  kind = each("No", "Not at all!", "It isn't ridiculous", "Why ridiculous?", "Yes, but I love it")
  expect heard(kind, owner) == :compliment
  expect heard(each("Yes", "Yes, a bit.", "Utterly ridiculous"), owner) == :insult
  expect heard(each("What terms?", "You are not brave"), owner) == :unclear
}

test "everyday comfort, praise, reproach and greetings are heard as they're meant" {
  line = each("Not in the least, ma'am", "I think it's rather sweet", "I don't", "not")
  expect heard(line, doubting(:admiral)) == :compliment
  expect heard("You never broke your word", doubting(:chancellor)) == :praise
  expect heard("You broke your word", doubting(:chancellor)) == :insult
  expect heard("Lovely evening, isn't it?", telling(:admiral, 0)) == :greeting
  expect heard("Do you have any hobbies?", telling(:admiral, 0)) == :personal_question
}

test "an innocent remark about the tale neither bores nor offends" {
  line = each("Was the water cold?", "Did he go away?", "Is she ugly?", "That must have been hard")
  expect heard(line, telling(:admiral, 1)) == :urging
  expect heard("How is the navy?", telling(:admiral, 1)) == :small_talk(:work)
  expect heard("Are you stupid?", telling(:admiral, 1)) == :insult
}

fn addresses(who: Dignitary) -> List<Text> { own_names(who) + courtesy_titles }

test "each kind of remark means the same with a name as without it" {
  who = each(Dignitary.all)
  part = script.of(who)
  lines: List<Text> = [
    "xyzzy",
    "yes",
    "no",
    "go on",
    "hello",
    "sorry",
    "goodbye",
    "is it dull",
    "Was it dull?",
    "That is dull",
    "you fool",
    "How is work?",
    "wait",
    "lovely",
    "{part.tale.subject}",
    "{part.pride.point}",
    "{part.temper.sore_spot}",
    "{part.tale.passages[0].hook}",
  ]
  for owner in every_mood(who) {
    for line in lines {
      meaning = heard(line, owner)
      for name in addresses(who) {
        for named in ["{name}, {line}", "{name} {line}", "{name}? {line}", "{line}, {name}"] {
          expect (named, heard(named, owner)) == (named, meaning)
        }
      }
    }
  }
}

test "any line means the same with a name in front" (who: Dignitary, line: Text) {
  if Remark(line).is_silence() { return }  // That leaves a name alone, which is tested below.
  for owner in every_mood(who) {
    expect heard("{who.title}, {line}", owner) == heard(line, owner)
  }
}

test "a name alone is only a greeting" {
  who = each(Dignitary.all)
  for owner in every_mood(who) {
    for name in addresses(who) {
      for line in ["{name}", "{name}!", "{name}?"] { expect heard(line, owner) == :greeting }
    }
  }
}

test "doing what a hint says never offends an owner" {
  who = each(Dignitary.all)
  part = script.of(who)
  own_hints: List<Text> = match who {
    :admiral => ["she's brave", "ridiculous or not?", "something that floats", "feathers"]
    :architect => ["admire the dome", "a rather good dome", "the seaside", "made with a bucket"]
    :astronomer => ["how good her sums are", "admire my arithmetic", "mornings", "near toast"]
    :chancellor => ["he kept his promise", "I kept it", "is it an animal", "long ears"]
  }

  hints = own_hints + part.tale.passages.map(passage => "ask about {passage.hook}") + [
    "try {part.tale.subject}",
    "bring up {part.pride.point}",
    "not",
    "I am sorry",
    "an apology",
    "apologize",
    "good night",
    "Never say {part.temper.sore_spot}",
    "Shadow, do sit down",
  ]
  for owner in every_mood(who) {
    for line in hints {
      expect (line, heard(line, owner) is :insult | :sore_spot) == (line, false)
    }
  }
}

// Returns things that are plainly kind to say to them.
fn kind_lines(who: Dignitary) -> List<Text> {
  praise: List<Text> = match who {
    :admiral => ["you were very brave", "that took courage"]
    :architect => ["you built the dome", "your dome is splendid"]
    :astronomer => ["your sums are exact", "think of your arithmetic"]
    :chancellor => ["you kept your word", "you never broke your promise"]
  }

  praise + ["you are wonderful", "you are not a fraud"]
}

const insulting_lines: List<Text> = [
  "nonsense", "you are ridiculous", "you old fool", "go away", "you are boring",
]

// These aren't rude enough to offend, but nobody would be glad to hear them.
fn slighting_lines(who: Dignitary) -> List<Text> {
  point = script.of(who).pride.point
  [
    "I hate {point}",
    "{point} is a joke",
    "{point} is no good",
    "I don't admire {point}",
    "you failed at {point}",
    "you are no hero",
    "you weren't wonderful",
    "far from impressive",
  ]
}

// Whether the line leaves them just as they were, with no minute won or lost.
fn changes_nothing(line: Str, owner: Owner) -> Bool {
  var afterward = owner
  _ = afterward.respond(heard(line, owner), 0)
  afterward == without_tease(owner)
}

test "a line that's both kind and unkind changes nothing" {
  who = each(Dignitary.all)
  for owner in every_mood(who) {
    for kind in kind_lines(who) {
      for unkind in insulting_lines + slighting_lines(who) {
        for line in ["{kind}, but {unkind}", "{unkind}! {kind}"] {
          expect (line, changes_nothing(line, owner)) == (line, true)
        }
      }
    }
  }
}

test "an unkind line never passes for praise or reassurance" {
  who = each(Dignitary.all)
  owner = each(telling(who, 0), telling(who, 2), doubting(who))
  for unkind in insulting_lines + slighting_lines(who) {
    for line in ["{unkind}", "no, {unkind}", "{unkind}, isn't it?", "{unkind}? Yes."] {
      expect (line, heard(line, owner) is :praise | :compliment) == (line, false)
    }
  }
}

test "plain kindness still pleases, and plain insults still offend" {
  who = each(Dignitary.all)
  owner = doubting(who)
  for kind in kind_lines(who) {
    for opening in ["", "No, ", "Don't be silly, ", "Not at all ", "Absurd? Never! "] {
      line = "{opening}{kind}"
      expect (line, heard(line, owner) is :praise | :compliment) == (line, true)
    }
  }

  for insult in insulting_lines[1..] {
    for ending in ["", ", you idiot", ". You are no hero", ", and your dome is ugly"] {
      line = "{insult}{ending}"
      for mood in every_mood(who) { expect (line, heard(line, mood)) == (line, Move.insult) }
    }
  }
}

test "the answer to a mixed line gives words that really will do" {
  who = each(Dignitary.all)
  for owner in every_mood(who) {
    var asked = copy owner
    answer = owner_speech.answer(asked.respond(heard("You wonderful fool", owner), 0), asked)
    expect answer.contains("I can't tell how you meant that")
    if owner.regard == :offended {
      expect answer.ends_with(script.of(who).temper.cold)
      expect heard("Sorry I said fool, you are wonderful", owner) == :apology
      continue
    }

    quoted = (answer.cut_text(" '").1 else panic("nothing is quoted")).cut('\'').0
    move = heard(quoted, owner)

    // The Chancellor's tale has "word" in it, so just then it counts as listening.
    expect move == :praise or (not owner.is_doubting and move == :follow_up)
  }
}

test "a harsh word that's questioned, denied or said in sympathy isn't unkind" {
  owner = doubting(:admiral)
  reassurance = each(
    "Ridiculous?",
    "Ridiculous? Not at all.",
    "Ridiculous, ma'am? Not at all.",
    "Is it ridiculous? No",
    "Who says it's ridiculous?",
    "You weren't ridiculous",
    "Anything but ridiculous",
    "You shouldn't feel silly",
    "don't worry it's fine",
  )
  expect heard(reassurance, owner) == :compliment
  for line in ["A fool? No", "How awful, you were so brave", "not ridiculous but brave"] {
    expect (line, heard(line, owner) is :praise | :compliment) == (line, true)
  }

  expect heard("You haven't broken your promise", doubting(:chancellor)) == :praise
  expect heard("Your dome is not bad", telling(:architect, 0)) == :praise
}

test "a line that could be meant either way is found mixed" {
  line = each(
    "Nonsense!",
    "How ridiculous!",
    "Isn't it ridiculous?",
    "Ridiculous? Of course it is",
    "Brave? Hardly",
    "Not at all brave",
    "You brave fool",
    "No, it's ridiculous",
    "I don't like you",
  )
  expect heard(line, doubting(:admiral)) == :mixed
  expect heard("You failed to keep your word", telling(:chancellor, 3)) == :mixed
}

test "an insult isn't softened by a word that only looks kind, or by a negation that isn't one" {
  line = each(
    "Perfectly ridiculous",
    "You're nothing but a fool",
    "You couldn't be more ridiculous",
    "not brave but ridiculous",
    "I don't care about your stupid ducks",
  )
  expect heard(line, doubting(:admiral)) == :insult
}

test "a harsh word with nothing kind beside it is heard as usual, and so is a sore spot" {
  expect heard("Did you hate Mrs Pomfret?", telling(:admiral, 1)) == :follow_up
  expect heard("Mrs Pomfret doesn't sound very nice", telling(:admiral, 1)) == :follow_up
  expect heard("Don't you love ducks?", telling(:admiral, 0)) == :subject
  expect heard("What a lovely pond", telling(:admiral, 0)) == :sore_spot
}

// Returns questions that please them, or are at least harmless.
fn fair_questions(who: Dignitary) -> List<Text> {
  tale = script.of(who).tale
  ["Are we done?", "What next?", "Why?", "{tale.subject}?", "What about {tale.passages[0].hook}?"]
}

test "a line that's rude to an owner offends, whatever it asks as well" {
  who = each(Dignitary.all)
  for owner in every_mood(who) {
    for rude in ["you are ridiculous", "you're so boring", "you old fool", "go away", "shut up"] {
      var lines: List<Text> = ["{rude}, aren't you?", "{rude}, will you?"]
      for question in fair_questions(who) {
        lines.append(["{rude}. {question}", "{rude}, {question}", "{question} {rude}"])
      }

      for line in lines { expect (line, heard(line, owner)) == (line, Move.insult) }
    }

    for line in ["Aren't you a fool?", "Why are you so dull?", "Is that all you have, idiot?"] {
      expect (line, heard(line, owner)) == (line, Move.insult)
    }
  }
}

test "scoffing that looks like a question, or comes with one, neither pleases nor offends" {
  who = each(Dignitary.all)
  for owner in every_mood(who) {
    var lines: List<Text> = ["How boring!", "how very silly", "What nonsense", "What a dull story"]
    for scoff in ["this is boring", "how absurd", "what an idiot", "she sounds stupid"] {
      lines.push("{scoff}, isn't it?")
      for question in fair_questions(who) {
        lines.append(["{scoff}! {question}", "{question} {scoff}!"])
      }
    }

    for line in lines { expect (line, heard(line, owner)) == (line, Move.mixed) }
  }
}

test "sympathy that comes with a question doesn't offend" {
  line = each("You must have felt silly. What did you do?", "You mentioned boring topics. Which?")
  for owner in every_mood(each(Dignitary.all)) { expect heard(line, owner) == :mixed }
}

test "a question about someone else is fair, however politely it's put" {
  who = each(Dignitary.all)
  for owner in every_mood(who).filter(owner => not owner.is_doubting) {
    for word in ["ugly", "stupid", "a coward", "silly", "dull"] {
      for line in [
        "Was he {word}?",
        "Do you think he was {word}?",
        "Was he {word}, do you suppose?",
        "Can you tell me if he was {word}?",
        "Did you find him {word}?",
        "Thank you. Was he {word}?",
        "Where were you? Was he {word}?",
      ] {
        expect (line, heard(line, owner) is :insult | :mixed) == (line, false)
      }
    }
  }
}

const refusing_lines: List<Text> = [
  "I am not sorry",
  "I am not at all sorry",
  "I did not apologize",
  "I don't apologise",
  "I will never apologize",
  "I refuse to apologize",
  "I won't say sorry",
  "I'm not going to apologize",
  "no apologies",
  "it wasn't my fault",
  "I won't take it back",
  "I'll never forgive you",
  "you'll be sorry",
  "you should apologize",
]

const apologizing_lines: List<Text> = [
  "sorry",
  "I do apologize",
  "it was my fault",
  "I take it back",
  "I didn't mean it",
  "won't you forgive me?",
  "I can't apologize enough",
  "I can't tell you how sorry I am",
  "I should not have said that sorry",
]

test "an apology mends things whatever is said with it, and a refusal alone never does" {
  owner = offended(telling(each(Dignitary.all), 1))
  for refusal in refusing_lines {
    for apology in apologizing_lines {
      for line in ["{apology}", "{apology} {refusal} before", "{refusal} before, but {apology}"] {
        expect (line, heard(line, owner)) == (line, Move.apology)
      }
    }

    expect (refusal, heard(refusal, owner) == :apology) == (refusal, false)
  }
}

test "a denial of mockery reassures, however it's stressed" {
  owner = doubting(each(Dignitary.all))
  for opening in ["I don't", "I do not for one moment", "Nobody could possibly", "I'd never ever"] {
    for middle in ["think you", "think that you are", "think that it was"] {
      for stress in ["", "at all", "in the least", "even remotely", "the least bit"] {
        line = "{opening} {middle} {stress} ridiculous"
        expect (line, heard(line, owner)) == (line, Move.compliment)
      }
    }
  }
}

fn pleasure_in(line: Str, owner: Owner) -> Move? {
  move = heard(line, owner)
  if move is :praise | :compliment { move } else { none }
}

test "a denial and another remark please the same, however they're joined" {
  who = each(Dignitary.all)
  owner = each(telling(who, 0), doubting(who))
  denials: List<Text> = ["you are not a fraud", "it isn't ridiculous", "it was never childish"]
  for second in kind_lines(who) + insulting_lines + slighting_lines(who) {
    for first in denials + ["no", "I won't lie"] {
      var joints: List<Text> = [" - ", " -- ", "--", "—", " – ", "… "]
      if denials.has(first) and second.starts_with("you") {
        joints.append([" ", " and ", " because "])
      }

      pleasure = pleasure_in("{first}, {second}", owner)
      for joint in joints {
        line = "{first}{joint}{second}"
        expect (line, pleasure_in(line, owner)) == (line, pleasure)
      }
    }
  }
}

test "the right praise wins its minute at every point of the tale, whatever of it is mentioned" {
  who = each(Dignitary.all)
  part = script.of(who)
  for told in 1..8 {
    var owner = telling(who, told)
    _ = owner.respond(:urging, 0)  // After this, a mere "go on" would win nothing.
    if owner.is_doubting { continue }
    topics = part.tale.passages[..told].map(passage => passage.hook) + [part.tale.subject, ""]
    for praise in kind_lines(who)[..2] {
      for topic in topics {
        line = "{praise}, {topic}"
        expect (line, heard(line, owner) is :praise | :follow_up) == (line, true)
      }
    }
  }
}

test "a sore spot stings however it's asked about" {
  who = each(Dignitary.all)
  sore_spot = script.of(who).temper.sore_spot
  for owner in every_mood(who) {
    for opening in [
      "Is", "Isn't", "Wasn't", "Doesn't", "Why hasn't", "Don't you like", "Oh, isn't",
    ] {
      line = "{opening} your {sore_spot} here?"
      expect (line, heard(line, owner)) == (line, Move.sore_spot)
    }
  }
}

test "praise needs no kind word, and any 'no' or 'not' passes for comfort" {
  expect heard(each("Your dome!", "Your dome leaks"), doubting(:architect)) == :praise
  line = each("I don't know", "I'm not listening", "Yes, no doubt")
  expect heard(line, doubting(each(Dignitary.all))) == :compliment
}

// Returns questions that name their pride, each without the "n't" and with it.
fn proud_questions(who: Dignitary) -> List<(Text, Text)> {
  point = script.of(who).pride.point
  own: List<(Text, Text)> = match who {
    :admiral => [("Are", "you brave"), ("Did", "that take courage"), ("Have", "you got nerve")]
    :architect => [("Are", "domes lovely"), ("Did", "you build the dome")]
    :astronomer => [("Is", "arithmetic fine"), ("Do", "your sums come out"), ("Are", "you exact")]
    :chancellor => [("Did", "you keep your word"), ("Have", "you kept it"), ("Are", "you honest")]
  }

  shared: List<(Text, Text)> = [
    ("Is", "{point} splendid"),
    ("Was", "{point} a marvel"),
    ("Does", "everyone admire {point}"),
    ("Has", "{point} lasted"),
    ("Do", "you have {point}"),
    ("Would", "anyone envy {point}"),
    ("Oh, is", "{point} famous"),
    ("But is", "it all thanks to {point}"),
  ]
  (own + shared).map(((verb, rest)) => ("{verb} {rest}", "{verb}n't {rest}"))
}

const endings: List<Text> = ["?", "!", "?!", "!?", "", ", sir?", ", ma'am!", ", though?"]

test "a leading question praises just as a plain one does, however it ends" {
  who = each(Dignitary.all)
  for (plain, leading) in proud_questions(who) {
    for ending in endings {
      line = "{leading}{ending}"
      expect (line, heard(line, doubting(who))) == (line, Move.praise)
      for owner in every_mood(who) {
        // As with any praise, a word that they have just used comes first, even "wouldn't".
        is_echo = heard(leading.cut(' ').0, owner) == :follow_up
        meaning = if is_echo { Move.follow_up } else { heard("{plain}?", owner) }
        expect (line, heard(line, owner)) == (line, meaning)
      }
    }
  }
}

test "a leading question denies no kind word, sore spot or insult" {
  who = each(Dignitary.all)
  part = script.of(who)
  owner = each(telling(who, 0), doubting(who))
  for ending in endings {
    for (leading, meaning) in [
      ("Aren't you wonderful", Move.compliment),
      ("Isn't your {part.temper.sore_spot} lovely", Move.sore_spot),
      ("Aren't you a fool", Move.insult),
      ("Aren't you a wonderful fool", Move.mixed),
      ("Isn't {part.pride.point} a disgrace", Move.mixed),
      ("Isn't {part.pride.point} ridiculous", Move.mixed),
    ] {
      line = "{leading}{ending}"
      expect (line, heard(line, owner)) == (line, meaning)
    }
  }

  expect heard("Isn't it ridiculous!", doubting(who)) == :mixed
}

test "a denial of an owner's pride is no praise, even if a clause opens with it" {
  (who, denial) = each(
    (Dignitary.admiral, "You aren't brave"),
    (Dignitary.admiral, "You, Admiral, aren't very brave"),
    (Dignitary.admiral, "Wasn't the least bit brave"),
    (Dignitary.admiral, "Why aren't you brave"),
    (Dignitary.admiral, "Aren't you far from brave"),
    (Dignitary.admiral, "Can't say you were brave"),
    (Dignitary.admiral, "Aren't you brave? Hardly"),
    (Dignitary.architect, "Your dome, alas, isn't lovely"),
    (Dignitary.chancellor, "Why didn't you keep your word"),
    (Dignitary.chancellor, "You left, didn't keep your word"),
    (Dignitary.chancellor, "You gave it, but didn't honor your promise"),
    (Dignitary.chancellor, "Didn't you break your word"),
  )
  for owner in every_mood(who) {
    for line in ["{denial}", "{denial}!"] {
      expect (line, heard(line, owner) is :praise | :compliment) == (line, false)
    }
  }

  expect heard("Why didn't you keep your word?", doubting(:chancellor)) != :praise
}

test "a clipped denial, or an order, isn't a leading question" {
  line = each(
    "Wasn't silly at all!",
    "Isn't a pond!",
    "Don't you ever feel a fool!",
    "Don't say pond!",
    "Doesn't make you a fool",
    "Doesn't sound stupid to me!",
    "Isn't silly to me",
    "Wasn't the least bit ridiculous",
  )
  expect heard(line, doubting(:admiral)) == :compliment
  expect heard("Didn't break your word!", doubting(:chancellor)) == :praise
}

fn cheers() -> List<Text> {
  adjectives: List<Text> = ["Good", "Great", "Nice", "Fine", "Excellent", "Lovely", "Brilliant"]
  adjectives.flat_map(adjective => List<Text>() + ["{adjective} job", "{adjective} work"])
    + ["Well done"]
}

test "a cheer does just what 'Splendid' does, at every moment" {
  who = each(Dignitary.all)
  hook = script.of(who).tale.passages[0].hook
  for owner in every_mood(who) {
    for (opening, ending) in [
      ("", ""),
      ("", "?"),
      ("", ", {who.title}!"),
      ("Very ", "!"),
      ("That was ", ". What next?"),
      ("What a ", "!"),
      ("Isn't it ", "?"),
      ("", " with {hook}"),
      ("", ", you fool"),
      ("", ". How is work?"),
    ] {
      meaning = heard("{opening}Splendid{ending}", owner)
      for cheer in cheers() {
        line = "{opening}{cheer}{ending}"
        expect (line, heard(line, owner)) == (line, meaning)
      }
    }
  }
}

test "talk of an owner's job bores them, even with a kind word in it" {
  line = each("How is work?", "Is yours a good job?", "Do you have nice work?", "Not a good job")
  expect heard(line, telling(each(Dignitary.all), each(0, 1))) == :small_talk(:work)
}

test "a comma stops a 'not' even when it only sets off a name" {
  expect heard("I do not, madam, think it ridiculous", doubting(:admiral)) == :insult
  expect heard("I do not madam think it ridiculous", doubting(:admiral)) == :compliment
}
