// Every hint leads forward, and none offends. These tests read each hint from the answer that gives
// it, and do what it says.
import ./cast { Dignitary, Topic }
import ./game { Game }
import ./owner { Move, Owner }
import ./owner_speech
import ./page { Page }
import ./script
import ./shadow { Secret, Shadow }
import ./shadow_speech
import ./testing/listeners { heard, heard_by_shadow }
import ./testing/moods { doubting, every_history, telling }
import ./testing/prose { printed }

fn say(edit owner: Owner, line: Str) -> Text {
  printed(owner_speech.answer(owner.respond(heard(line, owner), 0), owner))
}

fn between(text: Str, opening: Str, closing: Str) -> Text? {
  (try text.cut_text(opening).1).cut_text(closing).0
}

// The words in which a dignitary hints. An answer that has none of them fails its test, so a hint
// that's added or reworded has to be listed here, and then has to work.
const cues: List<Text> = [
  // Their subject
  "anything with feathers on",
  "Something that floats",
  "A colleague with feathers",
  "what I do at the seaside",
  "A thing made with a bucket",
  "on a beach",
  "about mornings",
  "One that is found near toast",
  "what people do in the mornings",
  "if it is an animal",
  "something with long ears",
  "the animal",

  // Their pride
  "people called me brave",
  "a rather good dome",
  "admire my arithmetic",
  "I kept it",

  // An apology
  "sorry",
  "an apology",
  "apologize",
]

// Returns what the answer hints that you should say, in its own words.
fn hinted_line(answer: Str) -> Text? {
  between(answer, "we were coming to ", ". You might ask")
    else between(answer, "we had got as far as ", ".\"")
    else cues.first_where(cue => answer.contains(cue))
}

// Whether the line gets past whatever stands in the way now, with no offense and no minute lost.
fn leads_forward(line: Str, owner: Owner) -> Bool {
  var afterward = owner
  _ = say(edit afterward, line)
  if afterward.regard == :offended or afterward.stay < owner.stay { return false }
  if owner.regard == :offended { return true }
  if owner.told == 0 or owner.is_doubting { return afterward.told == owner.told + 1 }
  heard(line, owner) == :follow_up
}

fn check_hint(answer: Str, owner: Owner) {
  line = hinted_line(answer) else "(no hint)"
  dead_end: Text? = if leads_forward(line, owner) { none } else { "{line} <- {answer}" }
  expect dead_end == none
}

test "in every mood, nonsense gets a hint whose own words lead forward" {
  who = each(Dignitary.all)
  for mood in every_history(who) {
    var owner = copy mood
    for times_before in 0..7 {
      expect heard("xyzzy", owner) == :unclear
      answer = say(edit owner, "xyzzy")
      if mood.told == 0 and mood.regard != :offended and times_before % 3 == 0 {
        expect answer.contains("my shadow") and answer.contains("ten minutes")
      } else {
        check_hint(answer, owner)
      }
    }
  }
}

test "a rebuke says what would mend it, and forgiveness says where the tale had got to" {
  who = each(Dignitary.all)
  offense = each("You old fool", "pond, tower, comet, puppet")
  for mood in every_history(who) {
    var owner = copy mood
    check_hint(say(edit owner, offense), owner)
    answer = say(edit owner, "sorry")
    if owner.is_doubting {
      expect answer.contains("You think")
    } else if owner.told > 0 {
      check_hint(answer, owner)
    }
  }
}

test "a personal question gets a hint at an owner's subject" {
  var owner = telling(each(Dignitary.all), 0)
  check_hint(say(edit owner, "Do you have any hobbies?"), owner)
}

test "the Chancellor tells what use he had for his shadow, as he offers to" {
  var owner = telling(:chancellor, 0)
  expect say(edit owner, "Where is your shadow?").contains("a use for it. You would have to ask me")
  line = each(
    "What use?",
    "What was the use?",
    "What did you use it for?",
    "What use did you have for your shadow?",
    "What did you use your shadow for?",
    "You had a use for it?",
  )
  expect leads_forward(line, owner)
}

test "an owner who is edging away is won back by any name that they have just used" {
  who = each(Dignitary.all)
  var owner = telling(who, 1)
  _ = say(edit owner, "go on")
  expect say(edit owner, "go on").contains("pick up a name or a word")

  for mood in every_history(who).filter(mood => mood.told > 0 and mood.regard == :fond) {
    if mood.is_doubting { continue }
    words = owner_speech.answer(:goes_on, mood).words().list()
    for at in 1..words.size {
      is_name = words[at][0] is 'A'..='Z' and words[at - 1].bytes.last() is some('a'..='z')
      if not is_name or words[at] == "I" or words[at].starts_with("I'") { continue }
      if words[at].starts_with("Chancellor") { continue }  // He passes over his own.
      expect (words[at], leads_forward(words[at], mood)) == (words[at], true)
    }
  }
}

fn shadow_on_visit(visits: Int) -> Shadow {
  var shadow = Shadow()
  for _ in 0..visits { shadow.begin_visit() }
  shadow
}

fn tell(edit shadow: Shadow, who: Dignitary, line: Str) -> Text {
  replies = shadow.respond_to_all(heard_by_shadow(line, who, shadow), 0)
  printed(replies.map(reply => shadow_speech.answer(reply, shadow, Owner(who))).join(" "))
}

fn quoted(text: Str, opening: Str, closing: Str) -> Text {
  between(text, opening, closing) else panic("the hint isn't there")
}

test "whatever a shadow has told already, its hints draw out the rest, and then the subject" {
  who = each(Dignitary.all)
  voice = script.of(who).shadow
  var shadow = shadow_on_visit(1), answers = List<Text>()
  for question in ["pride?", "sore spot?", "boring?"] {
    if each(false, true) { answers.push(tell(edit shadow, who, question)) }
  }

  while answers.size < Secret.all.size {
    hint = quoted(tell(edit shadow, who, "xyzzy"), "It leans closer. \"", "\"")
    answers.push(tell(edit shadow, who, hint))
  }

  secrets = [voice.on_pride, voice.on_sore_spot, voice.on_boredom].map(prose => printed(prose))
  expect answers.sorted() == secrets.sorted()

  last_hint = tell(edit shadow, who, "xyzzy")
  expect leads_forward(quoted(last_hint, "\"Try ", " tomorrow"), telling(who, 0))
  expect tell(edit shadow, who, quoted(last_hint, "Or say ", ",")).starts_with("\"Good night")
}

test "a hurt shadow says what would mend it, and then hints again" {
  who = each(Dignitary.all)
  var shadow = shadow_on_visit(1)
  hurt = tell(edit shadow, who, "Go away")
  sulk = tell(edit shadow, who, "xyzzy")
  shadow.begin_visit()
  answer = each(hurt, sulk, shadow_speech.arrival(shadow, telling(who, 0)))
  line = hinted_line(answer) else "(no hint)"
  expect tell(edit shadow, who, line).contains("Ask me what")
  expect shadow.regard != :offended
}

test "what a shadow confides is true of its owner" {
  who = each(Dignitary.all)
  var shadow = shadow_on_visit(1)
  part = script.of(who)
  owner = telling(who, 0)

  subject = tell(edit shadow, who, "What does {who.he} like?").cut('.').0
  expect leads_forward(subject, owner)

  praise = match who {
    :admiral => "she's brave"
    :architect => "admire the dome"
    :astronomer => "how good her sums are"
    :chancellor => "he kept his promise"
  }

  expect tell(edit shadow, who, "What is {who.he} proud of?").contains(praise)
  expect heard(praise, doubting(who)) == :praise

  warning = tell(edit shadow, who, "What must I never say?")
  expect warning.contains(part.temper.sore_spot)
    and heard(part.temper.sore_spot, owner) == :sore_spot

  dull_words = tell(edit shadow, who, "What is boring?").words().list()
  for topic in Topic.all {
    is_named = dull_words.any(word => heard(word, owner) == :small_talk(topic))
    expect is_named == who.is_bored_by(topic)
  }
}

test "an arriving shadow's advice would have got you further" {
  who = each(Dignitary.all)
  shadow = shadow_on_visit(each(1, 2))
  for owner in every_history(who) {
    advice = printed(shadow_speech.arrival(shadow, owner))
    if owner.is_doubting and owner.regard != :offended {
      expect leads_forward(quoted(advice, "the moment to bring up ", "."), owner)
    } else {
      subject = script.of(who).tale.subject
      expect advice.lower_ascii().contains(subject) and leads_forward(subject, telling(who, 0))
    }

    // On its first visit, it has the subject to give away first.
    if owner.regard == :offended and (shadow.visits > 1 or owner.told > 0) {
      expect leads_forward(quoted(advice, "warm. Say ", " tomorrow"), owner)
    }
  }
}

// A player who knows nothing, and sees only what's printed. They talk nonsense until they get a
// hint, say what it tells them to, and remember those lines for the next evening.
type Novice {
  learned: Map<Text, List<Text>> = Map(),
  said: Map<Text, Int> = Map(),  // how many of each dignitary's lines they have said tonight
  gift: Text? = none,            // what a shadow has told them to say with the candle
}

fn play(edit game: Game, line: Str) -> List<Text> {
  var page = Page()
  game.play(line, edit page)
  page.paragraphs
}

// Returns what the page tells you to say to a shadow, or else a goodbye.
fn line_for_shadow(page: Str) -> Text {
  if page.contains("Not until you're sorry") { return "sorry" }
  if between(page, "Nobody ever says '", "'") is some(kindness) {
    return "{kindness}. Ask me for it"
  }

  if page.contains("You might ask me for it") { "ask me for it" } else { "good night" }
}

// Says one line to whoever the prompt names, and returns the paragraphs that it brings.
fn Novice.speak(edit self, edit game: Game, last: [Text]) -> List<Text> {
  title = quoted(last[last.size - 1], "| ", " |")
  page = last.join(" ")
  if title == "Chancellor's shadow" {
    if between(page, "Then say, '", "'") is some(line) { @gift = line }
    return play(edit game, line_for_shadow(page))
  }

  if title.ends_with("shadow") { return play(edit game, "good night") }
  if page.contains("can't wait out the bell") and @gift is some(line) {
    return play(edit game, line)
  }

  edit lines = @learned.get_or_insert(title, [])
  edit said = @said.get_or_insert(title, 0)
  if said < lines.size {
    said += 1
    return play(edit game, lines[said - 1])
  }

  paragraphs = play(edit game, "xyzzy")
  if hinted_line(paragraphs[0]) is some(line) { lines.push(line) }
  paragraphs
}

test "hints alone are enough to win the game, even after offending everybody" {
  var page = Page(), novice = Novice {}
  var game = Game.new(edit page), paragraphs = copy page.paragraphs
  if each(false, true) {
    while not paragraphs.any(text => text.contains("THURSDAY")) {
      paragraphs = play(edit game, "You old fool")
    }
  }

  for _ in 0..1000 {
    if game.is_over() { break }
    if paragraphs.any(text => text.contains("EVENING ~")) { novice.said = Map() }
    paragraphs = novice.speak(edit game, paragraphs)
  }

  expect paragraphs.last() == "THE END"
}

// These show no listening, since they could be said without it.
const idle_words: List<Text> = [
  "ducks", "sandcastles", "breakfast", "rabbit", "chancellor", "doorkeeper", "something", "could",
  "shall", "never", "about", "there", "which", "going", "again", "after", "their", "would", "comes",
  "things", "should", "where",
]

test "any long word that an owner has just used shows that you're listening" {
  who = each(Dignitary.all)
  for at, passage in script.of(who).tale.passages {
    for printed_word in passage.text.words() {
      word = printed_word.trim_chars(ascii_set(`"'.,:;!?`)).lower_ascii()
      if word.size < 5 or word.has('\'') { continue }
      is_listening = heard("{word}?", telling(who, at + 1)) == :follow_up
      misheard: Text? = if is_listening == idle_words.has(word) { word } else { none }
      expect misheard == none
    }
  }
}

test "a shadow's hints get its keepsake, in any mood, and then give it back" {
  who = each(Dignitary.all)
  keepsake = script.of(who).keepsake
  var shadow = shadow_on_visit(1)
  request = quoted(printed(keepsake.carried), "You might ", ".")
  for line in ["Do sit", "Go away"] {
    if each(false, true) { _ = tell(edit shadow, who, line) }
  }

  var answer = tell(edit shadow, who, request)
  for _ in 0..2 {
    if not shadow.has_keepsake { break }
    _ = tell(
      edit shadow,
      who,
      between(answer, "says '", "'") else quoted(answer, "want ", " before"),
    )
    answer = tell(edit shadow, who, request)
  }

  expect not shadow.has_keepsake
  var owner = doubting(who)
  _ = say(edit owner, quoted(answer, ", and you have ", "."))
  gift = heard(quoted(answer, "Then say, '", "'"), owner, [who])
  expect owner.respond(gift, 0) == :takes_keepsake
}

test "no hint about a keepsake offends anyone, in whole or in part" {
  who = each(Dignitary.all)
  part = script.of(who)
  shadow = shadow_on_visit(1)
  hints: List<Text> = [
    part.keepsake.carried,
    shadow_speech.answer(:declines, shadow, Owner(who)),
    shadow_speech.answer(:hands_over, shadow, Owner(who)),
    part.keepsake.disowned,
    part.manner.on_lost_property,
    script.bell.warning,
    script.bell.wanted,
  ]
  for hint in hints {
    for line in printed(hint).split('.').list() + hint.words().list() {
      expect (line, heard_by_shadow(line, who, shadow).has(:insult)) == (line, false)
      for owner in [telling(who, 0), doubting(who), telling(who, 4)] {
        expect (line, heard(line, owner) is :insult | :sore_spot) == (line, false)
      }
    }
  }
}
