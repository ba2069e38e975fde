// Splits a typed line into words, and looks for phrases in it.
import unicode

// Words are in lower case, without apostrophes or a plural's s.
type Words = List<Text>

// The words between two stops. Only a question mark by itself makes a clause with no words.
pub type Clause {
  words: Words,
  pub readonly has_question_mark: Bool,
  pub readonly is_in_closed_sentence: Bool,  // Its sentence ends in "." or "!".
}

pub type Remark { pub readonly clauses: List<Clause>, pub readonly is_question: Bool }

// Phrases that all mean the same thing.
pub type Vocabulary {
  phrases: List<Words>,
  first_words: Set<Text>,  // Most words begin no phrase, and this says so quickly.
}

// The phrases are separated by commas. A plural in s needn't be listed.
pub fn Vocabulary.new(phrases: Str) -> Vocabulary {
  vocabulary_of(clauses_of(phrases).flat_map(clause => spellings(clause.words)))
}

// "Mustn't" and "needn't" do for the "not" of any phrase. Unlike `other_nots`, they keep their own
// spelling in a remark, since they can also ask, as in "Mustn't that have taken courage?"
fn spellings(phrase: Words) -> List<Words> {
  if not phrase.has("not") { return [phrase] }
  nots: Words = ["not", "mustnt", "neednt"]
  nots.map(spelling => phrase.map(word => if word == "not" { spelling } else { word }))
}

pub fn Vocabulary.plus(self, other: Vocabulary) -> Vocabulary {
  vocabulary_of(@phrases + other.phrases)
}

// Returns each of these phrases, followed by each of the others.
pub fn Vocabulary.followed_by(self, other: Vocabulary) -> Vocabulary {
  vocabulary_of(@phrases.flat_map(first => other.phrases.map(second => first + second)))
}

fn vocabulary_of(take phrases: List<Words>) -> Vocabulary {
  phrases.retain(phrase => not phrase.is_empty())
  first_words = Set.of(phrases.map(phrase => phrase[0]))
  Vocabulary { phrases, first_words }
}

const question_openers = Vocabulary(`
  what, whats, who, whos, why, how, when, where, which, is, are, was, were, did, do you, does, can,
  could, will, would, have you, has, tell me
  `)

// Each of these can be an answer by itself, as in "I don't".
const plain_negations = Vocabulary(`
  not, never, nothing, nobody, hardly, isnt, arent, wasnt, dont, doesnt, didnt, wont, wouldnt, cant
  `)

const negations = plain_negations.plus(Vocabulary(`
  werent, havent, hasnt, hadnt, couldnt, shouldnt, cannot, far from, anything but, no need
  `))

// A remark has "not" in place of each of these, so a vocabulary never lists them.
const other_nots = Vocabulary("by no means, in no way, no way, no reason, no one, none, neither")

// These only strengthen a negation.
pub const emphases = Vocabulary(`
  at all, in the least, in the slightest, in any way, the least bit, a bit, one bit, for a moment,
  for one moment, for a minute, for one minute, for a second, ever, even, possibly, really, remotely
  `)

// What a dignitary fears that you think.
const fears = Vocabulary("fraud, fool, foolish, silly, ridiculous, absurd, childish")

// A denial is over once it has reached its word, as in "not a fraud and you kept your word".
const finished_denials =
  fears.followed_by(Vocabulary("you, youre, your, and you, and youre, and your, because"))

// A negation stops at these, as in "nothing but a fraud" and "you couldn't be more brave".
const fresh_starts = finished_denials.plus(Vocabulary(`
  but, be more, been more, is more, anything more, anything so, heard such, seen such, at all you,
  at all youre, at all your, werent you, isnt that, wasnt that
  `))

// A question that opens with one of these denies nothing, as in "Aren't you a fool?"
const leading_questions = Vocabulary(`
  isnt, arent, wasnt, werent, doesnt, didnt, hasnt, havent, hadnt
  `)

// With a subject after it, any of these negations asks, even after one of the lead-ins.
const inversions = leading_questions.plus(other_contractions).followed_by(Vocabulary(`
  you, your, it, that, this, the, these, those, they, he, she, we, people, anyone, everyone
  `))

const other_contractions =
  Vocabulary("dont, wont, wouldnt, cant, couldnt, shouldnt, mustnt, neednt")

const lead_ins = Vocabulary("oh, ah, well, but, and, so, now, my")

// Without a question mark, these are orders, or statements that have dropped their subject.
const orders = Vocabulary("dont you").followed_by(Vocabulary(`
  ever, dare, go, be, feel, think, believe, worry, say, call, let, mention
  `))

const clipped_denials = leading_questions.followed_by(Vocabulary(`
  keep, kept, break, broken, show, shown, have, been, mean, say, said, think, call, mention, know,
  make, sound, seem, look
  `))

const qualifiers = emphases.plus(Vocabulary("a, an, very, so, much, exactly, enough"))

// Repeating one of these doesn't show that you were listening.
const common_words = Vocabulary(`
  the, and, but, for, you, your, she, her, him, his, they, them, their, its, ive, that, this, there,
  then, than, what, who, why, how, when, where, which, was, were, are, been, has, had, have, did,
  does, can, cant, could, would, should, shall, will, not, never, ever, all, any, one, with, from,
  into, about, out, over, more, very, just, only, tell, told, say, said, see, know, like, well,
  next, now, again, some, something, thing, got, get, went, came, come, going, please, yes, after,
  doorkeeper
  `)

// These may come before the name of whoever is being spoken to.
const courtesies = Vocabulary(`
  talk to the, talk to, speak to the, speak to, turn to the, turn to, ask the, ask, hello, hi, hey,
  good evening, excuse me, sorry, and, oh, my, dear, lord, madam, dame, sir, mr
  `)

// These are part of a name that they come before.
const honorifics = Vocabulary("my, dear, lord, madam, dame, sir, mr")

// A negation reaches this many words ahead, as in "I don't think you are so very silly".
const negation_reach = 6

// These use up none of that reach, as in "I don't think that you are in the least silly".
const fillers = emphases.plus(Vocabulary("that"))

const dashes: List<Text> = [" - ", "--", "–", "—", "…"]

// A dot after one of these is no stop.
const abbreviations: List<Text> = ["mr", "mrs"]

pub fn Remark.new(line: Str) -> Remark {
  var clauses = clauses_of(line)
  for edit clause in clauses {
    if clause.mentions(other_nots) { clause = clause.replacing(other_nots, "not") }
  }

  remark_of(clauses)
}

fn remark_of(take clauses: List<Clause>) -> Remark {
  is_question = clauses.any(clause => clause.has_question_mark)
    or (clauses.first() is some(first) and first.opens_with(question_openers))
  Remark { clauses, is_question }
}

// Returns the remark as it would be if none of these names had been said.
pub fn Remark.without_names(self, names: Vocabulary) -> Remark {
  var clauses = List<Clause>()
  for clause in @clauses {
    rest = clause.without(names)
    if not rest.words.is_empty() or clause.words.is_empty() {
      clauses.push(rest)
    } else if clause.has_question_mark and edit clauses.last() is some(previous) {
      previous.has_question_mark = true  // "Ducks, Admiral?" is still a question.
      previous.is_in_closed_sentence = false
    }
  }

  remark_of(clauses)
}

// Returns the remark as it would be with no stops between its words.
pub fn Remark.run_together(self) -> Remark {
  last = @clauses.last() else return self
  has_question_mark = @clauses.any(clause => clause.has_question_mark)
  remark_of([
    Clause {
      words: @clauses.flat_map(clause => clause.words),
      has_question_mark,
      is_in_closed_sentence: last.is_in_closed_sentence and not has_question_mark,
    },
  ])
}

// Returns the rest of the remark, if it begins with one of these names.
pub fn Remark.after_name(self, names: Vocabulary) -> Remark? {
  first = try @clauses.first()
  name = try names.phrase_at(first.words, 0)
  rest = first.with_words(first.words[name.size..])
  var clauses = copy @clauses
  if rest.words.is_empty() { _ = clauses.remove(0) } else { clauses[0] = rest }
  remark_of(clauses)
}

pub fn Remark.reworded(self, reword: fn(Clause) -> Clause) -> Remark {
  remark_of(@clauses.map(reword))
}

pub fn Remark.without_clauses(self, is_left_out: fn(Clause) -> Bool) -> Remark {
  remark_of(@clauses.filter(clause => not is_left_out(clause)))
}

fn Clause.with_words(self, take words: Words) -> Clause {
  Clause {
    words,
    has_question_mark: @has_question_mark,
    is_in_closed_sentence: @is_in_closed_sentence,
  }
}

// Puts these words in place of each of the phrases, or just of those that come straight `after`
// one of some others.
pub fn Clause.replacing(
  self,
  vocabulary: Vocabulary,
  replacement: Str,
  after: read Vocabulary? = none,
) -> Clause {
  var words = Words(), at: Size = 0
  while at < @words.size {
    if vocabulary.phrase_at(@words, at) is some(phrase)
        and (after is none or after?.phrase_ending(@words[..at]) is not none) {
      for word in replacement.words() { words.push(word) }
      at += phrase.size
    } else {
      words.push(@words[at])
      at += 1
    }
  }

  @with_words(words)
}

// Leaves out these phrases, with any honorifics before them.
pub fn Clause.without(self, vocabulary: Vocabulary) -> Clause {
  var kept = Words(), at: Size = 0
  while at < @words.size {
    if vocabulary.phrase_at(@words, at) is some(phrase) {
      while not kept.is_empty() and honorifics.is_at(kept, kept.size - 1) { _ = kept.pop() }
      at += phrase.size
    } else {
      kept.push(@words[at])
      at += 1
    }
  }

  @with_words(kept)
}

pub fn Remark.is_silence(self) -> Bool { @clauses.is_empty() }

// Whether each clause is one of these phrases and nothing else, as in "Yes, a bit".
pub fn Remark.is_only(self, vocabulary: Vocabulary) -> Bool {
  @mentions(vocabulary)
    and @clauses.all(clause => clause.words.is_empty() or clause.is_only(vocabulary))
}

// Like `is_only`, but a clause may have any number of them.
pub fn Remark.is_made_of(self, vocabulary: Vocabulary) -> Bool {
  @mentions(vocabulary) and @clauses.all(clause => clause.without(vocabulary).words.is_empty())
}

// Whether the whole remark is one of these phrases, however it's punctuated, apart from one word.
pub fn Remark.is_just(self, vocabulary: Vocabulary, apart_from: Str) -> Bool {
  var words = Words()
  for clause in @clauses {
    for word in clause.words {
      if word == apart_from { continue }
      words.push(word)
      if not vocabulary.phrases.any(phrase => phrase.first_items(words.size) == words) {
        return false
      }
    }
  }

  vocabulary.phrases.has(words)
}

pub fn Remark.mentions(self, vocabulary: Vocabulary) -> Bool {
  @clauses.any(clause => clause.mentions(vocabulary))
}

pub fn Remark.has_negation(self) -> Bool { @mentions(plain_negations) }

pub fn Remark.affirms(self, vocabulary: Vocabulary) -> Bool {
  @clauses.any(clause => clause.affirms(vocabulary))
}

pub fn Remark.suggests(self, vocabulary: Vocabulary) -> Bool {
  @clauses.any(clause => clause.suggests(vocabulary))
}

pub fn Remark.raises(self, vocabulary: Vocabulary) -> Bool {
  @clauses.any(clause => clause.raises(vocabulary))
}

pub fn Clause.is_only(self, vocabulary: Vocabulary) -> Bool { vocabulary.phrases.has(@words) }

pub fn Clause.opens_with(self, vocabulary: Vocabulary) -> Bool { vocabulary.is_at(@words, 0) }

pub fn Clause.is_question(self) -> Bool { @has_question_mark or @opens_with(question_openers) }

pub fn Clause.mentions(self, vocabulary: Vocabulary) -> Bool { vocabulary.is_in(@words) }

// Like `mentions`, but "you are not silly" doesn't affirm "silly".
pub fn Clause.affirms(self, vocabulary: Vocabulary) -> Bool { vocabulary.is_affirmed_in(@words) }

// Like `affirms`, but "Isn't it silly?" and "Isn't it silly!" suggest "silly" too.
pub fn Clause.suggests(self, vocabulary: Vocabulary) -> Bool {
  vocabulary.is_affirmed_in(@past_leading_negation())
}

// Like `suggests`, but "Why isn't it silly?" raises "silly" too.
pub fn Clause.raises(self, vocabulary: Vocabulary) -> Bool {
  if not @has_question_mark or @words.first() != "why" { return @suggests(vocabulary) }
  @with_words(@words[1..]).suggests(vocabulary)
}

// Returns the words after the negation that opens a leading question, or else all of them.
fn Clause.past_leading_negation(self) -> [Text] {
  start = if @opens_with(lead_ins) { 1 } else { 0 }
  is_leading = if inversions.is_at(@words, start) and not emphases.is_at(@words, start + 1) {
    @has_question_mark or not orders.is_at(@words, start)
  } else {
    @opens_with(leading_questions) and (@has_question_mark or not @is_clipped_denial())
  }

  if is_leading { @words[start + 1..] } else { @words[..] }
}

// "Wasn't very brave" has no room for a subject, as "Isn't courage fine" has. "Isn't silly to me"
// has room, but a clause that names their fear is more likely to be comfort.
fn Clause.is_clipped_denial(self) -> Bool {
  @opens_with(clipped_denials) or @mentions(fears) or @without(qualifiers).words.size < 3
}

// Whether one of the phrases is negated. A negation is used up by a phrase in `unless_after`, so
// "you never broke your word" doesn't deny "your word".
pub fn Clause.denies(self, vocabulary: Vocabulary, unless_after: Vocabulary) -> Bool {
  words = @past_leading_negation()
  for at in 0..words.size {
    if vocabulary.is_at(words, at) and negation_of(words, at) is some(negation) {
      if not unless_after.is_in(words[negation + 1..at]) { return true }
    }
  }

  false
}

// Whether the remark is spoken to someone with one of these names, and not just about them.
pub fn Remark.calls(self, names: Vocabulary) -> Bool {
  @clauses.any(clause => names.phrases.has(after_courtesies(clause.words)))
    or (@clauses.first() is some(first) and names.is_at(after_courtesies(first.words), 0))
}

fn after_courtesies(clause: [Text]) -> Words {
  var at: Size = 0
  while courtesies.phrase_at(clause, at) is some(phrase) { at += phrase.size }
  clause[at..]
}

// Whether the remark takes up a word of the prose, other than a common one or one of `except`.
pub fn Remark.echoes(self, prose: Str, except: Vocabulary) -> Bool {
  var roots = Set<Text>()
  for clause in clauses_of(prose) {
    words = clause.words
    for at, word in words {
      if word.size < 3 or common_words.is_at(words, at) or except.is_at(words, at) { continue }
      roots.add(root(word))
    }
  }

  @clauses.any(clause => clause.words.any(word => roots.has(root(word))))
}

// Gives "pinch", "pinched" and "pinching" the same form.
fn root(word: Str) -> Str {
  for ending in ["ing", "ed", "e"] {
    if word.strip_suffix(ending) is some(start) and start.size >= 4 { return start }
  }

  word
}

// Returns the place of the negation that applies to the word at `at`.
fn negation_of(words: [Text], at: Size) -> Size? {
  require at < words.size

  if at > 0 and words[at - 1] == "no" { return at - 1 }
  var negation: Size? = none, before = start_of_reach(words, at)
  while before < at {
    if fresh_starts.is_at(words, before) {
      negation = none
    } else if negations.phrase_at(words, before) is some(phrase) {
      negation = before
      before += phrase.size - 1  // The "but" of "anything but" isn't a fresh start.
    }

    before += 1
  }

  negation
}

// Returns the first place from which a negation would reach the word at `at`.
fn start_of_reach(words: [Text], at: Size) -> Size {
  require at < words.size
  claim result <= at

  var start = at, counted = 0
  while start > 0 and counted < negation_reach {
    if fillers.phrase_ending(words[..start]) is some(filler) {
      start -= filler.size
    } else {
      start -= 1
      counted += 1
    }
  }

  start
}

fn Vocabulary.phrase_ending(self, words: [Text]) -> read Words? {
  claim if result is some(phrase) { phrase.size <= words.size }

  @phrases.first_where(
    phrase => phrase.size <= words.size and words.last_items(phrase.size) == phrase
  )
}

fn Vocabulary.is_in(self, words: [Text]) -> Bool {
  for at in 0..words.size {
    if @is_at(words, at) { return true }
  }

  false
}

fn Vocabulary.is_affirmed_in(self, words: [Text]) -> Bool {
  for at in 0..words.size {
    if @is_at(words, at) and negation_of(words, at) is none { return true }
  }

  false
}

fn Vocabulary.is_at(self, words: [Text], at: Size) -> Bool { @phrase_at(words, at) is not none }

fn Vocabulary.phrase_at(self, words: [Text], at: Size) -> read Words? {
  if not @first_words.has(try words.get(at)) { return none }
  @phrases.first_where(phrase => words[at..].first_items(phrase.size) == phrase)
}

fn clauses_of(text: Str) -> List<Clause> {
  var plain = unicode.lower(text).replace("'", "").replace("’", "")
  for dash in dashes { plain = plain.replace(dash, ",") }
  for title in abbreviations { plain = plain.replace("{title}.", "{title} ") }
  var clauses = List<Clause>()
  stretches = plain.split('?').list()
  for place, stretch in stretches {
    sentences = unicode.split_where(stretch, c => c is '.' | '!')
    for number, sentence in sentences {
      is_in_closed_sentence = number < sentences.size - 1
      is_asked = not is_in_closed_sentence and place < stretches.size - 1
      parts = unicode.split_where(sentence, c => c is ',' | ';' | ':')
      for at, part in parts {
        words = words_of(part)
        has_question_mark = is_asked and at == parts.size - 1
        if has_question_mark or not words.is_empty() {
          clauses.push(Clause { words, has_question_mark, is_in_closed_sentence })
        }
      }
    }
  }

  clauses
}

fn words_of(text: Str) -> Words {
  unicode
    .split_where(text, c => not unicode.is_letter(c) and not c.is_digit())
    .filter(word => not word.is_empty())
    .map(word => singular(word))
}

fn singular(word: Str) -> Text {
  if word.size <= 3 or word.ends_with("ss") or word == "news" { return word }
  word.trim_suffix("s")
}
