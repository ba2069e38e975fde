// Splits a typed line into words, and looks for phrases in it.
import unicode

type Words = List<Text>

pub type Remark {
  clauses: List<Words>,  // None is empty.
  pub readonly is_question: Bool,
}

// Phrases that all mean the same thing.
pub type Vocabulary { phrases: List<Words> }

// The phrases are separated by commas. A plural in s needn't be listed.
pub fn Vocabulary.new(phrases: Str) -> Vocabulary { Vocabulary { phrases: clauses_of(phrases) } }

const question_openers = Vocabulary(`
  what, whats, who, whos, why, how, when, where, which, is, are, was, were, did, do you, does, can,
  could, will, would, have you, has, tell me
  `)

const negations = Vocabulary(`
  not, never, nothing, nobody, hardly, isnt, arent, wasnt, dont, doesnt, didnt, wont, wouldnt, cant
  `)

// Repeating one of these doesn't show that you were listening.
const common_words = Vocabulary(`
  the, and, but, for, you, your, she, her, him, his, they, them, their, its, ive, that, this, there,
  then, than, what, who, why, how, when, where, which, was, were, are, been, has, had, have, did,
  does, can, cant, could, would, should, shall, will, not, never, ever, all, any, one, with, from,
  into, about, out, over, more, very, just, only, tell, told, say, said, see, know, like, well,
  next, now, again, some, something, thing, got, get, went, came, come, going, please, yes, after,
  doorkeeper
  `)

// These may come before the name of whoever is being spoken to.
const courtesies = Vocabulary(`
  talk to the, talk to, speak to the, speak to, turn to the, turn to, ask the, ask, hello, hi, hey,
  good evening, excuse me, sorry, and, oh, my, dear, lord, madam, sir, mr
  `)

// A negation reaches this many words ahead, as in "I don't think you are at all silly".
const negation_reach = 6

pub fn Remark.new(line: Str) -> Remark {
  clauses = clauses_of(line)
  opens_as_question = clauses.first() is some(first) and question_openers.is_at(first, 0)
  Remark { clauses, is_question: line.has('?') or opens_as_question }
}

pub fn Remark.is_silence(self) -> Bool { @clauses.is_empty() and not @is_question }

// Whether the remark is made of these phrases and nothing else, as "Yes, a bit" might be.
pub fn Remark.is_only(self, vocabulary: Vocabulary) -> Bool {
  not @clauses.is_empty() and @clauses.all(clause => vocabulary.phrases.has(clause))
}

pub fn Remark.mentions(self, vocabulary: Vocabulary) -> Bool {
  for clause in @clauses {
    for at in 0..clause.size {
      if vocabulary.is_at(clause, at) { return true }
    }
  }

  false
}

pub fn Remark.has_negation(self) -> Bool { @mentions(negations) }

// Like `mentions`, but "you are not silly" doesn't affirm "silly".
pub fn Remark.affirms(self, vocabulary: Vocabulary) -> Bool {
  for clause in @clauses {
    for at in 0..clause.size {
      if vocabulary.is_at(clause, at) and not is_negated(clause, at) { return true }
    }
  }

  false
}

// Whether the remark is spoken to someone with one of these names, and not just about them.
pub fn Remark.calls(self, names: Vocabulary) -> Bool {
  @clauses.any(clause => names.phrases.has(after_courtesies(clause)))
    or (@clauses.first() is some(first) and names.is_at(after_courtesies(first), 0))
}

fn after_courtesies(clause: [Text]) -> Words {
  var at: Size = 0
  while courtesies.phrase_at(clause, at) is some(phrase) { at += phrase.size }
  clause[at..]
}

// Whether the remark takes up a word of the prose, other than a common one or one of `except`.
pub fn Remark.echoes(self, prose: Str, except: Vocabulary) -> Bool {
  var roots = Set<Text>()
  for clause in clauses_of(prose) {
    for at, word in clause {
      if word.size < 3 or common_words.is_at(clause, at) or except.is_at(clause, at) { continue }
      roots.add(root(word))
    }
  }

  @clauses.any(clause => clause.any(word => roots.has(root(word))))
}

// Gives "pinch", "pinched" and "pinching" the same form.
fn root(word: Str) -> Str {
  for ending in ["ing", "ed", "e"] {
    if word.strip_suffix(ending) is some(start) and start.size >= 4 { return start }
  }

  word
}

fn is_negated(clause: [Text], at: Size) -> Bool {
  if at > 0 and clause[at - 1] == "no" { return true }
  for before in max(at - negation_reach, 0)..at {
    if negations.is_at(clause, before) { return true }
  }

  false
}

fn Vocabulary.is_at(self, words: [Text], at: Size) -> Bool { @phrase_at(words, at) is not none }

fn Vocabulary.phrase_at(self, words: [Text], at: Size) -> read Words? {
  @phrases.first_where(phrase => words[at..].first_items(phrase.size) == phrase)
}

// Words are in lower case, without apostrophes or a plural's s.
fn clauses_of(text: Str) -> List<Words> {
  plain = unicode.lower(text).replace("'", "").replace("’", "")
  var clauses = List<Words>()
  for clause in unicode.split_where(plain, c => c is ',' | '.' | ';' | ':' | '!' | '?') {
    words = unicode
      .split_where(clause, c => not unicode.is_letter(c) and not c.is_digit())
      .filter(word => not word.is_empty())
      .map(word => singular(word))
    if not words.is_empty() { clauses.push(words) }
  }

  clauses
}

fn singular(word: Str) -> Text {
  if word.size <= 3 or word.ends_with("ss") or word == "news" { return word }
  word.trim_suffix("s")
}
