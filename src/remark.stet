// A typed line, as clauses in which to look for phrases.
part remark/splitting, remark/negation, remark/names, remark/echoes

import ./vocabulary { Vocabulary }
import ./words { Words, plain, ways_to_say_not, words_of }

// The words between two stops. Only a question mark by itself makes a clause with no words.
pub type Clause {
  words: Words,
  pub readonly has_question_mark: Bool,
  pub readonly is_in_closed_sentence: Bool,  // Its sentence ends in "." or "!".
}

pub type Remark { pub readonly clauses: List<Clause>, pub readonly is_question: Bool }

pub fn Remark.new(line: Str) -> Remark { remark_of(clauses_of(line)) }

const question_openers = Vocabulary(`
  what, whats, who, whos, why, how, when, where, which, is, are, was, were, did, do you, does, can,
  could, will, would, have you, has, tell me
  `)

fn remark_of(take clauses: List<Clause>) -> Remark {
  is_question = clauses.any(clause => clause.has_question_mark)
    or (clauses.first() is some(first) and first.opens_with(question_openers))
  Remark { clauses, is_question }
}

pub fn Remark.is_silence(self) -> Bool { @clauses.is_empty() }

pub fn Remark.mentions(self, vocabulary: Vocabulary) -> Bool {
  @clauses.any(clause => clause.mentions(vocabulary))
}

// Whether each clause is one of these phrases and nothing else, as in "Yes, a bit".
pub fn Remark.is_only(self, vocabulary: Vocabulary) -> Bool {
  @mentions(vocabulary)
    and @clauses.all(clause => clause.words.is_empty() or clause.is_only(vocabulary))
}

// Like `is_only`, but a clause may have any number of them.
pub fn Remark.is_made_of(self, vocabulary: Vocabulary) -> Bool {
  @mentions(vocabulary) and @clauses.all(clause => clause.without(vocabulary).words.is_empty())
}

// Whether the whole remark is one of these phrases, however it's punctuated, apart from one word.
pub fn Remark.is_just(self, vocabulary: Vocabulary, apart_from: Str) -> Bool {
  var words = Words()
  for clause in @clauses {
    for word in clause.words {
      if word == apart_from { continue }
      words.push(word)
      if not vocabulary.has_phrase_starting(words) { return false }
    }
  }

  vocabulary.has(words)
}

pub fn Clause.is_question(self) -> Bool { @has_question_mark or @opens_with(question_openers) }

pub fn Clause.mentions(self, vocabulary: Vocabulary) -> Bool { vocabulary.is_in(@words) }

pub fn Clause.opens_with(self, vocabulary: Vocabulary) -> Bool { vocabulary.is_at(@words, 0) }

pub fn Clause.is_only(self, vocabulary: Vocabulary) -> Bool { vocabulary.has(@words) }

// Returns the remark as it would be with no stops between its words.
pub fn Remark.run_together(self) -> Remark {
  last = @clauses.last() else return self
  has_question_mark = @clauses.any(clause => clause.has_question_mark)
  remark_of([
    Clause {
      words: @clauses.flat_map(clause => clause.words),
      has_question_mark,
      is_in_closed_sentence: last.is_in_closed_sentence and not has_question_mark,
    },
  ])
}

pub fn Remark.reworded(self, reword: fn(Clause) -> Clause) -> Remark {
  remark_of(@clauses.map(reword))
}

pub fn Remark.without_clauses(self, is_left_out: fn(Clause) -> Bool) -> Remark {
  remark_of(@clauses.filter(clause => not is_left_out(clause)))
}

// Puts other words in place of each of these phrases.
pub fn Clause.replacing(self, vocabulary: Vocabulary, reword: fn(Words) -> Words) -> Clause {
  var words = Words(), at: Size = 0
  while at < @words.size {
    if vocabulary.phrase_at(@words, at) is some(phrase) {
      words.append(reword(phrase))
      at += phrase.size
    } else {
      words.push(@words[at])
      at += 1
    }
  }

  @with_words(words)
}

// These are part of a name that they come before.
const honorifics = Vocabulary("my, dear, lord, madam, dame, sir, mr")

// Leaves out these phrases, with any honorifics before them.
pub fn Clause.without(self, vocabulary: Vocabulary) -> Clause {
  var kept = Words(), at: Size = 0
  while at < @words.size {
    if vocabulary.phrase_at(@words, at) is some(phrase) {
      while not kept.is_empty() and honorifics.is_at(kept, kept.size - 1) { _ = kept.pop() }
      at += phrase.size
    } else {
      kept.push(@words[at])
      at += 1
    }
  }

  @with_words(kept)
}

fn Clause.with_words(self, take words: Words) -> Clause {
  Clause {
    words,
    has_question_mark: @has_question_mark,
    is_in_closed_sentence: @is_in_closed_sentence,
  }
}
