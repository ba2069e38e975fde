// Works out which words of a clause are denied.
part of remark

import ../nots

const negations = vocabulary_of_nots(_ => true)
const negative_answers = vocabulary_of_nots(group => group.is_answer)

fn vocabulary_of_nots(is_wanted: fn(nots.Group) -> Bool) -> Vocabulary {
  Vocabulary(nots.chosen(is_wanted).join(", "))
}

pub fn Remark.has_negation(self) -> Bool { @mentions(negative_answers) }

pub fn Remark.affirms(self, vocabulary: Vocabulary) -> Bool {
  @clauses.any(clause => clause.affirms(vocabulary))
}

pub fn Remark.suggests(self, vocabulary: Vocabulary) -> Bool {
  @clauses.any(clause => clause.suggests(vocabulary))
}

pub fn Remark.raises(self, vocabulary: Vocabulary) -> Bool {
  @clauses.any(clause => clause.raises(vocabulary))
}

// Like `mentions`, but "you are not silly" doesn't affirm "silly".
pub fn Clause.affirms(self, vocabulary: Vocabulary) -> Bool { is_affirmed(vocabulary, @words) }

// Like `affirms`, but "Isn't it silly?" and "Isn't it silly!" suggest "silly" too.
pub fn Clause.suggests(self, vocabulary: Vocabulary) -> Bool {
  is_affirmed(vocabulary, @past_leading_negation())
}

// Like `suggests`, but "Why isn't it silly?" raises "silly" too.
pub fn Clause.raises(self, vocabulary: Vocabulary) -> Bool {
  if not @has_question_mark or @words.first() != "why" { return @suggests(vocabulary) }
  @with_words(@words[1..]).suggests(vocabulary)
}

// Whether one of the phrases is negated. A negation is used up by a phrase in `unless_after`, so
// "you never broke your word" doesn't deny "your word".
pub fn Clause.denies(self, vocabulary: Vocabulary, unless_after: Vocabulary) -> Bool {
  words = @past_leading_negation()
  for at in 0..words.size {
    if vocabulary.is_at(words, at) and negation_of(words, at) is some(negation) {
      if not unless_after.is_in(words[negation + 1..at]) { return true }
    }
  }

  false
}

fn is_affirmed(vocabulary: Vocabulary, words: [Text]) -> Bool {
  for at in 0..words.size {
    if vocabulary.is_at(words, at) and negation_of(words, at) is none { return true }
  }

  false
}

// A negation reaches this many words ahead, as in "I don't think you are so very silly".
const negation_reach = 6

// These only strengthen a negation.
pub const emphases = Vocabulary(`
  at all, in the least, in the slightest, in any way, the least bit, a bit, one bit, for a moment,
  for one moment, for a minute, for one minute, for a second, ever, even, possibly, really, remotely
  `)

// These use up none of that reach, as in "I don't think that you are in the least silly".
const fillers = emphases.plus(Vocabulary("that"))

// What a dignitary fears that you think.
const fears = Vocabulary("fraud, fool, foolish, silly, ridiculous, absurd, childish")

// A denial is over once it has reached its word, as in "not a fraud and you kept your word".
const finished_denials =
  fears.followed_by(Vocabulary("you, youre, your, and you, and youre, and your, because"))

// A negation stops at these, as in "nothing but a fraud" and "you couldn't be more brave".
const fresh_starts = finished_denials.plus(Vocabulary(`
  but, be more, been more, is more, anything more, anything so, heard such, seen such, at all you,
  at all youre, at all your, werent you, isnt that, wasnt that
  `))

// Returns the place of the negation that applies to the word at `at`.
fn negation_of(words: [Text], at: Size) -> Size? {
  require at < words.size

  if at > 0 and words[at - 1] == "no" { return at - 1 }
  var negation: Size? = none, before = start_of_reach(words, at)
  while before < at {
    if fresh_starts.is_at(words, before) {
      negation = none
    } else if negations.phrase_at(words, before) is some(phrase) {
      negation = before
      before += phrase.size - 1  // The "but" of "anything but" isn't a fresh start.
    }

    before += 1
  }

  negation
}

// Returns the first place from which a negation would reach the word at `at`.
fn start_of_reach(words: [Text], at: Size) -> Size {
  require at < words.size
  claim result <= at

  var start = at, counted = 0
  while start > 0 and counted < negation_reach {
    if fillers.phrase_ending(words[..start]) is some(filler) {
      start -= filler.size
    } else {
      start -= 1
      counted += 1
    }
  }

  start
}

// A question that opens with one of these denies nothing, as in "Aren't you a fool?"
const leading_questions = vocabulary_of_nots(group => group.asks == :by_itself)

// With a subject after it, any of these negations asks, even after one of the lead-ins.
const inversions = vocabulary_of_nots(group => group.asks != :at_no_time).followed_by(Vocabulary(`
  you, your, it, that, this, the, these, those, they, he, she, we, people, anyone, everyone
  `))

const lead_ins = Vocabulary("oh, ah, well, but, and, so, now, my")

// Without a question mark, these are orders, or statements that have dropped their subject.
const orders = Vocabulary("dont you").followed_by(Vocabulary(`
  ever, dare, go, be, feel, think, believe, worry, say, call, let, mention
  `))

// Returns the words after the negation that opens a leading question, or else all of them.
fn Clause.past_leading_negation(self) -> [Text] {
  start = if @opens_with(lead_ins) { 1 } else { 0 }
  is_leading = if inversions.is_at(@words, start) and not emphases.is_at(@words, start + 1) {
    @has_question_mark or not orders.is_at(@words, start)
  } else {
    @opens_with(leading_questions) and (@has_question_mark or not @is_clipped_denial())
  }

  if is_leading { @words[start + 1..] } else { @words[..] }
}

const clipped_denials = leading_questions.followed_by(Vocabulary(`
  keep, kept, break, broken, show, shown, have, been, mean, say, said, think, call, mention, know,
  make, sound, seem, look
  `))

const qualifiers = emphases.plus(Vocabulary("a, an, very, so, much, exactly, enough"))

// "Wasn't very brave" has no room for a subject, as "Isn't courage fine" has. "Isn't silly to me"
// has room, but a clause that names their fear is more likely to be comfort.
fn Clause.is_clipped_denial(self) -> Bool {
  @opens_with(clipped_denials) or @mentions(fears) or @without(qualifiers).words.size < 3
}
