// Judges how rude or how kind a remark is.
import ./phrases
import ./remark { Clause, Remark }
import ./vocabulary { Vocabulary }

const insults = Vocabulary(`
  idiot, stupid, fool, moron, ugly, pompous, windbag, coward, liar, useless, stink, hate you, fuck,
  broke your word, broke your promise
  `)

const dismissals = Vocabulary("shut up, go away, get lost, piss off, dont care")

pub const ridicule = Vocabulary(`
  silly, ridiculous, absurd, childish, foolish, pathetic, nonsense, undignified, fraud,
  waste of time
  `)

pub const dullness = Vocabulary("boring, dull")
pub const mockery = ridicule.plus(dullness)
const abuse = insults.plus(mockery).plus(dismissals)

// It's fair to ask whether something is dull, or whether the crab was ugly, but not to say so.
pub fn is_rude(remark: Remark, mocking_words: Vocabulary = mockery) -> Bool {
  if remark.clauses.any(clause => clause.raises(insults) and is_aimed(clause)) { return true }
  if not remark.is_question {
    return remark.affirms(insults) or remark.affirms(mocking_words) or remark.affirms(dismissals)
  }

  // Beside a question, it has to be aimed at the listener, as in "Is that all you have, idiot?"
  has_you = remark.clauses.any(clause => is_aimed(clause))
  remark.clauses.any(clause => {
    (has_you and clause.opens_with(insults))
      or (clause.affirms(dismissals) and is_statement(clause))
      or (clause.affirms(mocking_words) and is_statement(clause) and is_aimed(clause))
  })
}

// Whether it says something rude of anyone or anything, and doesn't just ask.
pub fn scoffs(remark: Remark) -> Bool {
  remark.clauses.any(clause => clause.affirms(abuse) and is_statement(clause))
}

// The "you" in these doesn't aim an insult, as in "Do you think the crab was ugly?"
const polite_frames = Vocabulary(`
  thank you, you think, you suppose, you tell, you say, you said, you mean, you feel, you find,
  you must, you mentioned, you call him, you call her, who could call you, who would call you
  `)

const second_person = Vocabulary("you, youre")

fn is_aimed(clause: Clause) -> Bool { clause.without(polite_frames).mentions(second_person) }

// These only look like questions, as in "How very dull!" and "Why are you so dull?"
const exclaiming = Vocabulary("how, what")
const exclaiming_at_length = Vocabulary("what a, what an")
const taunting = Vocabulary("why are you so, are you always so, must you be so")
const padding = exclaiming.plus(taunting).plus(Vocabulary("very, utter, utterly, you are, of you"))

pub fn is_statement(clause: Clause) -> Bool {
  if not clause.is_question() or clause.opens_with(exclaiming_at_length) { return true }
  is_rhetorical =
    clause.opens_with(taunting) or (clause.opens_with(exclaiming) and not clause.has_question_mark)
  is_rhetorical and clause.without(padding).is_only(abuse)
}

// The rest of this file is only for owners. It looks for signs of kindness and of unkindness, which
// are weaker than praise or an insult. A sign does nothing but cast doubt on one of the other sort.

// These are kind even in the same breath as an insult, unlike "dome" in "your dome is ugly".
const kind_words = phrases.admiration.plus(Vocabulary(`
  brave, bravest, bravery, courage, courageous, valiant, fearless, gallant, hero, heroic, bold,
  honest, honorable, honourable, trustworthy, faithful, reliable, kept your word, kept your promise,
  kept it, accurate, precise, exact, perfect, masterpiece, well done, i like
  `))

const harsh_words = abuse.plus(Vocabulary(`
  hate, hated, loathe, detest, despise, dislike, dont like, not like, awful, terrible, dreadful,
  horrible, horrid, hideous, ghastly, bad, worst, wrong, worthless, rubbish, garbage, trash, crap,
  shit, suck, mess, eyesore, disgrace, disgraceful, shameful, ashamed, shame on, cruel,
  selfish, dishonest, cowardly, cowardice, fake, sham, joke, laughable, overrated, embarrassing,
  disappointing, sloppy, inaccurate, weak, dumb, daft, crazy, fail, failed, failure, break, broke,
  broken, betray, betrayed, abandoned, walked out, went back on, let her down, lied, forgot, lack,
  lacked, lost your, empty promise, false promise, not kept, never kept, no good, not good,
  not very good, mean nothing, meant nothing, worth nothing, dont add up, never add up, yes and no
  `))

// With one of these, a harsh word is being challenged, or said in sympathy.
const excuses = Vocabulary(`
  why would, why should, why think, why feel, why call, why do you think, why is it, why is that,
  who says, who said, who would, who could, who thinks, what is, whats so, whats wrong, what makes,
  about it, about that, how could that, how could it, how could i, how can that, how is, how awful,
  how terrible, how dreadful, must have, must be, hate to
  `)

// An echo is their own fear handed back as a question, as in "You, a fraud?"
const echo_padding = Vocabulary("a, an, you, why, or not")
const why = Vocabulary("why")

const confirmations = phrases.agreements.plus(Vocabulary(`
  absolutely, totally, utterly, completely, definitely, certainly, very, quite, indeed, of course,
  it is, of course it is, it certainly is, you are, you bet
  `))

const refutations = phrases.denials.plus(Vocabulary("never, hardly, not really"))

// These answer the doubt by themselves, so what follows one may be a new sentence.
const whole_denials =
  Vocabulary("not at all, not in the least, not a bit, of course not, certainly not, dont worry")

const praise_padding = Vocabulary("a, an, very")

// In answer to "You think it ridiculous?", these may mean "no".
const protests = refutations.plus(Vocabulary("nonsense, rubbish"))

pub fn shows_kindness(remark: Remark, praise_words: Vocabulary, answers_doubt: Bool) -> Bool {
  remark.clauses.any(clause => {
    clause.suggests(kind_words)
      or (answers_doubt and clause.opens_with(protests))
      or (is_approving(clause, praise_words) and not clause.suggests(harsh_words))
  })
}

// Whether it brings up their pride, or denies an insult. "Isn't it silly?" denies nothing.
fn is_approving(clause: Clause, praise_words: Vocabulary) -> Bool {
  clause.suggests(praise_words) or (clause.mentions(abuse) and not clause.has_question_mark)
}

pub fn shows_unkindness(remark: Remark, praise_words: Vocabulary) -> Bool {
  for at, clause in remark.clauses {
    if is_unkind(clause, remark.clauses.get(at + 1), praise_words) { return true }
  }

  false
}

fn is_unkind(clause: Clause, next: read Clause?, praise_words: Vocabulary) -> Bool {
  // "Brave? Hardly" is unkind, and "Is it silly? No" isn't.
  if clause.has_question_mark and next is some(answer) and answer.is_only(refutations) {
    return (clause.suggests(kind_words) or clause.suggests(praise_words))
      and not clause.mentions(harsh_words)
  }

  if is_echo(clause) {
    return next is some(answer) and answer.is_only(confirmations)
  }

  is_harsh(clause, praise_words) or withholds_praise(clause, praise_words)
}

fn is_echo(clause: Clause) -> Bool {
  (clause.has_question_mark or clause.opens_with(why))
    and clause.without(echo_padding).is_only(abuse)
}

// A negation in a question, as in "Isn't it silly?", doesn't take a harsh word back.
fn is_harsh(clause: Clause, praise_words: Vocabulary) -> Bool {
  has_harsh_word = if clause.has_question_mark {
    clause.mentions(harsh_words)
  } else {
    clause.suggests(harsh_words)
  }

  has_harsh_word and (clause.mentions(praise_words) or not clause.mentions(excuses))
}

fn withholds_praise(clause: Clause, praise_words: Vocabulary) -> Bool {
  // "Not at all brave" does, but "not at all you were brave" only lacks a comma.
  if clause.opens_with(whole_denials) {
    return clause.without(whole_denials).without(praise_padding).opens_with(kind_words)
  }

  clause.denies(kind_words, unless_after: harsh_words)
    or clause.denies(praise_words, unless_after: harsh_words)
}
