// Recognizes the kinds of line that mean the same to every owner and shadow.
import ./phrases
import ./remark { Remark, emphases }
import ./vocabulary { Vocabulary }

// A question keeps them from leaving, but "What a lovely story!" only opens like one.
pub fn is_farewell(remark: Remark) -> Bool {
  if not remark.affirms(phrases.farewells) { return false }
  not (remark.is_question
    and remark.without_clauses(clause => clause.is_in_closed_sentence).is_question)
}

const requests_to_wait =
  Vocabulary("one moment, just a moment, just a minute, excuse me, bear with me")

pub fn is_request_to_wait(remark: Remark) -> Bool {
  remark.is_just(requests_to_wait, apart_from: "please")
}

const thanks = Vocabulary(`
  thanks, thank you, many thanks, thanks a lot, thanks very much, thanks so much,
  thank you very much, thank you so much, thank you kindly
  `)

const some_seat = phrases.seats.plus(Vocabulary("a, the, my, this").followed_by(phrases.seats))

const sitting = Vocabulary("sit, sit down, sit here, be seated")
  .plus(Vocabulary("have, take").followed_by(some_seat))

const urging_to = Vocabulary(`
  do, come, come and, you can, you may, will you, wont you, why not, why dont you,
  would you like to, would you care to
  `)

const tempting_with =
  Vocabulary("would you like, would you not like, would you care for, do you want, here is, heres")

const offers_of_seat =
  sitting.plus(urging_to.followed_by(sitting)).plus(tempting_with.followed_by(some_seat))

// A line that's just one of these can only have a name in it to say whom it's for.
const short_lines = requests_to_wait
  .plus(phrases.farewells)
  .plus(Vocabulary("have a good night"))
  .plus(thanks)
  .plus(offers_of_seat)

// If the remark is one of the short lines, apart from "please" and these names, returns it without
// the names or any commas.
pub fn as_short_line(remark: Remark, names: Vocabulary) -> Remark? {
  is_named = remark.mentions(names) or remark.mentions(phrases.courtesy_titles)
  rest = if is_named { remark.without_names(names.plus(phrases.courtesy_titles)) } else { remark }
  if rest.is_just(short_lines, apart_from: "please") { rest.run_together() } else { none }
}

const question_words = Vocabulary("what, which, who, whom, whose, why, how, where, when, such as")

// A question that's made of these brings up nothing of its own.
const empty_words = question_words.plus(Vocabulary(`
  is, are, was, were, do, does, did, have, had, would, be, it, its, that, this, these, those, they,
  them, he, she, you, one, a, the, for, of, to, about, like, so, and, then, oh, well, really,
  exactly, kind, sort, mean, please, tell me what, tell me which, tell me who
  `))

pub fn is_bare_question(remark: Remark) -> Bool {
  (remark.is_question or remark.mentions(question_words)) and remark.is_made_of(empty_words)
}

const apologies = Vocabulary(`
  sorry, apologize, apologise, apology, apologies, forgive, pardon, my mistake, my fault, i was
  wrong, take it back, didnt mean, i regret
  `)

// Not just any negation refuses, since "I can't apologize enough" doesn't.
const refusing = Vocabulary(`
  not, never, wont, shant, dont, isnt, wasnt, refuse to, not going to, not say, never say, wont say,
  youll be, you will be, you should, you should be, why should i
  `)

const refusable = Vocabulary("sorry, apologize, apologise, my fault, my mistake, take it back")

const refusals =
  refusing.followed_by(refusable).plus(Vocabulary("no apology, no apologies, forgive you"))

pub fn is_apology(remark: Remark) -> Bool {
  remark.clauses.any(clause => {
    clause.mentions(apologies) and clause.without(emphases).without(refusals).mentions(apologies)
  })
}

const encouragements = Vocabulary(`
  go on, carry on, continue, more, tell me, and then, then what, next, really, yes, indeed, i see,
  listening, oh, ah, wow, gosh, goodness, heavens, haha, ha, sorry, poor, interesting, funny, ok,
  okay, please, must have, must be, awful, terrible, sad, dear me, i understand, me too, of course,
  well done, good for
  `)

pub fn is_encouraging(remark: Remark) -> Bool {
  remark.is_question or remark.mentions(encouragements)
}
