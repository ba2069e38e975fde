// Words that mean the same to everybody.
import ./remark { Clause, Remark, emphases }
import ./vocabulary { Vocabulary }

pub const courtesy_titles = Vocabulary("sir, lord, maam, madam")

pub const greetings = Vocabulary(`
  hello, hi, hey, ahoy, greetings, welcome, evening, good day, how are you, how do you do,
  how was your day
  `)

const farewells =
  Vocabulary("goodbye, good bye, bye bye, bye, farewell, goodnight, good night, see you later")

// These only talk about a goodbye, or about the night.
const reporting = Vocabulary("said, saying")
const fit_nights = Vocabulary("a good night for, a goodnight for")

pub const weather = Vocabulary(`
  weather, rain, raining, rainy, wind, windy, cold, chilly, warm, snow, fog, foggy, cloud, cloudy,
  storm, sunny, forecast
  `)

pub const court = Vocabulary(`
  king, queen, prince, princess, court, gossip, rumor, rumour, scandal, news, ball, banquet, majesty
  `)

// In the middle of a tale, a remark with one of these is about the tale.
pub const references_back = Vocabulary("it, he, she, they, him, her, them, did, was, were")

pub const personal_questions = Vocabulary(`
  who are you, your name, yourself, hobby, hobbies, interests, passion, spare time, free time, for
  fun, do you like, do you love, do you enjoy, talk about, favorite, favourite, family, pet
  `)

pub const delays =
  Vocabulary("shadow, wait, stay, stop, hold on, ten minutes, 10 minutes, stand still")

const requests_to_wait =
  Vocabulary("one moment, just a moment, just a minute, excuse me, bear with me")

const thanks = Vocabulary(`
  thanks, thank you, many thanks, thanks a lot, thanks very much, thanks so much,
  thank you very much, thank you so much, thank you kindly
  `)

pub const seats = Vocabulary("seat, stool, chair")
const some_seat = seats.plus(Vocabulary("a, the, my, this").followed_by(seats))

const sitting = Vocabulary("sit, sit down, sit here, be seated")
  .plus(Vocabulary("have, take").followed_by(some_seat))

const urging_to = Vocabulary(`
  do, come, come and, you can, you may, will you, wont you, why not, why dont you,
  would you like to, would you care to
  `)

const tempting_with =
  Vocabulary("would you like, would you not like, would you care for, do you want, here is, heres")

const offers_of_seat =
  sitting.plus(urging_to.followed_by(sitting)).plus(tempting_with.followed_by(some_seat))

// A line that's just one of these can only have a name in it to say whom it's for.
const short_lines = requests_to_wait
  .plus(farewells)
  .plus(Vocabulary("have a good night"))
  .plus(thanks)
  .plus(offers_of_seat)

const encouragements = Vocabulary(`
  go on, carry on, continue, more, tell me, and then, then what, next, really, yes, indeed, i see,
  listening, oh, ah, wow, gosh, goodness, heavens, haha, ha, sorry, poor, interesting, funny, ok,
  okay, please, must have, must be, awful, terrible, sad, dear me, i understand, me too, of course,
  well done, good for
  `)

pub const admiration = Vocabulary(`
  wonderful, marvelous, marvellous, splendid, magnificent, brilliant, genius, great, greatest,
  admire, admirable, respect, impressive, amazing, fascinating, charming, delightful, lovely,
  beautiful, handsome, clever, wise, noble, excellent, love, best, finest, proud, good man, good
  brother, very kind, so kind, touching, dignified, sweet, nice, cute, adorable, endearing,
  sensible, natural, fine
  `)

// "Perfectly" is enough for a compliment, but there's nothing kind in "perfectly ridiculous".
pub const compliments = admiration.plus(Vocabulary("perfectly"))

const approvals = Vocabulary(`
  good, great, nice, fine, excellent, splendid, wonderful, marvelous, marvellous, magnificent,
  brilliant, lovely, beautiful, amazing, impressive
  `)

// These are compliments, and no talk of anyone's job.
const cheers = approvals.followed_by(Vocabulary("job, work")).plus(Vocabulary("well done"))

pub const denials = Vocabulary(`
  no, nope, not at all, not in the least, of course not, certainly not, not a bit, contrary, far
  from it
  `)

pub const agreements = Vocabulary("yes, yeah, yep, a bit, a little, rather, i do, somewhat")

// These answer "Do you know?"
pub const yes_or_no = agreements.plus(denials).plus(Vocabulary(`
  yes i do, i know, of course, i dont, i do not, no i dont, i dont know, not really, no idea
  `))

pub const eating = Vocabulary(`
  eat, eating, eaten, ate, dine, dining, feed, food, meal, snack, hungry, egg, bacon, bread, cereal
  `)

const question_words = Vocabulary("what, which, who, whom, whose, why, how, where, when, such as")

// A question that's made of these brings up nothing of its own.
const empty_words = question_words.plus(Vocabulary(`
  is, are, was, were, do, does, did, have, had, would, be, it, its, that, this, these, those, they,
  them, he, she, you, one, a, the, for, of, to, about, like, so, and, then, oh, well, really,
  exactly, kind, sort, mean, please, tell me what, tell me which, tell me who
  `))

const apologies = Vocabulary(`
  sorry, apologize, apologise, apology, apologies, forgive, pardon, my mistake, my fault, i was
  wrong, take it back, didnt mean, i regret
  `)

// Not just any negation refuses, since "I can't apologize enough" doesn't.
const refusing = Vocabulary(`
  not, never, wont, shant, dont, isnt, wasnt, refuse to, not going to, not say, never say, wont say,
  youll be, you will be, you should, you should be, why should i
  `)

const refusable = Vocabulary("sorry, apologize, apologise, my fault, my mistake, take it back")

const refusals =
  refusing.followed_by(refusable).plus(Vocabulary("no apology, no apologies, forgive you"))

const insults = Vocabulary(`
  idiot, stupid, fool, moron, ugly, pompous, windbag, coward, liar, useless, stink, hate you, fuck,
  broke your word, broke your promise
  `)

const dismissals = Vocabulary("shut up, go away, get lost, piss off, dont care")
const second_person = Vocabulary("you, youre")

// "You don't care" and "She was shut up" dismiss nobody.
const you = Vocabulary("you")
const not_caring = Vocabulary("dont care")
const passives = Vocabulary("was, were, been")
const shutting_up = Vocabulary("shut up")

const false_alarms = reporting.followed_by(farewells)
  .plus(fit_nights)
  .plus(you.followed_by(not_caring))
  .plus(passives.followed_by(shutting_up))

// The "you" in these doesn't aim an insult, as in "Do you think the crab was ugly?"
const polite_frames = Vocabulary(`
  thank you, you think, you suppose, you tell, you say, you said, you mean, you feel, you find,
  you must, you mentioned, you call him, you call her, who could call you, who would call you
  `)

// These only look like questions, as in "How very dull!" and "Why are you so dull?"
const exclaiming = Vocabulary("how, what")
const exclaiming_at_length = Vocabulary("what a, what an")
const taunting = Vocabulary("why are you so, are you always so, must you be so")
const padding = exclaiming.plus(taunting).plus(Vocabulary("very, utter, utterly, you are, of you"))

pub const ridicule = Vocabulary(`
  silly, ridiculous, absurd, childish, foolish, pathetic, nonsense, undignified, fraud,
  waste of time
  `)

pub const dullness = Vocabulary("boring, dull")
pub const mockery = ridicule.plus(dullness)
pub const abuse = insults.plus(mockery).plus(dismissals)

// A question keeps them from leaving, but "What a lovely story!" only opens like one.
pub fn is_farewell(remark: Remark) -> Bool {
  if not remark.affirms(farewells) { return false }
  not (remark.is_question
    and remark.without_clauses(clause => clause.is_in_closed_sentence).is_question)
}

// Rewords what only looks like a goodbye or a dismissal, or returns none if the remark has no such
// words. The words that it adds mean nothing to anybody, and leave the reach of a "not" as it was.
pub fn without_false_alarms(remark: Remark) -> Remark? {
  if not remark.mentions(false_alarms) { return none }
  remark.reworded(clause => {
    clause
      .replacing(farewells, "", after: reporting)
      .replacing(fit_nights, "a night for")
      .replacing(not_caring, "dont ever care", after: you)
      .replacing(shutting_up, "shut in", after: passives)
  })
}

pub fn is_request_to_wait(remark: Remark) -> Bool {
  remark.is_just(requests_to_wait, apart_from: "please")
}

// If the remark is one of the short lines, apart from "please" and these names, returns it without
// the names or any commas.
pub fn as_short_line(remark: Remark, names: Vocabulary) -> Remark? {
  is_named = remark.mentions(names) or remark.mentions(courtesy_titles)
  rest = if is_named { remark.without_names(names.plus(courtesy_titles)) } else { remark }
  if rest.is_just(short_lines, apart_from: "please") { rest.run_together() } else { none }
}

// Returns the remark with "splendid" for each cheer, or none if it has no such words.
pub fn with_plain_cheers(remark: Remark) -> Remark? {
  if not remark.mentions(cheers) { return none }
  remark.reworded(clause => {
    if is_cheering(clause) { clause.replacing(cheers, "splendid") } else { clause }
  })
}

// "Isn't that nice work?" cheers, but "Is yours a good job?" asks about their job.
fn is_cheering(clause: Clause) -> Bool {
  if clause.affirms(cheers) {
    clause.opens_with(cheers) or is_statement(clause)
  } else {
    clause.suggests(cheers)
  }
}

pub fn is_bare_question(remark: Remark) -> Bool {
  (remark.is_question or remark.mentions(question_words)) and remark.is_made_of(empty_words)
}

pub fn is_apology(remark: Remark) -> Bool {
  remark.clauses.any(clause => {
    clause.mentions(apologies) and clause.without(emphases).without(refusals).mentions(apologies)
  })
}

// It's fair to ask whether something is dull, or whether the crab was ugly, but not to say so.
pub fn is_rude(remark: Remark, mocking_words: Vocabulary = mockery) -> Bool {
  if remark.clauses.any(clause => clause.raises(insults) and is_aimed(clause)) { return true }
  if not remark.is_question {
    return remark.affirms(insults) or remark.affirms(mocking_words) or remark.affirms(dismissals)
  }

  // Beside a question, it has to be aimed at the listener, as in "Is that all you have, idiot?"
  has_you = remark.clauses.any(clause => is_aimed(clause))
  remark.clauses.any(clause => {
    (has_you and clause.opens_with(insults))
      or (clause.affirms(dismissals) and is_statement(clause))
      or (clause.affirms(mocking_words) and is_statement(clause) and is_aimed(clause))
  })
}

// Whether it says something rude of anyone or anything, and doesn't just ask.
pub fn scoffs(remark: Remark) -> Bool {
  remark.clauses.any(clause => clause.affirms(abuse) and is_statement(clause))
}

fn is_aimed(clause: Clause) -> Bool { clause.without(polite_frames).mentions(second_person) }

fn is_statement(clause: Clause) -> Bool {
  if not clause.is_question() or clause.opens_with(exclaiming_at_length) { return true }
  is_rhetorical =
    clause.opens_with(taunting) or (clause.opens_with(exclaiming) and not clause.has_question_mark)
  is_rhetorical and clause.without(padding).is_only(abuse)
}

pub fn is_encouraging(remark: Remark) -> Bool {
  remark.is_question or remark.mentions(encouragements)
}
