// Decides what a shadow takes a remark to mean.
import ./caller { Caller }
import ./cast { Dignitary }
import ./intent
import ./phrases
import ./remark { Clause, Remark }
import ./rewording
import ./script { Script }
import ./shadow { Move, Secret, Shadow }
import ./tone
import ./vocabulary { Vocabulary }

pub fn interpret(spoken: Remark, shadow: Shadow, who: Dignitary) -> List<Move> {
  claim not (result.has(:insult) and result.has(:request))

  unnamed = without_its_name(spoken, who) else spoken
  moves_in(rewording.without_false_alarms(unnamed) else unnamed, shadow, script.of(who))
}

// Its name only says whom the remark is for, if it's in front or in a short line. Elsewhere, as in
// "boring shadow", it counts, and this returns none.
fn without_its_name(remark: Remark, who: Dignitary) -> Remark? {
  caller = Caller { who, form: :shadow }
  names = caller.names()
  if intent.as_short_line(remark, names) is some(line) { return line }
  if caller.is_called_by(remark) { remark.after_name(names) } else { none }
}

// Returns all that a line does, in the order that it does it.
fn moves_in(remark: Remark, shadow: Shadow, part: Script) -> List<Move> {
  // An apology that's owed works whatever comes with it. Short of that, an insult undoes the rest.
  is_offended = shadow.regard == :offended
  if is_offended and intent.is_apology(remark) {
    return if is_request(remark, shadow, part) { [:apology, :request] } else { [:apology] }
  }

  if is_hurtful(remark) { return [:insult] }

  // Only a line that has one of these three can do several things.
  has_offer = not is_offended and offers_seat(remark, part)
  has_request = is_request(remark, shadow, part)
  has_goodbye = intent.is_farewell(remark)
  if not (has_offer or has_request or has_goodbye) { return [single_move(remark, part)] }

  var moves = List<Move>()
  if not is_offended and is_kind(remark) { moves.push(:kindness) }
  if has_request { moves.push(:request) }
  if has_goodbye {
    moves.push(:farewell)
  } else if has_offer {
    if question_beside_offer(remark, part) is some(question) { moves.push(question) }
  } else if question_in(remark, part) is some(:question(secret)) {
    moves.push(:question(secret))
  }

  moves
}

const bare_name = Vocabulary("shadow")

fn single_move(remark: Remark, part: Script) -> Move {
  if question_in(remark, part) is some(question) { return question }
  if is_kind(remark) { return :kindness }
  is_listening = remark.is_silence()
    or intent.is_encouraging(remark)
    or remark.mentions(phrases.greetings)
    or remark.is_only(bare_name)
  if is_listening { :listening } else { :unclear }
}

// These turn "boring" into a complaint, unless it comes in one of the inquiries.
const complaints = Vocabulary(`
  you, youre, your, is, are, was, were, its, that, so, very, too, really, old, boring shadow,
  dull shadow
  `)

const inquiries = Vocabulary("what, finds boring, finds dull, that are, boring topic, dull topic")

// A shadow invites you to ask what its owner finds boring, so that word alone doesn't hurt it.
fn is_hurtful(remark: Remark) -> Bool {
  is_complaint = remark.clauses.any(clause => complains_of_dullness(clause))
  tone.is_rude(remark, if is_complaint { tone.mockery } else { tone.ridicule })
}

fn complains_of_dullness(clause: Clause) -> Bool {
  clause.affirms(tone.dullness) and clause.mentions(complaints) and not clause.mentions(inquiries)
}

const talk_of_sitting = phrases.seats.plus(Vocabulary("sit, be seated"))

const comforts = talk_of_sitting.plus(Vocabulary(`
  rest, tea, water, drink, feet, foot, footsore, blister, tired, weary, exhausted, thank, poor,
  how are you, are you all right, are you alright, are you ok, are you well
  `))

// In "I'd love the candle" and "Is he proud of the candle?", these are no compliment.
const lukewarm = Vocabulary("id love, would love, he love, she love, he proud, she proud")

// This alone decides what's a kindness. Every offer of a seat is one, by its word of comfort.
fn is_kind(remark: Remark) -> Bool {
  remark.mentions(comforts)
    or intent.is_apology(remark)
    or remark.clauses.any(clause => clause.without(lukewarm).suggests(phrases.compliments))
}

// With one of these, even a question about the owner offers its seat to the shadow.
const invitations = Vocabulary("you, have a, take a, take the, take my, sit down, be seated")

// "Is she too proud to sit?" offers nothing.
fn offers_seat(remark: Remark, part: Script) -> Bool {
  remark.clauses.any(clause => {
    clause.mentions(talk_of_sitting)
      and (clause.mentions(invitations) or not (clause.is_question() and names_owner(clause, part)))
  })
}

const words_for_owner = Vocabulary("he, hes, him, his, she, shes, her")

fn names_owner(clause: Clause, part: Script) -> Bool {
  clause.mentions(words_for_owner) or clause.mentions(part.manner.names)
}

const asking_leave = Vocabulary("may i, can i, could i, might i, let me, id like to")
const taking = Vocabulary("have it, have that, take it, take that, borrow it, keep it, see it")

// These ask for its keepsake without naming it.
const requests = asking_leave.followed_by(taking).plus(Vocabulary(`
  keepsake, you carrying, youre carrying, you are carrying, you carry, you holding, youre holding,
  you are holding, in your hand, under your arm, what have you got, what do you have,
  what have you there, you pick up, you picked up, give it to me, give me it, give me that,
  hand it over, ask for it, ask me for it, ask you for it
  `))

// These only look like requests.
const idioms = Vocabulary("carry on, carrying on, holding up, got to, got on, have to, have on")

// This is a request only while there's something to point at.
const pointing = Vocabulary("what is that, whats that")

fn is_request(remark: Remark, shadow: Shadow, part: Script) -> Bool {
  remark.mentions(part.keepsake.words)
    or (shadow.has_keepsake and remark.is_only(pointing))
    or remark.clauses.any(
      clause => clause.mentions(requests) and clause.without(idioms).mentions(requests)
    )
}

// Beside a word of comfort, a line can only ask for a secret. "Do you like tea?" asks nothing.
fn question_in(remark: Remark, part: Script) -> Move? {
  if secret_in(remark, part) is some(secret) { return :question(secret) }
  if remark.mentions(comforts) { none } else { topic_in(remark, part) }
}

const words_for_shadow = Vocabulary("you, youre, your")
const asking = Vocabulary("what, tell me")
const offering = Vocabulary("would you like, would you not like")

// The "like" of "Would you like a seat?" and the "tired of" of "You must be tired of walking" ask
// nothing about the owner.
fn question_beside_offer(remark: Remark, part: Script) -> Move? {
  rest = remark
    .without_clauses(clause => is_about_shadow(clause) and not inquires(clause, part))
    .reworded(clause => clause.without(offering))
  if secret_in(rest, part) is some(secret) { return :question(secret) }
  questions = rest.without_clauses(clause => not (clause.is_question() or inquires(clause, part)))
  topic = try topic_in(questions, part)
  if topic == :question_on_itself { none } else { topic }
}

fn is_about_shadow(clause: Clause) -> Bool {
  clause.mentions(comforts) or (clause.mentions(words_for_shadow) and not clause.is_question())
}

fn inquires(clause: Clause, part: Script) -> Bool {
  clause.mentions(asking) or names_owner(clause, part)
}

const on_pride = Vocabulary("proud, pride, vain, vanity, flatter, praise, compliment, reassure")

const on_boredom =
  Vocabulary("bore, bored, boring, boredom, dull, tired of, dislike, hate, not like")

const on_sore_spot = Vocabulary(`
  offend, offense, offence, upset, angry, annoy, avoid, sore spot, sore point, touchy, sensitive,
  insult, never say, not say, not to say, shouldnt, mustnt i, what i mustnt, not mention
  `)

fn secret_in(remark: Remark, part: Script) -> Secret? {
  if remark.mentions(on_pride) or remark.mentions(part.pride.praise_words) { return :pride }
  if remark.mentions(on_boredom) { return :boredom }
  if remark.mentions(on_sore_spot)
      or remark.mentions(part.temper.sore_words)
      or remark.clauses.any(clause => asks_what_is_forbidden(clause)) {
    return :sore_spot
  }

  none
}

// Outside a question this is only a "not", as in "You mustn't feel useless".
const prohibitions = Vocabulary("mustnt")

fn asks_what_is_forbidden(clause: Clause) -> Bool {
  clause.is_question() and clause.mentions(prohibitions) and not clause.is_only(prohibitions)
}

const on_subject = Vocabulary(`
  like, love, enjoy, interest, interested, subject, hobby, hobbies, talk about, favorite, favourite,
  soft spot, to stay, keep her, keep him, hold her, hold him
  `)

const on_itself = Vocabulary(`
  yourself, about you, who are you, your name, your life, a shadow, do you like, do you want,
  do you mind, do you feel, lonely, late
  `)

fn topic_in(remark: Remark, part: Script) -> Move? {
  if remark.mentions(part.tale.subject_words) { return :question_on_subject }
  if remark.mentions(part.manner.work_words) { return :question(:boredom) }
  if remark.mentions(on_itself) { return :question_on_itself }
  if remark.mentions(on_subject) { return :question_on_subject }
  none
}
