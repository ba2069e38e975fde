// Decides what a shadow takes a remark to mean.
import ./caller { Caller }
import ./cast { Dignitary }
import ./phrases
import ./remark { Clause, Remark, Vocabulary }
import ./script { Script }
import ./shadow { Move, Secret, Shadow }

const on_pride = Vocabulary("proud, pride, vain, vanity, flatter, praise, compliment, reassure")

const on_boredom =
  Vocabulary("bore, bored, boring, boredom, dull, tired of, dislike, hate, not like")

const on_sore_spot = Vocabulary(`
  offend, offense, offence, upset, angry, annoy, avoid, sore spot, sore point, touchy, sensitive,
  insult, never say, not say, not to say, shouldnt, mustnt i, what i mustnt, not mention
  `)

// Outside a question this is only a "not", as in "You mustn't feel useless".
const prohibitions = Vocabulary("mustnt")

const on_subject = Vocabulary(`
  like, love, enjoy, interest, interested, subject, hobby, hobbies, talk about, favorite, favourite,
  soft spot, to stay, keep her, keep him, hold her, hold him
  `)

const on_itself = Vocabulary(`
  yourself, about you, who are you, your name, your life, a shadow, do you like, do you want,
  do you mind, do you feel, lonely, late
  `)

const seats = phrases.seats.plus(Vocabulary("sit, be seated"))

const kindnesses = seats.plus(Vocabulary(`
  rest, tea, water, drink, feet, foot, footsore, blister, tired, weary, exhausted, thank, poor,
  how are you, are you all right, are you alright, are you ok, are you well
  `))

// With one of these, even a question about the owner offers its seat to the shadow.
const invitations = Vocabulary("you, have a, take a, take the, take my, sit down, be seated")

const third_person = Vocabulary("he, hes, him, his, she, shes, her")
const second_person = Vocabulary("you, youre, your")
const asking = Vocabulary("what, tell me")
const offering = Vocabulary("would you like, would you not like")

// These turn "boring" into a complaint, unless it comes in one of the inquiries.
const complaints = Vocabulary(`
  you, youre, your, is, are, was, were, its, that, so, very, too, really, old, boring shadow,
  dull shadow
  `)

const inquiries = Vocabulary("what, finds boring, finds dull, that are, boring topic, dull topic")

const asking_leave = Vocabulary("may i, can i, could i, might i, let me, id like to")
const taking = Vocabulary("have it, have that, take it, take that, borrow it, keep it, see it")

// These ask for its keepsake without naming it.
const requests = asking_leave.followed_by(taking).plus(Vocabulary(`
  keepsake, you carrying, youre carrying, you are carrying, you carry, you holding, youre holding,
  you are holding, in your hand, under your arm, what have you got, what do you have,
  what have you there, you pick up, you picked up, give it to me, give me it, give me that,
  hand it over, ask for it, ask me for it, ask you for it
  `))

// These only look like requests.
const idioms = Vocabulary("carry on, carrying on, holding up, got to, got on, have to, have on")

// This is a request only while there's something to point at.
const pointing = Vocabulary("what is that, whats that")

// In "I'd love the candle" and "Is he proud of the candle?", these are no compliment.
const lukewarm = Vocabulary("id love, would love, he love, she love, he proud, she proud")

// Its name only says whom the remark is for, if it's in front or in a short line. Elsewhere, as in
// "boring shadow", it counts.
pub fn interpret(remark: Remark, shadow: Shadow, who: Dignitary) -> List<Move> {
  claim not (result.has(:insult) and result.has(:request))

  caller = Caller { who, form: :shadow }
  if phrases.as_short_line(remark, caller.names()) is some(line) {
    return moves_in(line, shadow, who)
  }

  if caller.is_called_by(remark) and remark.after_name(caller.names()) is some(rest) {
    return moves_in(rest, shadow, who)
  }

  moves_in(remark, shadow, who)
}

// A remark makes one move, unless it asks for the keepsake, offers a seat or says goodbye. Then
// whatever would soften the shadow counts first.
fn moves_in(spoken: Remark, shadow: Shadow, who: Dignitary) -> List<Move> {
  remark = phrases.without_false_alarms(spoken) else spoken
  move = meaning(remark, shadow, who)
  if move == :insult { return [move] }
  has_request = is_request(remark, shadow, who)
  has_offer = shadow.regard != :offended and offers_seat(remark, script.of(who))
  if not has_request and not has_offer and move != :farewell { return [move] }
  var moves = List<Move>()
  if move == :apology {
    moves.push(:apology)
  } else if has_offer or (shadow.regard != :offended and is_kind(remark)) {
    moves.push(:kindness)
  }

  if has_request { moves.push(:request) }
  if has_offer and move != :farewell {
    if question_beside_offer(remark, script.of(who)) is some(question) { moves.push(question) }
  } else if move is :question(_) | :farewell {
    moves.push(move)
  }

  moves
}

// "Is she too proud to sit?" offers nothing.
fn offers_seat(remark: Remark, part: Script) -> Bool {
  remark.clauses.any(clause => {
    clause.mentions(seats)
      and (clause.mentions(invitations) or not (clause.is_question() and names_owner(clause, part)))
  })
}

// The "like" of "Would you like a seat?" and the "tired of" of "You must be tired of walking" ask
// nothing about the owner.
fn question_beside_offer(remark: Remark, part: Script) -> Move? {
  rest = remark
    .without_clauses(clause => is_about_shadow(clause) and not inquires(clause, part))
    .reworded(clause => clause.without(offering))
  if secret_in(rest, part) is some(secret) { return :question(secret) }
  questions = rest.without_clauses(clause => not (clause.is_question() or inquires(clause, part)))
  topic = try topic_in(questions, part)
  if topic == :question_on_itself { none } else { topic }
}

fn is_about_shadow(clause: Clause) -> Bool {
  clause.mentions(kindnesses) or (clause.mentions(second_person) and not clause.is_question())
}

fn inquires(clause: Clause, part: Script) -> Bool {
  clause.mentions(asking) or names_owner(clause, part)
}

fn names_owner(clause: Clause, part: Script) -> Bool {
  clause.mentions(third_person) or clause.mentions(part.manner.names)
}

fn is_request(remark: Remark, shadow: Shadow, who: Dignitary) -> Bool {
  remark.mentions(script.of(who).keepsake.words)
    or (shadow.has_keepsake and remark.is_only(pointing))
    or remark.clauses.any(
      clause => clause.mentions(requests) and clause.without(idioms).mentions(requests)
    )
}

fn is_kind(remark: Remark) -> Bool {
  remark.mentions(kindnesses)
    or phrases.is_apology(remark)
    or remark.clauses.any(clause => clause.without(lukewarm).suggests(phrases.compliments))
}

// A remark can touch several things at once, and the first that's found here wins.
fn meaning(remark: Remark, shadow: Shadow, who: Dignitary) -> Move {
  part = script.of(who)
  if remark.is_silence() { return :listening }
  if shadow.regard == :offended and phrases.is_apology(remark) { return :apology }
  if is_hurtful(remark) { return :insult }
  if phrases.is_farewell(remark) { return :farewell }
  if secret_in(remark, part) is some(secret) { return :question(secret) }
  if remark.mentions(kindnesses) { return :kindness }
  if topic_in(remark, part) is some(topic) { return topic }
  if remark.suggests(phrases.compliments) or phrases.is_apology(remark) { return :kindness }
  if phrases.is_encouraging(remark) or remark.mentions(phrases.greetings) { return :listening }
  if remark.is_only(Vocabulary("shadow")) { return :listening }
  :unclear
}

fn secret_in(remark: Remark, part: Script) -> Secret? {
  if remark.mentions(on_pride) or remark.mentions(part.pride.praise_words) { return :pride }
  if remark.mentions(on_boredom) { return :boredom }
  if remark.mentions(on_sore_spot)
      or remark.mentions(part.temper.sore_words)
      or remark.clauses.any(clause => asks_what_is_forbidden(clause)) {
    return :sore_spot
  }

  none
}

fn topic_in(remark: Remark, part: Script) -> Move? {
  if remark.mentions(part.tale.subject_words) { return :question_on_subject }
  if remark.mentions(part.manner.work_words) { return :question(:boredom) }
  if remark.mentions(on_itself) { return :question_on_itself }
  if remark.mentions(on_subject) { return :question_on_subject }
  none
}

fn asks_what_is_forbidden(clause: Clause) -> Bool {
  clause.is_question() and clause.mentions(prohibitions) and not clause.is_only(prohibitions)
}

// A shadow invites you to ask what its owner finds boring, so that word alone doesn't hurt it.
fn is_hurtful(remark: Remark) -> Bool {
  is_complaint = remark.clauses.any(clause => complains_of_dullness(clause))
  phrases.is_rude(remark, if is_complaint { phrases.mockery } else { phrases.ridicule })
}

fn complains_of_dullness(clause: Clause) -> Bool {
  clause.affirms(phrases.dullness)
    and clause.mentions(complaints)
    and not clause.mentions(inquiries)
}
