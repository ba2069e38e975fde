// Decides what a dignitary takes a remark to mean.
import ./cast { Dignitary, Topic }
import ./intent
import ./owner { Move, Owner }
import ./phrases
import ./remark { Remark }
import ./rewording
import ./script { Manner, Passage, Script }
import ./tone

// Hears the words first, and then sees whether a keepsake that they name changes their meaning.
// `carried` says whose keepsakes you hold, and `has_company` whether anyone else is at the door.
pub fn interpret(
  remark: Remark,
  owner: Owner,
  carried: [Dignitary] = [],
  has_company: Bool = false,
) -> Move {
  // You can only ask for a moment while someone else is there, and they aren't offended or in
  // doubt.
  claim if result == :request_to_wait {
    has_company and owner.regard != :offended and not owner.is_doubting
  }

  // You can only hold out a keepsake that you have, by naming it.
  claim if result is :keepsake(whose) { carried.has(whose) and names_keepsake(remark, whose) }

  // Their own goes back whenever they'd take it, unless the line offends or is mixed. Otherwise a
  // keepsake changes only a line that would have puzzled them.
  spec usual = move_apart_from_keepsakes(remark, owner, has_company)
  spec is_offered = carried.has(owner.who) and names_keepsake(remark, owner.who)
  claim if is_offered
      and owner.would_take_keepsake()
      and usual is not :insult | :sore_spot | :mixed {
    result == :keepsake(owner.who)
  } else {
    result == usual or (usual == :unclear and result is :keepsake(_))
  }

  move = move_apart_from_keepsakes(remark, owner, has_company)
  if move is :insult | :sore_spot | :mixed { return move }
  is_theirs = carried.has(owner.who) and names_keepsake(remark, owner.who)
  if is_theirs and owner.would_take_keepsake() { return :keepsake(owner.who) }

  // Too soon, or for someone else, a keepsake only rescues a remark that would have puzzled them.
  if move != :unclear { return move }
  if is_theirs { return :keepsake(owner.who) }
  :keepsake(carried.first_where(whose => names_keepsake(remark, whose)) else return :unclear)
}

fn names_keepsake(remark: Remark, whose: Dignitary) -> Bool {
  remark.mentions(script.of(whose).keepsake.words)
}

// These are the steps of hearing a line, in order.
fn move_apart_from_keepsakes(spoken: Remark, owner: Owner, has_company: Bool) -> Move {
  claim result is not :keepsake(_)

  remark = without_their_name(spoken, owner.who) else spoken
  if remark.is_silence() {
    return if spoken.is_silence() { :silence } else { :greeting }
  }

  if has_company and owner.is_listening() and intent.is_request_to_wait(remark) {
    return :request_to_wait
  }

  calm = rewording.without_false_alarms(remark) else remark
  plain = rewording.with_plain_cheers(calm) else calm
  move = move_by_keywords(plain, owner)
  if is_mixed(plain, move, owner) { return :mixed }

  // A tease only rescues a remark that would have puzzled them.
  if move == :unclear and takes_up_tease(calm, owner) { :subject } else { move }
}

// Their own name only says whom the remark is for. Returns none if that leaves it as it is.
fn without_their_name(remark: Remark, who: Dignitary) -> Remark? {
  names = script.of(who).manner.names.plus(phrases.courtesy_titles)
  if intent.as_short_line(remark, names) is some(line) { return line }
  if remark.mentions(names) { remark.without_names(names) } else { none }
}

// A remark can touch several things at once, and the first that's found here wins.
fn move_by_keywords(remark: Remark, owner: Owner) -> Move {
  part = script.of(owner.who)
  if owner.regard == :offended and intent.is_apology(remark) { return :apology }
  if tone.is_rude(remark) { return :insult }
  if remark.raises(part.temper.sore_words) { return :sore_spot }
  if intent.is_farewell(remark) { return :farewell }
  if owner.is_doubting { return answer_to_doubt(remark, owner) }
  if interest(remark, part, part.tale.passages[..owner.told]) is some(move) { return move }
  topic = small_talk(remark, part.manner)
  if owner.told > 0 and is_about_tale(remark, topic) { return :urging }
  if topic is some(found) { return :small_talk(found) }
  if remark.mentions(phrases.delays) { return :mention_of_shadow }
  if remark.mentions(phrases.personal_questions) { return :personal_question }
  if remark.mentions(phrases.greetings) { return :greeting }
  if remark.suggests(phrases.compliments) { return :compliment }
  if intent.is_apology(remark) { return :apology }
  :unclear
}

// They have just asked whether you think them ridiculous, so a bare "yes" is an insult.
fn answer_to_doubt(remark: Remark, owner: Owner) -> Move {
  praise_words = script.of(owner.who).pride.praise_words
  if remark.suggests(praise_words) { return :praise }
  if remark.is_only(phrases.agreements) { return :insult }
  if remark.mentions(phrases.denials) or remark.suggests(phrases.compliments) { return :compliment }

  // Mockery that's stated has already been taken as an insult, so this denies or questions it.
  if remark.mentions(tone.mockery) { return :compliment }
  if remark.has_negation() and not remark.mentions(praise_words) { :compliment } else { :unclear }
}

// A word from the tale is never small talk, so it's safe to ask about the King if they brought him
// up. Praise comes before anything that would only be a "go on".
fn interest(remark: Remark, part: Script, told: [Passage]) -> Move? {
  tale = part.tale
  if told.last() is some(latest) and remark.echoes(latest.text, tale.subject_itself) {
    return :follow_up
  }

  is_on_subject = remark.mentions(tale.subject_words)
  if is_on_subject and told.is_empty() { return :subject }
  if remark.suggests(part.pride.praise_words) { return :praise }
  if is_on_subject { return :subject }
  if told.any(passage => remark.echoes(passage.text, tale.subject_itself)) { return :urging }
  none
}

fn small_talk(remark: Remark, manner: Manner) -> Topic? {
  if remark.mentions(phrases.weather) { return :weather }
  if remark.mentions(phrases.court) { return :court }
  if remark.mentions(manner.work_words) { return :work }
  none
}

// "Was the water cold?" is about the tale, and not a change of subject to the weather.
fn is_about_tale(remark: Remark, topic: Topic?) -> Bool {
  remark.mentions(phrases.references_back) or (topic is none and intent.is_encouraging(remark))
}

// They don't guess at a remark that has signs of both kindness and unkindness. `move` is what its
// keywords alone would make it, and one that would please or insult them is such a sign.
fn is_mixed(remark: Remark, move: Move, owner: Owner) -> Bool {
  // An apology that's owed works, whatever comes with it.
  if move == :apology and owner.regard == :offended { return false }

  // A question shows interest, so "A mutiny? How absurd!" could be meant either way.
  if move is not :insult | :sore_spot and tone.scoffs(remark) { return true }
  praise_words = script.of(owner.who).pride.praise_words
  if move != :insult and not tone.shows_unkindness(remark, praise_words) { return false }
  move == :compliment
    or (move != :insult and remark.suggests(praise_words))
    or tone.shows_kindness(remark, praise_words, owner.is_doubting)
}

fn takes_up_tease(remark: Remark, owner: Owner) -> Bool {
  tease = owner.tease else return false
  part = script.of(owner.who)
  prose = match tease {
    :about_self => part.manner.on_self
    :about_shadow => part.manner.on_shadows
    :about_weather => part.manner.on_weather
  }

  remark.echoes(prose, part.tale.subject_itself)
    or intent.is_bare_question(remark)
    or (owner.who == :astronomer and answers_about_mornings(remark))
}

// She has just asked whether you know what people do in the mornings.
fn answers_about_mornings(remark: Remark) -> Bool {
  remark.is_only(phrases.yes_or_no) or remark.mentions(phrases.eating)
}

// However the keywords fall, a tease changes no remark that they'd have followed without it. If it
// changes any other, that's heard as their subject.
pub proof fn tease_only_rescues(
  remark: Remark,
  teasing: Owner,
  usual: Owner,
  carried: [Dignitary],
  has_company: Bool,
) {
  require usual.tease is none and usual.who == teasing.who and usual.told == teasing.told
  require usual.regard == teasing.regard and usual.is_doubting == teasing.is_doubting
  require usual.has_keepsake == teasing.has_keepsake

  claim interpret(remark, teasing, carried, has_company)
      == interpret(remark, usual, carried, has_company)
    or (interpret(remark, usual, [], has_company) == :unclear
      and interpret(remark, teasing, carried, has_company) == :subject)

  // Nor does it stand in the way of a gift.
  claim if usual.would_take_keepsake()
      and interpret(remark, usual, carried, has_company) == :keepsake(usual.who) {
    interpret(remark, teasing, carried, has_company) == :keepsake(usual.who)
  }
}
