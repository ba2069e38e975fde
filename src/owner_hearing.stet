// Decides what a dignitary takes a remark to mean.
import ./owner { Move, Owner }
import ./phrases
import ./remark { Remark, Vocabulary }
import ./script { Passage, Tale }

// A remark can touch several things at once, and the first that's found here wins.
pub fn interpret(remark: Remark, owner: Owner) -> Move {
  part = script.of(owner.who)
  if remark.is_silence() { return :silence }
  if owner.regard == :offended and phrases.is_apology(remark) { return :apology }
  if phrases.is_rude(remark) { return :insult }
  if remark.affirms(part.temper.sore_words) { return :sore_spot }
  if phrases.is_farewell(remark) { return :farewell }
  if owner.is_doubting { return answer_to_doubt(remark, owner) }
  if interest(remark, part.tale, part.tale.passages[..owner.told]) is some(move) { return move }
  if remark.affirms(part.pride.praise_words) { return :praise }
  if remark.mentions(phrases.weather) { return :small_talk(:weather) }
  if remark.mentions(phrases.court) { return :small_talk(:court) }
  if remark.mentions(part.manner.work_words) { return :small_talk(:work) }
  if remark.affirms(phrases.compliments) { return :compliment }
  if owner.told > 0 and phrases.is_encouraging(remark) { return :urging }
  if remark.mentions(phrases.delays) { return :mention_of_shadow }
  if remark.mentions(phrases.greetings) { return :greeting }
  if phrases.is_apology(remark) { return :apology }
  if remark.is_only(Vocabulary("{owner.who.name}, {owner.who.title}")) { return :greeting }
  :unclear
}

// They have just asked whether you think them ridiculous, so a bare "yes" is an insult.
fn answer_to_doubt(remark: Remark, owner: Owner) -> Move {
  if remark.affirms(script.of(owner.who).pride.praise_words) { return :praise }
  if remark.is_only(phrases.agreements) { return :insult }

  // Mockery that was meant has already been taken as an insult, so this is a denial of it.
  is_kind = remark.mentions(phrases.mockery)
    or remark.mentions(phrases.denials)
    or remark.affirms(phrases.compliments)
  if is_kind { :compliment } else { :unclear }
}

// A word from the tale is never small talk, so it's safe to ask about the King if they brought him
// up.
fn interest(remark: Remark, tale: Tale, told: [Passage]) -> Move? {
  if told.last() is some(latest) and remark.echoes(latest.text, tale.subject_words) {
    return :follow_up
  }

  if remark.mentions(tale.subject_words) { return :subject }
  if told.any(passage => remark.echoes(passage.text, tale.subject_words)) { return :urging }
  none
}
