// Decides what a dignitary takes a remark to mean.
import ./owner { Move, Owner }
import ./phrases
import ./remark { Remark }
import ./script

// A remark can touch several things at once, and the first that's found here wins.
pub fn interpret(remark: Remark, owner: Owner) -> Move {
  part = script.of(owner.who)
  if remark.is_silence() { return :silence }
  if remark.affirms(phrases.farewells) and not remark.is_question { return :farewell }
  if remark.mentions(phrases.weather) { return :small_talk(:weather) }
  if remark.mentions(phrases.court) { return :small_talk(:court) }
  if remark.mentions(part.manner.work_words) { return :small_talk(:work) }
  if remark.mentions(phrases.delays) { return :mention_of_shadow }
  if remark.mentions(phrases.greetings) { return :greeting }
  :unclear
}
