// Rewords the parts of a remark whose keywords would mislead.
import ./phrases
import ./remark { Clause, Remark }
import ./tone
import ./vocabulary { Vocabulary }
import ./words { struck_out }

// These only talk about a goodbye, or about the night.
const reported_goodbyes = Vocabulary("said, saying").followed_by(phrases.farewells)
const fit_nights = Vocabulary("a good night for, a goodnight for")

// "You don't care" and "She was shut up" dismiss nobody.
const being_shut_up = Vocabulary("was shut up, were shut up, been shut up")
const harmless_dismissals = being_shut_up.plus(Vocabulary("you dont care"))

const false_alarms = reported_goodbyes.plus(fit_nights).plus(harmless_dismissals)

// Returns the remark without the words that only look like a goodbye or a dismissal, or none if it
// has no such words. A goodbye is dropped, but a dismissal still uses up the reach of a "not".
pub fn without_false_alarms(remark: Remark) -> Remark? {
  if not remark.mentions(false_alarms) { return none }
  remark.reworded(clause => {
    with_run_ons_finished(clause)
      .replacing(reported_goodbyes, phrase => phrase[..1])
      .replacing(fit_nights, _ => ["a", "night", "for"])
      .replacing(harmless_dismissals, phrase => phrase[..phrase.size - 1] + [struck_out])
  })
}

// The "up" of these is heard as the "in" of "in any way" and so on. It's an accident that players
// can see, so NOTES.md asks whether it may go.
const run_ons =
  being_shut_up.followed_by(Vocabulary("the least, the slightest, any way, your hand"))

fn with_run_ons_finished(clause: Clause) -> Clause {
  clause.replacing(run_ons, phrase => phrase.map(word => if word == "up" { "in" } else { word }))
}

const approvals = Vocabulary(`
  good, great, nice, fine, excellent, splendid, wonderful, marvelous, marvellous, magnificent,
  brilliant, lovely, beautiful, amazing, impressive
  `)

// These are compliments, and no talk of anyone's job.
const cheers = approvals.followed_by(Vocabulary("job, work")).plus(Vocabulary("well done"))

// Returns the remark with "splendid" for each cheer, or none if it has no such words.
pub fn with_plain_cheers(remark: Remark) -> Remark? {
  if not remark.mentions(cheers) { return none }
  remark.reworded(clause => {
    if is_cheering(clause) { clause.replacing(cheers, _ => ["splendid"]) } else { clause }
  })
}

// "Isn't that nice work?" cheers, but "Is yours a good job?" asks about their job.
fn is_cheering(clause: Clause) -> Bool {
  if clause.affirms(cheers) {
    clause.opens_with(cheers) or tone.is_statement(clause)
  } else {
    clause.suggests(cheers)
  }
}
