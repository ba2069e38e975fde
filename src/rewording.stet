// Rewords the parts of a remark whose keywords would mislead.
import ./phrases
import ./remark { Clause, Remark }
import ./tone
import ./vocabulary { Vocabulary }

// These only talk about a goodbye, or about the night.
const reporting = Vocabulary("said, saying")
const fit_nights = Vocabulary("a good night for, a goodnight for")

// "You don't care" and "She was shut up" dismiss nobody.
const you = Vocabulary("you")
const not_caring = Vocabulary("dont care")
const passives = Vocabulary("was, were, been")
const shutting_up = Vocabulary("shut up")

const false_alarms = reporting.followed_by(phrases.farewells)
  .plus(fit_nights)
  .plus(you.followed_by(not_caring))
  .plus(passives.followed_by(shutting_up))

// Rewords what only looks like a goodbye or a dismissal, or returns none if the remark has no such
// words. The words that it adds mean nothing to anybody, and leave the reach of a "not" as it was.
pub fn without_false_alarms(remark: Remark) -> Remark? {
  if not remark.mentions(false_alarms) { return none }
  remark.reworded(clause => {
    clause
      .replacing(phrases.farewells, "", after: reporting)
      .replacing(fit_nights, "a night for")
      .replacing(not_caring, "dont ever care", after: you)
      .replacing(shutting_up, "shut in", after: passives)
  })
}

const approvals = Vocabulary(`
  good, great, nice, fine, excellent, splendid, wonderful, marvelous, marvellous, magnificent,
  brilliant, lovely, beautiful, amazing, impressive
  `)

// These are compliments, and no talk of anyone's job.
const cheers = approvals.followed_by(Vocabulary("job, work")).plus(Vocabulary("well done"))

// Returns the remark with "splendid" for each cheer, or none if it has no such words.
pub fn with_plain_cheers(remark: Remark) -> Remark? {
  if not remark.mentions(cheers) { return none }
  remark.reworded(clause => {
    if is_cheering(clause) { clause.replacing(cheers, "splendid") } else { clause }
  })
}

// "Isn't that nice work?" cheers, but "Is yours a good job?" asks about their job.
fn is_cheering(clause: Clause) -> Bool {
  if clause.affirms(cheers) {
    clause.opens_with(cheers) or tone.is_statement(clause)
  } else {
    clause.suggests(cheers)
  }
}
