// The proof in winning.stet rests on these.
import ./testing/moods { every_mood, offended }

test "each line of the winning player is heard as it's meant, in every mood" {
  who = each(Dignitary.all)
  has_company = each(false, true)
  for mood in every_mood(who).filter(owner => owner.told < 9) {
    forgiven = offended(mood).after(:apology, 0)
    for owner in [
      mood,
      offended(mood),
      forgiven,
      mood.after(:praise, 0),
      mood.after(:keepsake(who), 0),
    ] {
      if owner.told >= 9 { continue }  // The ninth passage takes the last minute.
      line = best_line(owner)
      needed: List<Dignitary> = if owner.needs_keepsake() { [who] } else { [] }
      for carried in [needed, Dignitary.all.reversed()] {
        expect (line, is_understood(line, owner, carried, has_company)) == (line, true)
      }
    }
  }
}

test "each line of the winning player to the Chancellor's shadow is heard as it's meant" {
  shadow = Shadow().after([each(:listening, :kindness, :insult)], 0)
  expect is_understood_by_shadow(line_for_candle(shadow), shadow)
}
