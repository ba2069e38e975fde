// The proof in winning.stet rests on these.
import ./testing/moods { every_history, every_shadow_mood }

test "each line of the winning player is heard as it's meant, in every mood" {
  who = each(Dignitary.all)
  has_company = each(false, true)
  for owner in every_history(who) {
    line = best_line(owner)
    needed: List<Dignitary> = if owner.needs_keepsake() { [who] } else { [] }
    for carried in [needed, Dignitary.all.reversed()] {
      expect (line, is_understood(line, owner, carried, has_company)) == (line, true)
    }
  }
}

test "each line of the winning player to the Chancellor's shadow is heard as it's meant" {
  shadow = each(every_shadow_mood())
  expect is_understood_by_shadow(line_for_candle(shadow), shadow)
}
