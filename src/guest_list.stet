// Who is due at the door on an evening, and when.
import ./cast { Dignitary }
import ./guest { Guest }

// This is a minute less than a shadow's delay, so each shadow finds you busy with the next guest.
const minutes_between_guests = 9

pub spec fn is_listed(guests: [Guest], who: Dignitary) -> Bool {
  any guest in guests { guest.who() == who }
}

pub spec fn are_all_different(guests: [Guest]) -> Bool {
  every i in 0..guests.size {
    every j in 0..i { guests[i].who() != guests[j].who() }
  }
}

pub spec fn are_nine_minutes_apart(guests: [Guest]) -> Bool {
  every place, guest in guests { guest.arrives == place * 9 }
}

// Returns the evening's guests in the order that they arrive, given those who are coming back.
pub fn draw_up(take returning: List<Guest>, evening: Size) -> List<Guest> {
  proved require are_all_different(returning)
  proved require every guest in returning { guest.who().first_evening < evening }

  claim are_all_different(result) and are_nine_minutes_apart(result)
  claim every guest in result { guest.is_in_step(0) }
  claim every who: Dignitary {
    is_listed(result, who) == (is_listed(old returning, who) or who.first_evening == evening)
  }

  claim every before in old returning {
    any guest in result { guest.remembers(before) }
  }

  claim every guest in result {
    is_listed(old returning, guest.who()) or guest.shadow.has_keepsake
  }

  var guests = in_order(returning, evening)
  for place, edit guest in guests { guest.expect_at(place * minutes_between_guests) }

  guests
}

// The order rotates, so that no evening begins like the last. The Chancellor always comes last.
fn in_order(take guests: List<Guest>, evening: Size) -> List<Guest> {
  proved require are_all_different(guests)
  proved require every guest in guests { guest.who().first_evening < evening }

  claim are_all_different(result)
  claim every who: Dignitary {
    is_listed(result, who) == (is_listed(old guests, who) or who.first_evening == evening)
  }

  claim every guest in old guests { result.has(guest) }
  claim every guest in result {
    is_listed(old guests, guest.who()) or guest.shadow.has_keepsake
  }

  if not guests.is_empty() {
    first = guests.remove(0)
    guests.push(first)
  }

  for at, who in Dignitary.all {
    invariant every other: Dignitary {
      is_listed(guests, other)
        == (is_listed(old guests, other) or (other.first_evening == evening and Int(other) < at))
    }

    if who.first_evening == evening { guests.push(Guest(who)) }
  }

  guests.sort_by(guest => guest.who() == :chancellor)
  guests
}
