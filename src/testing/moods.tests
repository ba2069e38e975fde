// Owners and shadows in each state of mind, for the tests of other modules.
import ../cast { Dignitary }
import ../guest { Guest }
import ../owner { Move, Owner }
import ../remark { Remark }
import ../shadow { Shadow }

// Returns an owner who has told this many passages.
pub fn telling(who: Dignitary, passages: Int) -> Owner {
  var owner = Owner(who)
  owner.begin_visit()
  while owner.told < passages {
    move: Move = if owner.told == 0 {
      :subject
    } else if owner.is_doubting {
      :praise
    } else {
      :follow_up
    }

    _ = owner.respond(move, 0)
  }

  owner
}

pub fn doubting(who: Dignitary) -> Owner {
  var owner = telling(who, 3)
  expect owner.respond(:follow_up, 0) == :doubts
  owner
}

pub fn offended(take owner: Owner) -> Owner {
  _ = owner.respond(:insult, 0)
  owner
}

// Returns the owner at each point of their tale, in doubt, and offended.
pub fn every_mood(who: Dignitary) -> List<Owner> {
  List.filled_by(10, told => telling(who, told)) + [doubting(who), offended(telling(who, 1))]
}

// Returns a shadow that has just arrived, and then heard these.
pub fn arrived_shadow(moves: [shadow.Move] = []) -> Shadow {
  var shadow = Shadow()
  shadow.begin_visit()
  shadow.after(moves, 0)
}

// Returns a pair on their first evening. The owner is due at minute 0, and the shadow at minute 10.
pub fn new_pair(who: Dignitary) -> Guest {
  var guest = Guest(who)
  guest.expect_at(0)
  guest
}

// Returns the pair once their shadow has heard these lines, all in its first minute.
pub fn with_shadow_told(take guest: Guest, lines: [Str]) -> Guest {
  for line in lines { _ = guest.tell_shadow(Remark(line), 10) }
  guest
}
