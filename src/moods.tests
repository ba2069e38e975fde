// Owners in each state of mind, for the tests of other modules.
import ./cast { Dignitary }
import ./owner { Move, Owner }

// Returns an owner who has told this many passages.
pub fn telling(who: Dignitary, passages: Int) -> Owner {
  var owner = Owner(who)
  owner.begin_visit()
  while owner.told < passages {
    move: Move = if owner.told == 0 {
      :subject
    } else if owner.is_doubting {
      :praise
    } else {
      :follow_up
    }

    _ = owner.respond(move, 0)
  }

  owner
}

pub fn doubting(who: Dignitary) -> Owner {
  var owner = telling(who, 3)
  expect owner.respond(:follow_up, 0) == :doubts
  owner
}

pub fn offended(take owner: Owner) -> Owner {
  _ = owner.respond(:insult, 0)
  owner
}

// Returns the owner at each point of their tale, in doubt, and offended.
pub fn every_mood(who: Dignitary) -> List<Owner> {
  List.filled_by(10, told => telling(who, told)) + [doubting(who), offended(telling(who, 1))]
}
