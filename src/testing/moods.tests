// Owners and shadows in each state of mind, for the tests of other modules.
import ../cast { Dignitary }
import ../guest { Guest }
import ../owner { Move, Owner }
import ../remark { Remark }
import ../shadow { Shadow }

// Returns an owner who has told this many passages.
pub fn telling(who: Dignitary, passages: Int) -> Owner {
  var owner = Owner(who)
  owner.begin_visit()
  while owner.told < passages {
    move: Move = if owner.told == 0 {
      :subject
    } else if owner.is_doubting {
      :praise
    } else {
      :follow_up
    }

    _ = owner.respond(move, 0)
  }

  owner
}

pub fn doubting(who: Dignitary) -> Owner {
  var owner = telling(who, 3)
  expect owner.respond(:follow_up, 0) == :doubts
  owner
}

pub fn offended(take owner: Owner) -> Owner {
  _ = owner.respond(:insult, 0)
  owner
}

// Returns the owner at each point of their tale, in doubt, offended, and just after each remark
// that draws a tease from anybody. A mood that one test needs belongs here, for them all to try.
pub fn every_mood(who: Dignitary) -> List<Owner> {
  var moods = List.filled_by(10, told => telling(who, told)) + [doubting(who)]
  for mood in [telling(who, 0), telling(who, 1), doubting(who)] { moods.push(offended(mood)) }
  for move in [Move.personal_question, Move.mention_of_shadow, Move.small_talk(:weather)] {
    moods.push_unique(telling(who, 0).after(move, 0))
  }

  moods
}

// Returns each mood in which a remark can reach them, as it is and after each thing that they'd
// remember. The ninth passage takes the last minute, so there's no remark after it.
pub fn every_history(who: Dignitary) -> List<Owner> {
  var histories = List<Owner>()
  for mood in every_mood(who).filter(mood => mood.told < 9) {
    forgiven = offended(mood).after(:apology, 0)
    praised = mood.after(:praise, 0)
    for owner in [mood, offended(mood), forgiven, praised, mood.after(:keepsake(who), 0)] {
      if owner.told < 9 { histories.push_unique(owner) }
    }
  }

  histories
}

// Returns a shadow that has just arrived, and then heard these.
pub fn arrived_shadow(moves: [shadow.Move] = []) -> Shadow {
  var shadow = Shadow()
  shadow.begin_visit()
  shadow.after(moves, 0)
}

// Returns a shadow as it arrives, with a secret told, fond, hurt, and without its keepsake.
pub fn every_shadow_mood() -> List<Shadow> {
  [
    arrived_shadow(),
    arrived_shadow([:listening]),
    arrived_shadow([:kindness]),
    arrived_shadow([:insult]),
    arrived_shadow([:kindness, :request]),
  ]
}

// Returns a pair on their first evening. The owner is due at minute 0, and the shadow at minute 10.
pub fn new_pair(who: Dignitary) -> Guest {
  var guest = Guest(who)
  guest.expect_at(0)
  guest
}

// Returns the pair once their shadow has heard these lines, all in its first minute.
pub fn with_shadow_told(take guest: Guest, lines: [Str]) -> Guest {
  for line in lines { _ = guest.tell_shadow(Remark(line), 10) }
  guest
}
