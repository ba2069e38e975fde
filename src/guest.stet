// One dignitary and their shadow.
import ./caller { Caller }
import ./cast { Dignitary, Holder }
import ./owner { Owner }
import ./owner_hearing
import ./owner_speech
import ./pocket_book { Entry }
import ./remark { Remark }
import ./shadow { Shadow }
import ./shadow_hearing
import ./shadow_speech
import ./visit { Event, Visit, shadow_delay }

pub data Guest {
  owner: Owner,
  shadow: Shadow,
  notes: Entry,
  arrives: Size = 0,  // the minute of this evening at which the owner is due
} where not (owner.has_keepsake and shadow.has_keepsake)  // If neither has it, you do.

pub fn Guest.new(who: Dignitary) -> Guest {
  claim result.who() == who and result.shadow.has_keepsake

  Guest { owner: Owner(who), shadow: Shadow(), notes: Entry() }
}

pub fn Guest.who(self) -> Dignitary { @owner.who }

// Whether this is the same pair, with the same opinion of you and of what's dull, and with the
// keepsake where it was.
pub spec fn Guest.remembers(self, before: Guest) -> Bool {
  @who() == before.who()
    and @owner.regard == before.owner.regard
    and @owner.bored_with == before.owner.bored_with
    and @shadow.regard == before.shadow.regard
    and @owner.has_keepsake == before.owner.has_keepsake
    and @shadow.has_keepsake == before.shadow.has_keepsake
}

pub spec fn Guest.is_pair(self, owner: Owner, shadow: Shadow) -> Bool {
  @owner == owner and @shadow == shadow
}

// Whether the owner could be in this state at this minute of the evening. They arrive with time
// for an apology, never have more than four minutes in hand, and can't be ahead of the clock in
// their tale. The shadow, too, arrives with time for an apology.
pub spec fn Guest.is_in_step(self, minute: Int) -> Bool {
  elapsed = (minute - @arrives).clamp(0, 10)
  @owner.stay <= elapsed + 4
    and @owner.minutes_of_tale() <= elapsed
    and (elapsed > 0 or @owner.stay >= 2)
    and (minute > @arrives + 10 or @shadow.stay >= 2)
}

// What's true once you have spoken in this minute. Someone who is waiting has yet to be given it.
pub spec fn Guest.can_count_wait(self, minute: Int) -> Bool {
  @is_in_step(minute + 1)
    and if @is_owner_here(minute) and @owner.wait_left > 0 { @owner.stay <= minute - @arrives + 4 }
}

// Whether this minute has been counted toward any wait at the door, and nothing else has changed.
pub spec fn Guest.has_counted_wait(self, before: Guest, minute: Int) -> Bool {
  @arrives == before.arrives
    and @shadow == before.shadow
    and if before.is_owner_here(minute) {
      @owner.is_minute_on_from(before.owner)
    } else {
      @owner == before.owner
    }
}

pub spec fn Guest.is_owner_here(self, minute: Int) -> Bool {
  0 <= minute - @arrives < min(@owner.stay, 10)
}

pub spec fn Guest.is_shadow_here(self, minute: Int) -> Bool {
  @owner.stay < 10 and 0 <= minute - (@arrives + 10) < @shadow.stay
}

pub spec fn Guest.is_here(self, minute: Int) -> Bool {
  @is_owner_here(minute) or @is_shadow_here(minute)
}

// Whether the shadow has come, and has either met its owner or gone indoors.
pub spec fn Guest.is_done(self, minute: Int) -> Bool {
  minute >= @arrives + 10 and not @is_shadow_here(minute)
}

// The timetable, as the spec gives it.
pub spec fn Guest.has_event(self, event: Event, minute: Int) -> Bool {
  is_held = @owner.stay >= 10
  match event {
    :owner_arrives => minute == @arrives
    :owner_leaves => minute == @arrives + @owner.stay and not is_held
    :shadow_arrives => minute == @arrives + 10 and not is_held
    :they_meet => minute == @arrives + 10 and is_held
    :shadow_leaves => minute == @arrives + 10 + @shadow.stay and not is_held
  }
}

pub fn Guest.expect_at(edit self, minute: Size) {
  claim @arrives == minute and @remembers(old self) and @is_in_step(0)

  @arrives = minute
  @owner.begin_visit()
  @shadow.begin_visit()
}

pub fn Guest.visit(self, minute: Size) -> Visit {
  claim result.elapsed == minute - @arrives and result.owner_stay == @owner.stay

  Visit { elapsed: minute - @arrives, owner_stay: @owner.stay, shadow_stay: @shadow.stay }
}

// A keepsake that you haven't given back in talk is handed over as the two meet.
pub fn Guest.holder(self, minute: Size) -> Holder {
  if @owner.has_keepsake or @visit(minute).stage() == :united { return :owner }
  if @shadow.has_keepsake { :shadow } else { :you }
}

// Returns their page of the pocket-book, or none while it's blank.
pub fn Guest.page(self, minute: Size) -> Text? { @notes.text(@who(), @holder(minute)) }

// Returns whichever of the two is at the door.
pub fn Guest.caller(self, minute: Size) -> Caller? {
  claim (result is not none) == @is_here(minute)
  claim if result is some(caller) {
    caller.who == @who() and (caller.form == :owner) == @is_owner_here(minute)
  }

  match @visit(minute).stage() {
    :owner_here => Caller { who: @who(), form: :owner }
    :shadow_here => Caller { who: @who(), form: :shadow }
    :expected | :shadow_on_the_way | :over | :united => none
  }
}

// Returns the owner as the remark would leave them, for claims to use.
pub fn Guest.owner_after(
  self,
  remark: Remark,
  carried: [Dignitary],
  has_company: Bool,
  minute: Size,
) -> Owner {
  require @visit(minute).stage() == :owner_here
  proved require @is_in_step(minute)

  @owner.after(owner_hearing.interpret(remark, @owner, carried, has_company), minute - @arrives)
}

// Returns the owner's answer. `carried` says whose keepsakes you hold, and `has_company` whether
// anyone else is at the door.
pub fn Guest.tell_owner(
  edit self,
  remark: Remark,
  carried: [Dignitary],
  has_company: Bool,
  minute: Size,
) -> Text {
  require @visit(minute).stage() == :owner_here
  proved require @is_in_step(minute)
  proved require if carried.has(@who()) { not @shadow.has_keepsake }

  claim if @owner.has_keepsake != old @owner.has_keepsake {
    @owner.has_keepsake and carried.has(@who())
  }

  claim @can_count_wait(minute) and @is_owner_here(minute)
  claim @who() == (old self).who() and @arrives == old @arrives and @shadow == old @shadow
  claim @owner == (old self).owner_after(remark, carried, has_company, minute)

  move = owner_hearing.interpret(remark, @owner, carried, has_company)
  reply = @owner.respond(move, minute - @arrives)
  @notes.note_owner(reply, @owner.needs_keepsake())
  owner_speech.answer(reply, @owner)
}

// Counts this minute toward the owner's wait, if they're waiting for you. Returns true if that
// uses it up, and they're left standing at the door.
pub fn Guest.count_wait(edit self, minute: Size) -> Bool {
  proved require @can_count_wait(minute)

  claim @has_counted_wait(old self, minute) and @is_in_step(minute + 1)
  claim result
    == (old @owner.wait_left == 1 and @is_owner_here(minute) and @is_owner_here(minute + 1))

  if @owner.wait_left == 0 or @visit(minute).stage() != :owner_here { return false }
  elapsed = minute - @arrives
  @owner.wait_a_minute(elapsed)
  @owner.wait_left == 0 and elapsed + 1 < min(@owner.stay, shadow_delay)
}

// Returns the shadow as the remark would leave it, for claims to use.
pub fn Guest.shadow_after(self, remark: Remark, minute: Size) -> Shadow {
  require @visit(minute).stage() == :shadow_here

  moves = shadow_hearing.interpret(remark, @shadow, @who())
  @shadow.after(moves, minute - @arrives - shadow_delay)
}

// Returns the shadow's answer.
pub fn Guest.tell_shadow(edit self, remark: Remark, minute: Size) -> Text {
  require @visit(minute).stage() == :shadow_here

  claim @is_shadow_here(minute) and @arrives == old @arrives and @owner == old @owner
  claim @shadow == (old self).shadow_after(remark, minute)
  claim if @shadow.has_keepsake != old @shadow.has_keepsake {
    old @shadow.has_keepsake and @shadow.regard == :fond
  }

  moves = shadow_hearing.interpret(remark, @shadow, @who())
  replies = @shadow.respond_to_all(moves, minute - @arrives - shadow_delay)
  for reply in replies { @notes.note_shadow(reply, @who()) }
  shadow_speech.answer_all(replies, @shadow, @owner)
}
