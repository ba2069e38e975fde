// Whatever you've said, you can still win. This is a player who proves it, by winning from any
// point of any game. The game never calls it.
part of game

import ./owner_hearing
import ./script
import ./shadow_hearing

// The player gives up if one of its own lines isn't heard as it was meant. Hearing goes by keywords
// and isn't proved, so the tests try each of those lines.
pub type Outcome = won | misheard | lost

pub fn play_to_win(take game: Game) -> Outcome {
  proved require game.is_ready() and not game.is_over()
  claim result != :lost

  // By the second evening, everyone is on the list.
  game.sit_out_evening()
  if not game.fetch_candle() { return :misheard }
  for at, who in Dignitary.all {
    // Nothing is ever taken back, so the candle is still to hand when the Chancellor's turn comes.
    invariant game.has_left_shadow(:chancellor)
    invariant every other: Dignitary {
      if Int(other) < at { game.has_met(other) }
    }

    game.sit_out_evening()
    game.wait_for_arrival(who)
    if not game.hold(who) { return :misheard }
  }

  if game.is_won() { :won } else { :lost }
}

spec fn Game.is_playable(self) -> Bool { not @has_quit and (@is_won() or @is_ready()) }

spec fn Game.keeps_gains_of(self, before: Game) -> Bool {
  (@has_left_shadow(:chancellor) or not before.has_left_shadow(:chancellor))
    and @keeps_meetings_of(before)
}

// No evening goes on forever.
fn Game.sit_out_evening(edit self) {
  proved require @is_playable()

  claim @is_playable() and @keeps_gains_of(old self)
  claim @is_won() or (@evening == old @evening + 1 and @minute == 0)

  tonight = @evening
  for lines in 0..9 * @guests.size + 9 {
    invariant @is_playable() and @keeps_gains_of(old self)
    invariant @evening == tonight and @has_list_of(old self) and (@is_won() or @minute >= lines)

    if @is_won() { return }
    var page = Page()
    @play("", edit page)
    if @evening > tonight { return }
  }
}

// The game always asks for a line in the very minute that an owner arrives.
fn Game.wait_for_arrival(edit self, who: Dignitary) {
  proved require @is_playable() and (@is_won() or (@evening >= 2 and @minute == 0))

  claim @is_playable() and @keeps_gains_of(old self) and @evening == old @evening
  claim @has_met(who) or any guest in @guests { guest.who() == who and guest.arrives == @minute }

  if @is_won() or @united.has(who) { return }
  place = @place_of(who)
  arrives = @guests[place].arrives
  for lines in 0..arrives {
    invariant @has_list_of(old self) and lines <= @minute <= arrives

    if @minute == arrives { return }
    var page = Page()
    @play("", edit page)

    // They're at the door in that minute, so the clock can't have run past it.
    prove @guests[place].who() == who and @guests[place].is_here(arrives)
  }
}

// Gets the candle from the Chancellor's shadow, unless it has parted with it already. Returns false
// if a line would be misheard.
fn Game.fetch_candle(edit self) -> Bool {
  proved require @is_playable() and (@is_won() or (@evening >= 2 and @minute == 0))

  claim @is_playable() and @evening >= old @evening
  claim if result { @has_left_shadow(:chancellor) }

  if not @is_candle_with_shadow() { return true }
  place = @place_of(:chancellor)
  @wait_for_shadow(place)
  if not @is_candle_with_shadow() { return true }
  if @guests[place].shadow.regard == :offended and not @say_to_shadow(place) { return false }
  not @is_candle_with_shadow() or @say_to_shadow(place)
}

fn Game.is_candle_with_shadow(self) -> Bool {
  proved require @is_playable()

  claim result == not @has_left_shadow(:chancellor)

  @guests.any(guest => guest.who() == :chancellor and guest.shadow.has_keepsake)
}

spec fn Game.is_chancellor_at(self, place: Size) -> Bool {
  place < @guests.size and @guests[place].who() == :chancellor
}

// While the shadow has the candle, its owner can't be held, so it comes to the door.
fn Game.wait_for_shadow(edit self, place: Size) {
  proved require @is_playable() and @is_chancellor_at(place) and @minute == 0

  claim @is_playable() and @evening >= old @evening
  claim @has_left_shadow(:chancellor)
    or (@is_chancellor_at(place) and @minute == @guests[place].arrives + 10)

  due = @guests[place].arrives + 10
  for lines in 0..due {
    invariant @is_playable() and @evening >= old @evening
    invariant @has_left_shadow(:chancellor) or (@has_list_of(old self) and lines <= @minute <= due)

    if not @is_candle_with_shadow() or @minute == due { return }
    var page = Page()
    @play("", edit page)
    prove if not @has_left_shadow(:chancellor) {
      @evening == old @evening and @guests[place].is_here(due)
    }
  }
}

// Apologizes if that's owed, and otherwise asks kindly. Returns false if it would be misheard.
fn Game.say_to_shadow(edit self, place: Size) -> Bool {
  proved require @is_playable() and @is_chancellor_at(place)
  proved require @guests[place].is_shadow_here(@minute)
  proved require @guests[place].shadow.regard != :offended
    or @guests[place].is_shadow_here(@minute + 1)

  claim @is_playable() and @evening >= old @evening
  claim if result and (old @guests)[place].shadow.regard == :offended {
    @is_chancellor_at(place)
      and @guests[place].is_shadow_here(@minute)
      and @guests[place].shadow.regard != :offended
  } else if result {
    @has_left_shadow(:chancellor)
  }

  guest = @guests[place]
  prove not @has_met(:chancellor)
  line = line_for_candle(guest.shadow)
  remark = Remark(line)
  spec caller = Caller { who: :chancellor, form: :shadow }
  if not is_understood_by_shadow(line, guest.shadow) { return false }

  // A proof only knows about calls that have returned, so these two are made here.
  _addressee = @addressee(remark)
  _shadow = guest.shadow_after(remark, @minute)
  prove _addressee == caller
  prove if guest.shadow.regard == :offended {
    _shadow.regard != :offended
  } else {
    not _shadow.has_keepsake
  }

  var page = Page()
  @play(line, edit page)

  prove if (old @guests)[place].shadow.regard == :offended {
    @evening == old @evening and @guests[place].is_here(old @minute + 1)
  }

  true
}

// Returns false if a line was misheard.
fn Game.hold(edit self, who: Dignitary) -> Bool {
  proved require @is_playable() and @has_left_shadow(:chancellor)
  proved require @has_met(who)
    or any guest in @guests { guest.who() == who and guest.arrives == @minute }

  claim @is_playable() and @keeps_gains_of(old self) and @evening >= old @evening
  claim if result { @has_met(who) }

  if @united.has(who) or @united_tonight().has(who) { return true }
  place = @place_of(who)
  for elapsed in 0..10 {
    invariant if elapsed == 10 {
      @has_met(who)
    } else {
      @has_list_of(old self) and @is_holding(place, elapsed)
    }

    if not @say_best_line(place, elapsed) { return false }
  }

  true
}

spec fn Game.is_holding(self, place: Size, elapsed: Int) -> Bool {
  place < @guests.size
    and @minute == @guests[place].arrives + elapsed
    and @guests[place].owner.can_be_held(elapsed)
}

// Returns false if the line would be misheard.
fn Game.say_best_line(edit self, place: Size, elapsed: Size) -> Bool {
  proved require @is_playable() and elapsed < 10 and @is_holding(place, elapsed)
  proved require @has_left_shadow(:chancellor)

  claim @is_playable() and @keeps_gains_of(old self) and @evening >= old @evening
  claim if result and elapsed == 9 { @has_met((old @guests)[place].who()) }
  claim if result and elapsed < 9 { @has_list_of(old self) and @is_holding(place, elapsed + 1) }

  guest = @guests[place]
  prove not @has_met(guest.who())
  line = best_line(guest.owner)
  remark = Remark(line)
  spec caller = Caller { who: guest.who(), form: :owner }
  has_company = @has_others_than(guest.who())
  if not is_understood(line, guest.owner, @carried(), has_company) { return false }

  // A proof only knows about calls that have returned, so these two are made here.
  _addressee = @addressee(remark)
  _owner = guest.owner_after(remark, @carried(), has_company, @minute)
  prove @is_here(caller)
  prove _owner.can_be_held(elapsed + 1)

  // The best move is never a request to wait, so the minute leaves them just as the remark does.
  prove _owner.wait_left == 0 and _owner.stay_after_minute() == _owner.stay
  var page = Page()
  @play(line, edit page)
  prove if @evening == old @evening { @guests[place].owner.is_minute_on_from(_owner) }
  prove if @evening == old @evening { @guests[place].owner == _owner }
  prove if elapsed < 9 {
    @evening == old @evening and @guests[place].is_here(old @minute + 1)
  }

  true
}

fn best_line(owner: Owner) -> Text {
  part = script.of(owner.who)
  words: Text = match owner.best_move() {
    :apology => "I am sorry"
    :subject => "tell me about {part.tale.subject}"
    :praise => "I admire {part.pride.point}"
    :keepsake(_) => "here is your {part.keepsake.name}"
    else => "what about {part.tale.passages[owner.told - 1].hook}?"
  }

  "{owner.who.title}, {words}"
}

// Whether the line calls this owner and nobody else, and they take it for the best move.
fn is_understood(line: Str, owner: Owner, carried: [Dignitary], has_company: Bool) -> Bool {
  // A line isn't misheard for want of the candle.
  proved require if owner.needs_keepsake() { carried.has(owner.who) }

  claim if result {
    command.parse(line) is none
      and owner_hearing.interpret(Remark(line), owner, carried, has_company) == owner.best_move()
      and every caller: Caller {
        caller.is_called_by(Remark(line)) == (caller == Caller { who: owner.who, form: :owner })
      }
  }

  remark = Remark(line)
  command.parse(line) is none
    and owner_hearing.interpret(remark, owner, carried, has_company) == owner.best_move()
    and Dignitary.all.all(who => {
      Caller { who, form: :owner }.is_called_by(remark) == (who == owner.who)
        and not Caller { who, form: :shadow }.is_called_by(remark)
    })
}

fn line_for_candle(shadow: Shadow) -> Text {
  words = if shadow.regard == :offended {
    "I am sorry"
  } else {
    "have a seat. May I have the candle?"
  }

  "Chancellor's shadow, {words}"
}

// Whether the line calls the Chancellor's shadow and no other pair, and it hears an apology if one
// is owed, or else a kind request.
fn is_understood_by_shadow(line: Str, shadow: Shadow) -> Bool {
  claim if result {
    moves = shadow_hearing.interpret(Remark(line), shadow, :chancellor)
    command.parse(line) is none
      and (if shadow.regard == :offended {
        moves == [:apology]
      } else {
        moves == [:kindness, :request]
      })
      and Caller { who: :chancellor, form: :shadow }.is_called_by(Remark(line))
      and every caller: Caller {
        if caller.is_called_by(Remark(line)) { caller.who == :chancellor }
      }
  }

  remark = Remark(line)
  moves = shadow_hearing.interpret(remark, shadow, :chancellor)
  command.parse(line) is none
    and (if shadow.regard == :offended {
      moves == [:apology]
    } else {
      moves == [:kindness, :request]
    })
    and Caller { who: :chancellor, form: :shadow }.is_called_by(remark)
    and Dignitary.all.all(who => {
      who == :chancellor or Form.all.all(form => not Caller { who, form }.is_called_by(remark))
    })
}
