// The evenings at the door. This takes the player's lines and writes pages, and uses no ports.
part game_terms, winning

import ./caller { Caller, Form }
import ./cast { Dignitary }
import ./command
import ./guest { Guest }
import ./guest_list { is_listed }
import ./narrator
import ./owner { Owner }
import ./page { News, Page }
import ./remark { Remark }
import ./shadow { Shadow }

pub type Game {
  evening: Size = 0,
  minute: Size = 0,
  guests: List<Guest> = [],  // These are tonight's, in the order that they arrive.
  listener: Caller? = none,
  united: List<Dignitary> = [],  // They met their shadows on earlier evenings, and come no more.
  given_before: List<Dignitary> = [],  // You gave their keepsakes back on earlier evenings.
  has_quit: Bool = false,
}
  // From their first evening on, each dignitary is due just once a night, until they have met.
  claim every who: Dignitary {
    is_listed(@guests, who) == (who.first_evening <= @evening and not @united.has(who))
  }
  claim guest_list.are_all_different(@guests) and guest_list.are_nine_minutes_apart(@guests)
  claim every who in @united { who.first_evening <= @evening }

  // The Chancellor never meets his shadow unless you have given him the candle.
  claim if @has_met(:chancellor) { @was_given_back(:chancellor) }

pub fn Game.new(edit page: Page) -> Game {
  claim result.is_ready() and not result.is_over()
  claim result.is_announced(old page, page, 0, 0)
  claim every who: Dignitary {
    not result.has_left_shadow(who) and not result.was_given_back(who)
  }

  var game = Game {}
  page.write(narrator.introduction)
  game.open_evening(edit page)
  game.prompt(edit page)
  game
}

// game_terms.stet spells out what these claims say.
pub fn Game.play(edit self, line: Str, edit page: Page) {
  require not @is_over()
  proved require @is_ready()

  claim @is_over() or @is_ready()
  claim @has_quit == (command.parse(line) == :quit)
  claim @is_one_line_later_than(old self)
  claim @has_announced_all_since(old self, old page, page)
  claim @keeps_meetings_of(old self) and @has_moved_keepsakes_fairly(old self)

  // The line reaches whoever it's for, and nobody else.
  claim every place, before in old @guests {
    match (old self).hearer_in(before, line) {
      some(:owner) =>
        @goes_on_with_owner(old self, place, (old self).owner_after(before, Remark(line)))
      some(:shadow) =>
        @goes_on_with_shadow(old self, place, before.shadow_after(Remark(line), old @minute))
      none => @goes_on_unaddressed(old self, place)
    }
  }

  @act_on(line, edit page)
  if @has_quit { return }

  spec spoken = self
  @pass_minute(edit page)
  proof facts_after_minute(old self, spoken, self)
  if @is_won() {
    page.write(narrator.ending(@evening, @given_back().size))
    return
  }

  @wait_for_company(edit page)
  @prompt(edit page)
}

// Does all that happens within a line's minute, before the clock moves on.
fn Game.act_on(edit self, line: Str, edit page: Page) {
  proved require @is_ready() and not @has_quit

  claim @has_quit == (command.parse(line) == :quit)
  claim @has_list_of(old self) and @minute == old @minute and page.news == (old page).news
  claim if @has_quit { @guests == old @guests } else { @are_in_step(@minute + 1) }
  claim @has_meetings_of(old self) and @has_passed_on_keepsakes(old self)

  // A remark reaches whoever it's for, and then any owner who is waiting is given the minute.
  claim every place, before in old @guests {
    now = @guests[place]
    match (old self).hearer_in(before, line) {
      some(:owner) => {
        owner = (old self).owner_after(before, Remark(line))
        before.is_owner_here(@minute)
          and now.owner.is_minute_on_from(owner)
          and now.owner.stay == owner.stay_after_minute()
      }
      some(:shadow) => before.is_shadow_here(@minute)
        and now.is_pair(before.owner, before.shadow_after(Remark(line), @minute))
      none => now.remembers(before) and (@has_quit or now.has_counted_wait(before, @minute))
    }
  }

  match command.parse(line) {
    some(:help) => page.write(narrator.help)
    some(:notes) => @read_pocket_book(edit page)
    some(:quit) => return @quit(edit page)
    none => @speak(Remark(line), edit page)
  }

  @count_waits(edit page)
}

pub fn Game.quit(edit self, edit page: Page) {
  @has_quit = true
  page.write(narrator.leaving_early)
}

pub fn Game.is_over(self) -> Bool { @has_quit or @is_won() }

fn Game.is_won(self) -> Bool {
  claim result == every who: Dignitary { @has_met(who) }

  Dignitary.all.all(who => @united.has(who) or @united_tonight().has(who))
}

fn Game.united_tonight(self) -> List<Dignitary> {
  @guests.filter(guest => guest.visit(@minute).stage() == :united).map(guest => guest.who())
}

// Returns whose keepsakes you have given back in talk.
fn Game.given_back(self) -> List<Dignitary> {
  claim every who: Dignitary { result.has(who) == @was_given_back(who) }

  Dignitary.all.filter(who => {
    @given_before.has(who) or @guests.any(guest => guest.who() == who and guest.owner.has_keepsake)
  })
}

// Returns whose keepsakes you hold.
fn Game.carried(self) -> List<Dignitary> {
  claim every who: Dignitary {
    result.has(who)
      == (not @has_met(who) and any guest in @guests {
        guest.who() == who and not guest.shadow.has_keepsake and not guest.owner.has_keepsake
      })
  }

  @guests.filter(guest => guest.holder(@minute) == :you).map(guest => guest.who())
}

fn Game.read_pocket_book(self, edit page: Page) {
  claim page.news == (old page).news

  entries = @guests.filter_map(guest => guest.page(@minute))
  if entries.is_empty() { page.write(narrator.blank_pocket_book) }
  for entry in entries { page.write(entry) }
}

fn Game.addressee(self, remark: Remark) -> Caller {
  proved require @is_ready()

  claim @is_here(result)

  // You keep your listener unless you call someone else, and anyone at the door can be called.
  claim result == @listener or result.is_called_by(remark)
  claim every caller: Caller {
    if @is_here(caller) and caller != @listener and caller.is_called_by(remark) {
      result != @listener
    }
  }

  @others().first_where(other => other.is_called_by(remark)) else @listener else never
}

fn Game.speak(edit self, remark: Remark, edit page: Page) {
  proved require @is_ready()

  claim @has_list_of(old self) and @minute == old @minute and @has_quit == old @has_quit
  claim @can_count_waits() and page.news == (old page).news

  // A remark neither makes nor undoes a meeting, until its minute is up.
  claim @has_meetings_of(old self) and @has_passed_on_keepsakes(old self)

  // The remark reaches whoever it's for, and changes nobody else.
  claim every place, before in old @guests {
    now = @guests[place]
    match (old self).addressee(remark).form_of(before.who()) {
      some(:owner) => now.is_pair((old self).owner_after(before, remark), before.shadow)
      some(:shadow) => now.is_pair(before.owner, before.shadow_after(remark, @minute))
      none => now.is_pair(before.owner, before.shadow)
    }
  }

  listener = @addressee(remark)
  if listener != @listener { @turn_to(listener, edit page) }
  carried = @carried()
  has_company = @has_others_than(listener.who)
  edit guest = @guests[@place_of(listener.who)]
  page.write(match listener.form {
    :owner => guest.tell_owner(remark, carried, has_company, @minute)
    :shadow => guest.tell_shadow(remark, @minute)
  })
}

fn Game.turn_to(edit self, caller: Caller, edit page: Page) {
  proved require @is_here(caller)

  claim self == Game { ..old self, listener: caller } and page.news == (old page).news

  @listener = caller
  guest = @guests[@place_of(caller.who)]

  // Someone who has just been announced needs no second mention.
  if guest.visit(@minute).event() is none { page.write(narrator.turn_to(caller)) }
  if caller.form == :owner and guest.page(@minute) is some(entry) { page.write(entry) }
}

fn Game.open_evening(edit self, edit page: Page) {
  claim @evening == old @evening + 1 and @minute == 0 and @are_in_step(0)
  claim @is_announced(old page, page, 0, 0)
  claim @has_meetings_of(old self)

  claim every before in old @guests { @carries_on(before) }
  claim @has_keepsakes_of(old self)

  newly_united = @united_tonight()
  @given_before = @given_back()
  @united.extend(newly_united)
  returning = @guests.filter(guest => not newly_united.has(guest.who()))
  @evening += 1
  @guests = guest_list.draw_up(returning, @evening)
  @minute = 0
  @listener = none

  page.write(narrator.evening_opens(@evening))
  for who in newly_united { page.write(narrator.glimpse(who)) }
  @announce_events(edit page)
}

// Anyone who is still waiting for you, once you have spoken, spends this minute on it.
fn Game.count_waits(edit self, edit page: Page) {
  proved require @can_count_waits()

  claim self == Game { ..old self, guests: @guests } and @has_list_of(old self)
  claim @are_in_step(@minute + 1) and page.news == (old page).news
  claim every place, before in old @guests { @guests[place].has_counted_wait(before, @minute) }

  // Waiting changes nobody's opinion of you, moves no keepsake, and by itself makes no meeting.
  claim every place, before in old @guests { @guests[place].remembers(before) }
  claim @has_keepsakes_of(old self)
  claim every who: Dignitary {
    @has_met(who) == (old self).has_met(who)
      and @was_entrusted(who) == (old self).was_entrusted(who)
  }

  for edit guest in @guests {
    if guest.count_wait(@minute) { page.write(narrator.restless(guest.who())) }
  }
}

fn Game.pass_minute(edit self, edit page: Page) {
  claim @minute == old @minute + 1 and @has_guests_of(old self)
  claim @is_announced(old page, page, @minute, @minute)

  @minute += 1
  @announce_events(edit page)
}

fn Game.announce_events(edit self, edit page: Page) {
  claim @has_guests_of(old self)
  claim @is_announced(old page, page, @minute, @minute)

  for place, edit guest in @guests {
    invariant every news: News {
      page.news.has(news)
        == ((old page).news.has(news)
          or (news.minute == @minute and any i in 0..place {
            (old @guests)[i].who() == news.who and (old @guests)[i].has_event(news.event, @minute)
          }))
    }

    if guest.visit(@minute).event() is some(event) {
      news = News { minute: @minute, who: guest.who(), event }
      page.announce(news, narrator.announce(event, guest, @minute))
      guest.notes.note_event(event)
    }
  }
}

// Runs the clock until someone is at the door, which may not be until the next evening.
fn Game.wait_for_company(edit self, edit page: Page) {
  proved require @are_in_step(@minute) and not @is_won() and @evening >= 1

  claim terminates
  claim every before in old @guests { @carries_on(before) }
  claim @has_keepsakes_of(old self)
  claim every who: Dignitary {
    if (old self).was_entrusted(who) { @has_met(who) or @was_entrusted(who) }
  }

  claim @are_in_step(@minute) and not @is_step_empty(@minute)
  claim @has_meetings_of(old self)
  claim if every guest in old @guests { guest.is_done(old @minute) } {
    @evening == old @evening + 1 and @minute == 0 and @is_announced(old page, page, 0, 0)
  } else {
    @is_announced(old page, page, old @minute + 1, @minute)
      and @has_guests_of(old self)
      and @minute >= old @minute
      and every skipped in old @minute..@minute { @is_step_empty(skipped) }
  }

  if @is_evening_over() {
    page.write(narrator.evening_closes)
    @open_evening(edit page)

    // Someone is still to be held, so there's a first guest, who is at the door already.
    prove every who: Dignitary { @has_met(who) or is_listed(@guests, who) }
    prove @guests.size > 0 and @guests[0].is_owner_here(0)
    return
  }

  start = @minute
  var arrivals = Page()
  while @company().is_empty() {
    invariant @has_guests_of(old self) and @minute >= start

    // No visit can end on an empty step, so someone is still to come.
    invariant every guest in @guests { guest.is_done(@minute) == guest.is_done(start) }
    decreases 9 * @guests.size + 10 - @minute

    @pass_minute(edit arrivals)
  }

  if @minute > start { page.write(narrator.quiet_spell(@minute - start)) }
  page.append(arrivals)
}

// Everyone who is at the door. Owners come first, since they're in more of a hurry.
fn Game.company(self) -> List<Caller> {
  claim every caller: Caller { result.has(caller) == @is_here(caller) }
  claim result.is_empty() == @is_step_empty(@minute)

  @guests.filter_map(guest => guest.caller(@minute)).sorted_by(caller => caller.form == :shadow)
}

fn Game.others(self) -> List<Caller> { @company().filter(caller => caller != @listener) }

// Whether the owner or shadow of any other pair is at the door.
fn Game.has_others_than(self, who: Dignitary) -> Bool {
  claim result == any guest in @guests { guest.who() != who and guest.is_here(@minute) }

  @guests.any(guest => guest.who() != who and guest.caller(@minute) is not none)
}

fn Game.place_of(self, who: Dignitary) -> Size {
  proved require is_listed(@guests, who)

  claim result < @guests.size and @guests[result].who() == who

  @guests.find_where(guest => guest.who() == who) else never
}

fn Game.is_evening_over(self) -> Bool {
  // The door is never locked on a shadow that's still to come.
  claim result == every guest in @guests { guest.is_done(@minute) }

  @guests.all(guest => guest.visit(@minute).stage() is :over | :united)
}

// You stay with your listener until they go, and then turn to whoever else is there.
fn Game.prompt(edit self, edit page: Page) {
  proved require not @is_step_empty(@minute)

  claim self == Game { ..old self, listener: @listener } and page.news == (old page).news
  claim @listener is some(caller) and @is_here(caller)
  claim if old @listener is some(caller) and @is_here(caller) { @listener == caller }

  company = @company()
  listener = company.first_where(caller => caller == @listener) else company[0]
  if listener != @listener { @turn_to(listener, edit page) }
  visit = @guests[@place_of(listener.who)].visit(@minute)
  page.write(narrator.prompt(@minute, listener, visit, @others()))
}
