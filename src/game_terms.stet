// The terms that game's claims use, and one lemma. None of this is built into the game.
part of game

// What's true whenever the game waits for a line.
pub spec fn Game.is_ready(self) -> Bool {
  @evening >= 1 and @are_in_step(@minute) and @listener is some(caller) and @is_here(caller)
}

// Says which of the pair a line is for, or none if it's a command or for someone else.
spec fn Game.hearer_in(self, guest: Guest, line: Str) -> Form? {
  require @is_ready()

  if command.parse(line) is none { @addressee(Remark(line)).form_of(guest.who()) } else { none }
}

// Returns the owner as the remark would leave them, if it were said to them now.
spec fn Game.owner_after(self, guest: Guest, remark: Remark) -> Owner {
  require guest.visit(@minute).stage() == :owner_here
  require guest.is_in_step(@minute)

  guest.owner_after(remark, @carried(), @has_others_than(guest.who()), @minute)
}

// A line takes one minute, and the clock only runs on from there while nobody is at the door. An
// evening only ends once every shadow has come, and the next starts at its beginning.
spec fn Game.is_one_line_later_than(self, before: Game) -> Bool {
  if @evening == before.evening {
    @has_quit
      or (@has_list_of(before)
        and @minute > before.minute
        and every skipped in before.minute + 1..@minute { @is_step_empty(skipped) })
  } else {
    @evening == before.evening + 1 and @minute == 0 and every guest in before.guests {
      before.minute + 1 >= guest.arrives + if @has_met(guest.who()) { 10 } else { 11 }
    }
  }
}

// Everything that happens in those minutes is announced, and nothing else, whoever is listening. So
// are the first arrival of a new evening, and a meeting that ends the one before it.
spec fn Game.has_announced_all_since(self, before: Game, earlier: Page, page: Page) -> Bool {
  if @evening == before.evening {
    return @is_announced(earlier, page, before.minute + 1, @minute)
  }

  every news: News {
    if news.event != :shadow_leaves {
      page.news.has(news)
        == (earlier.news.has(news) or @happens(news, 0, 0) or @is_new_meeting(news, before))
    }
  }
}

// Whether the news is of a meeting in the minute after `before`, by a pair who hadn't met then.
spec fn Game.is_new_meeting(self, news: News, before: Game) -> Bool {
  news.event == :they_meet
    and news.minute == before.minute + 1
    and @has_met(news.who)
    and not before.has_met(news.who)
}

// The owner is as your remark left them, a minute on. If that ends the evening, they have met their
// shadow just if it kept them to the tenth minute.
spec fn Game.goes_on_with_owner(self, before: Game, place: Size, owner: Owner) -> Bool {
  require place < before.guests.size

  if @evening == before.evening {
    place < @guests.size and @guests[place].owner.is_minute_on_from(owner)
  } else {
    @has_met(before.guests[place].who()) == (owner.stay_after_minute() >= 10)
  }
}

// The shadow is as your remark left it, and its owner is unchanged. The evening goes on for as long
// as it means to stay, and it remembers the remark after that.
spec fn Game.goes_on_with_shadow(self, before: Game, place: Size, shadow: Shadow) -> Bool {
  require place < before.guests.size

  guest = before.guests[place]
  @carries_on(Guest { ..guest, shadow })
    and if @evening == before.evening {
      place < @guests.size and @guests[place].is_pair(guest.owner, shadow)
    } else {
      before.minute + 1 >= guest.arrives + 10 + shadow.stay
    }
}

// The pair think of you as they did, even if the evening has ended. Nothing changes them but a
// minute spent on the owner's wait, if one is running.
spec fn Game.goes_on_unaddressed(self, before: Game, place: Size) -> Bool {
  require place < before.guests.size

  guest = before.guests[place]
  @carries_on(guest)
    and if not @has_quit and @evening == before.evening {
      place < @guests.size and @guests[place].has_counted_wait(guest, before.minute)
    }
}

spec fn Game.are_in_step(self, minute: Int) -> Bool {
  every guest in @guests { guest.is_in_step(minute) }
}

spec fn Game.can_count_waits(self) -> Bool {
  every guest in @guests { guest.can_count_wait(@minute) }
}

spec fn Game.is_here(self, caller: Caller) -> Bool {
  any guest in @guests {
    guest.who() == caller.who
      and if caller.form == :owner {
        guest.is_owner_here(@minute)
      } else {
        guest.is_shadow_here(@minute)
      }
  }
}

// Unless they have met, the pair are on tonight's list, and both remember you.
spec fn Game.carries_on(self, before: Guest) -> Bool {
  @united.has(before.who()) or any guest in @guests { guest.remembers(before) }
}

spec fn Game.is_step_empty(self, minute: Int) -> Bool {
  every guest in @guests { not guest.is_here(minute) }
}

// Whether it's on tonight's timetable, between those two minutes or at either.
spec fn Game.happens(self, news: News, first: Int, last: Int) -> Bool {
  first <= news.minute <= last and any guest in @guests {
    guest.who() == news.who and guest.has_event(news.event, news.minute)
  }
}

// Whether the page has gained just what happens in those minutes.
spec fn Game.is_announced(self, before: Page, page: Page, first: Int, last: Int) -> Bool {
  every news: News {
    page.news.has(news) == (before.news.has(news) or @happens(news, first, last))
  }
}

// Whether it's the same evening as `before`, and each guest is due at the same time.
spec fn Game.has_list_of(self, before: Game) -> Bool {
  @evening == before.evening
    and @united == before.united
    and @given_before == before.given_before
    and @guests.size == before.guests.size
    and every place, guest in @guests { guest.who() == before.guests[place].who() }
}

// Whether it's the same evening as `before`, and no owner or shadow has changed.
spec fn Game.has_guests_of(self, before: Game) -> Bool {
  @has_list_of(before) and every place, guest in @guests {
    guest.owner == before.guests[place].owner and guest.shadow == before.guests[place].shadow
  }
}

// Whether they have met their shadow, tonight or before.
spec fn Game.has_met(self, who: Dignitary) -> Bool {
  @united.has(who) or any guest in @guests {
    guest.who() == who and guest.owner.stay >= 10 and @minute >= guest.arrives + 10
  }
}

// Whether no meeting has been undone since `before`.
spec fn Game.keeps_meetings_of(self, before: Game) -> Bool {
  every who: Dignitary {
    if before.has_met(who) { @has_met(who) }
  }
}

// Whether just the same pairs have met as in `before`.
spec fn Game.has_meetings_of(self, before: Game) -> Bool {
  every who: Dignitary { @has_met(who) == before.has_met(who) }
}

// Whether their keepsake is with you or with them. At the latest, it leaves as the two meet.
spec fn Game.has_left_shadow(self, who: Dignitary) -> Bool {
  @has_met(who) or any guest in @guests { guest.who() == who and not guest.shadow.has_keepsake }
}

// Whether their shadow has parted with it, and is fond of you.
spec fn Game.was_entrusted(self, who: Dignitary) -> Bool {
  any guest in @guests {
    guest.who() == who and not guest.shadow.has_keepsake and guest.shadow.regard == :fond
  }
}

// Whether you have given it back in talk, tonight or before.
spec fn Game.was_given_back(self, who: Dignitary) -> Bool {
  @given_before.has(who) or any guest in @guests { guest.who() == who and guest.owner.has_keepsake }
}

// Whether each keepsake is where it was in `before`.
spec fn Game.has_keepsakes_of(self, before: Game) -> Bool {
  every who: Dignitary {
    @has_left_shadow(who) == before.has_left_shadow(who)
      and @was_given_back(who) == before.was_given_back(who)
  }
}

// A keepsake only moves toward its owner. It leaves its shadow as the two meet, or else only if the
// shadow is fond of you.
spec fn Game.has_moved_keepsakes_fairly(self, before: Game) -> Bool {
  @has_given_only_from(before) and every who: Dignitary {
    if @has_left_shadow(who) != before.has_left_shadow(who) { @has_met(who) or @was_entrusted(who) }
  }
}

// In talk, a keepsake moves at most one step: from a fond shadow to you, or from you to its owner.
spec fn Game.has_passed_on_keepsakes(self, before: Game) -> Bool {
  @has_given_only_from(before) and every who: Dignitary {
    if @has_left_shadow(who) != before.has_left_shadow(who) { @was_entrusted(who) }
  }
}

// A keepsake that was given back stays so, and only one that you held counts as given back.
spec fn Game.has_given_only_from(self, before: Game) -> Bool {
  every who: Dignitary {
    if @was_given_back(who) != before.was_given_back(who) {
      @was_given_back(who) and before.carried().has(who)
    }
  }
}

// What `play` needs to know once a line's minute has passed.
proof fn facts_after_minute(before: Game, spoken: Game, now: Game) {
  require spoken.has_list_of(before)
    and spoken.minute == before.minute
    and spoken.has_meetings_of(before)
  require now.has_guests_of(spoken) and now.minute == spoken.minute + 1

  // Its passing undoes nothing that the remark did.
  claim now.has_list_of(before) and now.keeps_meetings_of(before)
  claim every place, guest in spoken.guests { now.guests[place].remembers(guest) }

  // In an evening's last minute, nothing can happen but a meeting or a shadow's going in.
  claim every news: News {
    if news.event != :shadow_leaves and every guest in now.guests { guest.is_done(now.minute) } {
      now.happens(news, now.minute, now.minute) == now.is_new_meeting(news, before)
    }
  }
}
