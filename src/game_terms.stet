// The terms that game's claims use. The game never calls these.
part of game

// What's true whenever the game waits for a line.
pub spec fn Game.is_ready(self) -> Bool {
  @evening >= 1 and @are_in_step(@minute) and @listener is some(caller) and @is_here(caller)
}

spec fn Game.are_in_step(self, minute: Int) -> Bool {
  every guest in @guests { guest.is_in_step(minute) }
}

spec fn Game.can_count_waits(self) -> Bool {
  every guest in @guests { guest.can_count_wait(@minute) }
}

spec fn Game.is_here(self, caller: Caller) -> Bool {
  any guest in @guests {
    guest.who() == caller.who
      and if caller.form == :owner {
        guest.is_owner_here(@minute)
      } else {
        guest.is_shadow_here(@minute)
      }
  }
}

// Unless they have met, the pair are on tonight's list, and both remember you.
spec fn Game.carries_on(self, before: Guest) -> Bool {
  @united.has(before.who()) or any guest in @guests { guest.remembers(before) }
}

spec fn Game.is_step_empty(self, minute: Int) -> Bool {
  every guest in @guests { not guest.is_here(minute) }
}

// Whether it's on tonight's timetable, between those two minutes or at either.
spec fn Game.happens(self, news: News, first: Int, last: Int) -> Bool {
  first <= news.minute <= last and any guest in @guests {
    guest.who() == news.who and guest.has_event(news.event, news.minute)
  }
}

// Whether the page has gained just what happens in those minutes.
spec fn Game.is_announced(self, before: Page, page: Page, first: Int, last: Int) -> Bool {
  every news: News {
    page.news.has(news) == (before.news.has(news) or @happens(news, first, last))
  }
}

// Whether it's the same evening as `before`, and each guest is due at the same time.
spec fn Game.has_list_of(self, before: Game) -> Bool {
  @evening == before.evening
    and @united == before.united
    and @given_before == before.given_before
    and @guests.size == before.guests.size
    and every place, guest in @guests { guest.who() == before.guests[place].who() }
}

// Whether it's the same evening as `before`, and no owner or shadow has changed.
spec fn Game.has_guests_of(self, before: Game) -> Bool {
  @has_list_of(before) and every place, guest in @guests {
    guest.owner == before.guests[place].owner and guest.shadow == before.guests[place].shadow
  }
}

// Whether they have met their shadow, tonight or before.
spec fn Game.has_met(self, who: Dignitary) -> Bool {
  @united.has(who) or any guest in @guests {
    guest.who() == who and guest.owner.stay >= 10 and @minute >= guest.arrives + 10
  }
}

// Whether their keepsake is with you or with them. At the latest, it leaves as the two meet.
spec fn Game.has_left_shadow(self, who: Dignitary) -> Bool {
  @has_met(who) or any guest in @guests { guest.who() == who and not guest.shadow.has_keepsake }
}

// Whether their shadow has parted with it, and is fond of you.
spec fn Game.was_entrusted(self, who: Dignitary) -> Bool {
  any guest in @guests {
    guest.who() == who and not guest.shadow.has_keepsake and guest.shadow.regard == :fond
  }
}

// Whether you have given it back in talk, tonight or before.
spec fn Game.was_given_back(self, who: Dignitary) -> Bool {
  @given_before.has(who) or any guest in @guests { guest.who() == who and guest.owner.has_keepsake }
}

// Whether each keepsake is where it was in `before`.
spec fn Game.has_keepsakes_of(self, before: Game) -> Bool {
  every who: Dignitary {
    @has_left_shadow(who) == before.has_left_shadow(who)
      and @was_given_back(who) == before.was_given_back(who)
  }
}
