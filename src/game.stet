// The evenings at the door. This takes the player's lines and writes pages, and uses no ports.
import ./caller { Caller }
import ./cast { Dignitary }
import ./command
import ./guest { Guest }
import ./guest_list { is_listed }
import ./narrator
import ./page { Page }
import ./remark { Remark }

pub type Game {
  evening: Size = 0,
  minute: Size = 0,
  guests: List<Guest> = [],  // These are tonight's, in the order that they arrive.
  listener: Caller? = none,
  united: List<Dignitary> = [],  // They met their shadows on earlier evenings, and come no more.
  has_quit: Bool = false,
}
  // From their first evening on, each dignitary is due just once a night, until they have met.
  claim every who: Dignitary {
    is_listed(@guests, who) == (who.first_evening <= @evening and not @united.has(who))
  }
  claim guest_list.are_all_different(@guests) and guest_list.are_nine_minutes_apart(@guests)
  claim every who in @united { who.first_evening <= @evening }

pub fn Game.new(edit page: Page) -> Game {
  var game = Game {}
  page.write(narrator.introduction)
  game.open_evening(edit page)
  game.prompt(edit page)
  game
}

pub fn Game.play(edit self, line: Str, edit page: Page) {
  require not @is_over()

  match command.parse(line) {
    some(:help) => page.write(narrator.help)
    some(:notes) => @read_pocket_book(edit page)
    some(:quit) => return @quit(edit page)
    none => @speak(Remark(line), edit page)
  }

  @pass_minute(edit page)
  if @is_won() {
    page.write(narrator.ending(@evening))
    return
  }

  @wait_for_company(edit page)
  @prompt(edit page)
}

pub fn Game.quit(edit self, edit page: Page) {
  @has_quit = true
  page.write(narrator.leaving_early)
}

pub fn Game.is_over(self) -> Bool { @has_quit or @is_won() }

fn Game.is_won(self) -> Bool {
  claim result == every who: Dignitary { @has_met(who) }

  Dignitary.all.all(who => @united.has(who) or @united_tonight().has(who))
}

// Whether they have met their shadow, tonight or before.
spec fn Game.has_met(self, who: Dignitary) -> Bool {
  @united.has(who) or any guest in @guests {
    guest.who() == who and guest.owner.stay >= 10 and @minute >= guest.arrives + 10
  }
}

fn Game.united_tonight(self) -> List<Dignitary> {
  @guests.filter(guest => guest.visit(@minute).stage() == :united).map(guest => guest.who())
}

fn Game.read_pocket_book(self, edit page: Page) {
  entries = @guests.filter_map(guest => guest.notes.text(guest.who()))
  if entries.is_empty() { page.write(narrator.blank_pocket_book) }
  for entry in entries { page.write(entry) }
}

fn Game.speak(edit self, remark: Remark, edit page: Page) {
  if @others().first_where(other => other.is_called_by(remark)) is some(called) {
    @turn_to(called, edit page)
  }

  listener = @listener else panic("the prompt chose a listener")
  edit guest = @guests[@place_of(listener.who)]
  page.write(match listener.form {
    :owner => guest.tell_owner(remark, @minute)
    :shadow => guest.tell_shadow(remark, @minute)
  })
}

fn Game.turn_to(edit self, caller: Caller, edit page: Page) {
  @listener = caller
  guest = @guests[@place_of(caller.who)]

  // Someone who has just been announced needs no second mention.
  if guest.visit(@minute).event() is none { page.write(narrator.turn_to(caller)) }
  if caller.form == :owner and guest.notes.text(caller.who) is some(entry) { page.write(entry) }
}

fn Game.open_evening(edit self, edit page: Page) {
  claim @evening == old @evening + 1 and @minute == 0
  claim every who: Dignitary { @has_met(who) == (old self).has_met(who) }

  // Whoever is still to be held comes back, and both they and their shadow remember you.
  claim every before in old @guests {
    @united.has(before.who()) or any guest in @guests { guest.remembers(before) }
  }

  newly_united = @united_tonight()
  @united.extend(newly_united)
  returning = @guests.filter(guest => not newly_united.has(guest.who()))
  @evening += 1
  @guests = guest_list.draw_up(returning, @evening)
  @minute = 0
  @listener = none

  page.write(narrator.evening_opens(@evening))
  for who in newly_united { page.write(narrator.glimpse(who)) }
  @announce_events(edit page)
}

fn Game.pass_minute(edit self, edit page: Page) {
  claim @minute == old @minute + 1

  @minute += 1
  @announce_events(edit page)
}

fn Game.announce_events(edit self, edit page: Page) {
  for edit guest in @guests {
    if guest.visit(@minute).event() is some(event) {
      page.write(narrator.announce(event, guest, @minute))
      if event == :shadow_arrives { guest.notes.note_subject() }
    }
  }
}

// Runs the clock until someone is at the door, which may not be until the next evening.
fn Game.wait_for_company(edit self, edit page: Page) {
  if @is_evening_over() {
    page.write(narrator.evening_closes)
    @open_evening(edit page)
    return
  }

  start = @minute
  var arrivals = Page {}
  while @company().is_empty() { @pass_minute(edit arrivals) }
  if @minute > start { page.write(narrator.quiet_spell(@minute - start)) }
  page.paragraphs.append(arrivals.paragraphs)
}

// Everyone who is at the door. Owners come first, since they're in more of a hurry.
fn Game.company(self) -> List<Caller> {
  @guests.filter_map(guest => guest.caller(@minute)).sorted_by(caller => caller.form == :shadow)
}

fn Game.others(self) -> List<Caller> { @company().filter(caller => caller != @listener) }

fn Game.place_of(self, who: Dignitary) -> Size {
  @guests.find_where(guest => guest.who() == who) else panic("a caller is one of tonight's guests")
}

fn Game.is_evening_over(self) -> Bool {
  // The door is never locked on a shadow that's still to come.
  claim if result {
    every guest in @guests { @minute >= guest.arrives + 10 }
  }

  @guests.all(guest => guest.visit(@minute).stage() is :over | :united)
}

// You stay with your listener until they go, and then turn to whoever else is there.
fn Game.prompt(edit self, edit page: Page) {
  company = @company()
  listener = company.first_where(caller => caller == @listener) else company[0]
  if listener != @listener { @turn_to(listener, edit page) }
  visit = @guests[@place_of(listener.who)].visit(@minute)
  page.write(narrator.prompt(@minute, listener, visit, @others()))
}
