// The evenings at the door. This takes the player's lines and writes pages, and uses no ports.
import ./cast { Dignitary }
import ./guest { Guest }
import ./narrator
import ./page { Page }
import ./remark { Remark }

// This is a minute less than a shadow's delay, so each shadow finds you busy with the next guest.
const minutes_between_guests = 9

pub type Game {
  evening: Size = 0,
  minute: Size = 0,
  guests: List<Guest> = [],  // These are tonight's, in the order that they arrive.
}

pub fn Game.new(edit page: Page) -> Game {
  var game = Game {}
  page.write(narrator.introduction)
  game.open_evening(edit page)
  game.prompt(edit page)
  game
}

pub fn Game.play(edit self, line: Str, edit page: Page) {
  if @guests.find_where(guest => guest.visit(@minute).stage() == :owner_here) is some(place) {
    page.write(@guests[place].tell_owner(Remark(line), @minute))
  } else if @guests.find_where(guest => guest.visit(@minute).stage() == :shadow_here)
      is some(place) {
    page.write(@guests[place].tell_shadow(Remark(line), @minute))
  }

  @pass_minute(edit page)
  @wait_for_company(edit page)
  @prompt(edit page)
}

fn Game.open_evening(edit self, edit page: Page) {
  @evening += 1
  @minute = 0

  // Yesterday's first guest goes to the back, so that everyone has a turn at an empty door. The
  // Chancellor is always last.
  if not @guests.is_empty() {
    first = @guests.remove(0)
    @guests.push(first)
  }

  for who in Dignitary.all {
    if who.first_evening == @evening { @guests.push(Guest(who)) }
  }

  @guests.sort_by(guest => guest.who() == :chancellor)
  for place, edit guest in @guests { guest.expect_at(place * minutes_between_guests) }
  page.write(narrator.evening_opens(@evening))
  @announce_events(edit page)
}

fn Game.pass_minute(edit self, edit page: Page) {
  @minute += 1
  @announce_events(edit page)
}

fn Game.announce_events(self, edit page: Page) {
  for guest in @guests {
    if guest.visit(@minute).event() is some(event) {
      page.write(narrator.announce(event, guest, @minute))
    }
  }
}

// Runs the clock until someone is at the door, which may not be until the next evening.
fn Game.wait_for_company(edit self, edit page: Page) {
  if @is_evening_over() {
    page.write(narrator.evening_closes)
    @open_evening(edit page)
    return
  }

  start = @minute
  var arrivals = Page {}
  while not @has_company() { @pass_minute(edit arrivals) }
  if @minute > start { page.write(narrator.quiet_spell(@minute - start)) }
  page.paragraphs.append(arrivals.paragraphs)
}

fn Game.has_company(self) -> Bool {
  @guests.any(guest => guest.visit(@minute).stage() is :owner_here | :shadow_here)
}

fn Game.is_evening_over(self) -> Bool {
  // The door is never locked on a shadow that's still to come.
  claim if result {
    every guest in @guests { @minute >= guest.arrives + 10 }
  }

  @guests.all(guest => guest.visit(@minute).stage() is :over | :united)
}

fn Game.prompt(self, edit page: Page) { page.write("[{narrator.clock(@minute)}]") }
