// Games of any lines at all, checked from what they print.
import ../cast { Dignitary, Holder }
import ../command
import ../game { Session, play_to_win }
import ../testing/prose { printed }
import ../script

table Line       | text: Str {
  silence        | ""
  nonsense       | "xyzzy"
  help           | "help"
  insult         | "You old fool"
  sore_spots     | "pond, tower, comet, puppet"
  mixed          | "You wonderful fool"
  apology        | "sorry"
  subjects       | "ducks, sandcastles, breakfast, rabbits"
  urging         | "go on"
  denial         | "no"
  praise         | "courage, dome, arithmetic, promise"
  work           | "How is work?"
  weather        | "Is it raining?"
  court          | "How is the King?"
  about_them     | "Tell me about yourself"
  bare_question  | "What?"
  cheer          | "Good job"
  farewell       | "goodbye"
  to_shadow      | "Shadow, do sit down"
  rude_to_shadow | "Shadow, go away"
  request        | "Shadow, what are you carrying?"
  kind_request   | "Shadow, have a seat. May I have it?"
  keepsakes      | "eggshell, starfish, slipper, candle"
  one_moment     | "One moment, please"
  to_admiral     | "Admiral"
  to_chancellor  | "Chancellor"
}

type Run = Int where 1 <= it <= 10
type Step = repeat(Line, Run) | say(Line) | play_well(Run) | type_anything(Text)

fn minute_of(text: Str) -> Int { text[2..4].to_int() else panic("not a time") }

// Checks that the prompt is true to the announcements: an owner has been held since they arrived.
fn Session.check_prompt(self) {
  [time, title, status, ..] = @all[@all.size - 1][1..].split_text(" | ").list() else return
  if not status.starts_with("held ") { return }
  arrival = @news().last_where(item => item.ends_with("The {title} arrives"))
    else panic("the listener was never announced")
  held = minute_of(time) - minute_of(arrival)
  expect [1, 2, 3, 4].any(spare => status.starts_with("held {held} of 10, {spare} to spare"))
}

// Checks that each keepsake has moved just as the last page says, and only toward its owner.
fn Session.check_keepsakes(self, before: [Holder]) {
  for who in Dignitary.all {
    keepsake = script.of(who).keepsake
    is_entrusted = @last.contains(printed(keepsake.entrusted))
    is_given = @last.contains(printed(keepsake.cherished))
    is_meeting = @last.contains("The {who.title}'s shadow slides into place")
    if is_entrusted { expect before[Int(who)] == :shadow }
    if is_given { expect before[Int(who)] == :you }
    if is_meeting and who == :chancellor { expect before[Int(who)] == :owner }
    expect @holders()[Int(who)]
      == if is_given or is_meeting {
        :owner
      } else if is_entrusted {
        :you
      } else {
        before[Int(who)]
      }
  }
}

// Says the line, and checks from the printed page alone that it took one minute.
fn Session.say_timed(edit self, line: Str) {
  if @is_won() { return }
  before = minute_of(@all[@all.size - 1][1..])
  holders = @holders()
  @say(line)
  @check_prompt()
  @check_keepsakes(holders)
  if @last.contains("EVENING ~") or @last.ends_with("THE END") { return }
  idle = match @last.cut_text("The step is empty for ").1 {
    some(rest) => rest.cut(' ').0.to_int() else panic("not a number")
    none => 0
  }

  expect minute_of(@all[@all.size - 1][1..]) == before + 1 + idle
}

// Checks one evening's news against the spec: each arrival is followed by just one shadow, ten
// minutes later, which slides into place unless its owner has left.
fn check_shadows(news: [Text]) {
  arrivals = news.filter(item => item.ends_with(" arrives"))
  expect news.count(item => item.ends_with("trudges up") or item.ends_with("into place"))
    == arrivals.size
  for arrival in arrivals {
    owner = arrival[6..].trim_suffix(" arrives")
    due = minute_of(arrival) + 10
    departure = news.first_where(item => item.ends_with("{owner} sweeps on"))
    if departure is some(left) { expect minute_of(left) < due }
    manner = if departure is none { "slides into place" } else { "trudges up" }
    expect news.has("7:{due}. {owner}'s shadow {manner}")
  }
}

// Checks from the printed text that they agree to wait at most once a visit, and grow restless only
// on the third line of a wait.
fn check_waits(paragraphs: [Text], who: Dignitary) {
  agreement = printed(script.of(who).manner.will_wait)
  var lines_since: Int? = none
  for text in paragraphs {
    if text.contains("The {who.title} arrives") { lines_since = none }
    if text.starts_with("[") { lines_since = lines_since.map(lines => lines + 1) }
    if text == "The {who.title} is growing restless." { expect lines_since == 2 }
    if text == agreement {
      expect lines_since is none
      lines_since = 0
    }
  }
}

test "whatever you say, lines take a minute, shadows take ten, and you can still win" (
  steps: List<Step>,
) {
  set_time_limit(120s)
  var session = Session.new()
  for step in steps {
    match step {
      :repeat(line, times) => for _ in 0..times { session.say_timed(line.text) }
      :say(line) => session.say_timed(line.text)
      :play_well(minutes) => for _ in 0..minutes {
        if not session.is_won() { session.say_timed(session.best_line()) }
      }
      :type_anything(text) => if command.parse(text) != :quit { session.say_timed(text) }
    }
  }

  if not session.is_won() { expect play_to_win(session.game) == :won }
  session.play_well(200)
  expect session.is_won()
  expect session.given_back() == Dignitary.all.filter(who => {
    cherished = printed(script.of(who).keepsake.cherished)
    session.all.any(text => text.starts_with(cherished))
  })

  for who in Dignitary.all { check_waits(session.all, who) }
  var evening = List<Text>()
  for item in session.news() {
    if item.starts_with("7:00") { check_shadows(replace(edit evening, [])) }
    evening.push(item)
  }

  check_shadows(evening)
}

test "after a week of offending and boring everybody, you can still win" {
  var session = Session.new()
  while session.evening() <= 7 {
    for line in ["How is work?", "You old fool", "Shadow, go away"] { session.say_timed(line) }
  }

  expect session.guests()
    .all(guest => guest.owner.regard == :offended and guest.shadow.regard == :offended)
  expect play_to_win(session.game) == :won
  session.play_well(200)
  expect session.is_won()
}
