// A game in play, for the tests in played/ to drive and to look into.
import ./cast { Holder }
import ./script

// A game, with all that it has printed, and what it printed last.
pub type Session { pub readonly game: Game, pub readonly all: List<Text>, pub readonly last: Text }

pub fn Session.new() -> Session {
  var page = Page()
  game = Game.new(edit page)
  Session { game, all: page.paragraphs, last: page.paragraphs.join("\n") }
}

// Begins a new game with these lines.
pub fn after(lines: [Str]) -> Session { after_goodbyes(0, lines) }

// Begins a new game by sending this many callers away, and then says these lines.
pub fn after_goodbyes(goodbyes: Size, lines: [Str]) -> Session {
  var session = Session.new()
  for _ in 0..goodbyes { session.say("goodbye") }
  session.say_all(lines)
  session
}

pub fn Session.say(edit self, line: Str) {
  var page = Page()
  @game.play(line, edit page)
  @last = page.paragraphs.join("\n")
  @all.append(page.paragraphs)
}

pub fn Session.say_all(edit self, lines: [Str]) {
  for line in lines { @say(line) }
}

pub fn Session.wait(edit self, minutes: Int) {
  for _ in 0..minutes { @say("") }
}

// Keeps silent until the game prints this.
pub fn Session.wait_for(edit self, text: Str) {
  for _ in 0..100 {
    if @last.contains(text) { return }
    @say("")
  }

  panic("the game never printed that")
}

// What a player would say who had learned everything.
pub fn Session.best_line(self) -> Text {
  listener = @listener()
  Guest { owner, shadow, .. } = @guest(listener.who)
  lacks_candle = listener.who == :chancellor and shadow.has_keepsake
  if listener.form == :shadow and lacks_candle { return line_for_candle(shadow) }
  if listener.form == :shadow or lacks_candle { return "Good night" }
  part = script.of(listener.who)
  if owner.regard == :offended { return "I am sorry" }
  if owner.told == 0 { return "Tell me about {part.tale.subject}" }
  if owner.is_doubting { return "I admire {part.pride.point}" }
  if listener.who == :chancellor and owner.would_take_keepsake() { return "Here is your candle" }
  "What about {part.tale.passages[owner.told - 1].hook}?"
}

pub fn Session.play_well(edit self, minutes: Int) {
  for _ in 0..minutes {
    if not @game.is_won() { @say(@best_line()) }
  }
}

// Returns the first sentence of each paragraph that begins with the time.
pub fn Session.news(self) -> List<Text> {
  @all.filter(text => text.starts_with("7:")).map(text => "7:{text[2..6]}{text[6..].cut('.').0}")
}

// Returns who has each keepsake.
pub fn Session.holders(self) -> List<Holder> {
  Dignitary.all.map(who => match @game.guests.first_where(guest => guest.who() == who) {
    some(guest) => guest.holder(@game.minute)
    none => if @game.united.has(who) { Holder.owner } else { Holder.shadow }
  })
}

pub fn Session.guests(self) -> [Guest] { @game.guests }
pub fn Session.evening(self) -> Size { @game.evening }
pub fn Session.is_won(self) -> Bool { @game.is_won() }
pub fn Session.carried(self) -> List<Dignitary> { @game.carried() }
pub fn Session.given_back(self) -> List<Dignitary> { @game.given_back() }

pub fn Session.listener(self) -> Caller { @game.listener else panic("nobody is listening") }
pub fn Session.guest(self, who: Dignitary) -> Guest { @game.guests[@game.place_of(who)] }
