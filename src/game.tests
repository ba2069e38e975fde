import ./cast { Holder }
import ./played/openings {
  admiral_doubting, chancellor_begun, chancellor_doubting, chancellors_tale, with_candle,
  with_eggshell,
}
import ./prose { printed }
import ./script

// A game, with all that it has printed, and what it printed last.
pub type Session { pub readonly game: Game, pub readonly all: List<Text>, pub readonly last: Text }

pub fn Session.new() -> Session {
  var page = Page()
  game = Game.new(edit page)
  Session { game, all: page.paragraphs, last: page.paragraphs.join("\n") }
}

// Begins a new game with these lines.
pub fn after(lines: [Str]) -> Session { after_goodbyes(0, lines) }

// Begins a new game by sending this many callers away, and then says these lines.
pub fn after_goodbyes(goodbyes: Size, lines: [Str]) -> Session {
  var session = Session.new()
  for _ in 0..goodbyes { session.say("goodbye") }
  session.say_all(lines)
  session
}

pub fn Session.say(edit self, line: Str) {
  var page = Page()
  @game.play(line, edit page)
  @last = page.paragraphs.join("\n")
  @all.append(page.paragraphs)
}

pub fn Session.say_all(edit self, lines: [Str]) {
  for line in lines { @say(line) }
}

pub fn Session.wait(edit self, minutes: Int) {
  for _ in 0..minutes { @say("") }
}

// Keeps silent until the game prints this.
pub fn Session.wait_for(edit self, text: Str) {
  for _ in 0..100 {
    if @last.contains(text) { return }
    @say("")
  }

  panic("the game never printed that")
}

// What a player would say who had learned everything.
pub fn Session.best_line(self) -> Text {
  listener = @listener()
  Guest { owner, shadow, .. } = @guest(listener.who)
  lacks_candle = listener.who == :chancellor and shadow.has_keepsake
  if listener.form == :shadow and lacks_candle { return line_for_candle(shadow) }
  if listener.form == :shadow or lacks_candle { return "Good night" }
  part = script.of(listener.who)
  if owner.regard == :offended { return "I am sorry" }
  if owner.told == 0 { return "Tell me about {part.tale.subject}" }
  if owner.is_doubting { return "I admire {part.pride.point}" }
  if listener.who == :chancellor and owner.would_take_keepsake() { return "Here is your candle" }
  "What about {part.tale.passages[owner.told - 1].hook}?"
}

pub fn Session.play_well(edit self, minutes: Int) {
  for _ in 0..minutes {
    if not @game.is_won() { @say(@best_line()) }
  }
}

// Returns the first sentence of each paragraph that begins with the time.
pub fn Session.news(self) -> List<Text> {
  @all.filter(text => text.starts_with("7:")).map(text => "7:{text[2..6]}{text[6..].cut('.').0}")
}

// Returns who has each keepsake.
pub fn Session.holders(self) -> List<Holder> {
  Dignitary.all.map(who => match @game.guests.first_where(guest => guest.who() == who) {
    some(guest) => guest.holder(@game.minute)
    none => if @game.united.has(who) { Holder.owner } else { Holder.shadow }
  })
}

pub fn Session.guests(self) -> [Guest] { @game.guests }
pub fn Session.evening(self) -> Size { @game.evening }
pub fn Session.is_won(self) -> Bool { @game.is_won() }
pub fn Session.carried(self) -> List<Dignitary> { @game.carried() }
pub fn Session.given_back(self) -> List<Dignitary> { @game.given_back() }

pub fn Session.listener(self) -> Caller { @game.listener else panic("nobody is listening") }
pub fn Session.guest(self, who: Dignitary) -> Guest { @game.guests[@game.place_of(who)] }

test "the Chancellor's shadow gives the candle to someone who has been kind" {
  var session = after_goodbyes(5, [])
  expect session.last.contains("The Chancellor's shadow trudges up")
  expect session.last.contains("a stub of nursery candle")
  session.say("What are you carrying?")
  expect session.last.contains("A bit of kindness first")
  expect session.last.ends_with("[7:29 | Chancellor's shadow | 4 to spare]")
  for line in ["Have a seat", "May I have the candle?"] { session.say(line) }
  expect session.last.contains("It makes over the candle")
  expect session.last.ends_with("[7:31 | Chancellor's shadow | 4 to spare]")
  session.say("notes")
  expect session.last.contains(
    "on the Chancellor: Loves rabbits on the wall. You have his candle.)"
  )
}

test "a hurt shadow wants an apology, and then a kindness, for the candle" {
  var session = after_goodbyes(5, ["Have a seat", "You idiot", "May I have the candle?"])
  expect session.last.contains("I should want an apology")
  for line in ["sorry", "Have a seat", "May I have the candle?"] { session.say(line) }
  expect session.last.contains("It makes over the candle")
  expect session.last.ends_with("[7:34 | Chancellor's shadow | 1 to spare]")
}

test "one line can be kind and ask, and takes one minute" {
  session = after_goodbyes(5, ["May I have the candle? Do sit down"])
  expect session.last.contains("I'll take a recess") and session.last.contains("It makes over")
  expect session.last.ends_with("[7:29 | Chancellor's shadow | 6 to spare]")
}

test "a shadow mentions its keepsake on arriving, unless it's offended or has parted with it" {
  who = each(Dignitary.all)
  (line, mentions_it) = each(("hello", true), ("You idiot", false), ("Sit. Hand it over", false))
  arrival = "The {who.title}'s shadow trudges up"
  glimpse = printed(script.of(who).keepsake.carried)
  var session = Session.new()
  session.wait_for(arrival)
  expect session.last.contains(glimpse)
  session.say("Shadow, {line}")
  session.wait_for(arrival)
  expect session.last.contains(glimpse) == mentions_it
}

test "the Admiral takes her eggshell for two minutes, and her tale waits" {
  var session = with_eggshell()
  session.say_all(["ducks", "Pomfret", "mutiny", "terms", "You are brave", "", ""])
  expect session.last.ends_with("[7:16 | Admiral | held 7 of 10, 2 to spare]")
  session.say("I have your eggshell")
  expect session.last.contains("keeping something whole") and session.last.contains("as the egg")
  expect session.last.ends_with("[7:17 | Admiral | held 8 of 10, 3 to spare]")
  session.say("egg")
  expect session.last.contains("the Grand Review")
}

test "a keepsake is theirs for good, even if they then get away" {
  var session = with_eggshell()
  session.say_all(["ducks", "Pomfret", "mutiny", "terms", "No", "eggshell", "goodbye", "goodbye"])
  session.say("What are you carrying?")
  expect session.last.contains("The Admiral has it, thanks to you")
  session.wait_for("The Admiral arrives")
  session.say_all(["Admiral, ducks", "Pomfret", "mutiny", "terms", "No", "eggshell"])
  expect session.last.contains("You've lost me")
}

test "the Chancellor disowns the candle at first, and hears it as a word of his tale" {
  var session = with_candle()
  session.say("Here is your candle")
  expect session.last.contains("no knowledge of any candle")
  expect session.last.contains("when I have made a full statement, and you have settled my doubts")
  expect session.last.ends_with(
    "[7:28 | Chancellor | held 1 of 10, 2 to spare | also here: shadow]"
  )
  session.say_all(["rabbit", "Why a candle?"])
  expect session.last.contains("had measles")
  expect session.last.ends_with(
    "[7:30 | Chancellor | held 3 of 10, 3 to spare | also here: shadow]"
  )
  expect session.carried() == [:chancellor]
}

test "you can carry several keepsakes overnight, and are told whose each is" {
  var session = after_goodbyes(2, ["Sit. Hand it over", "goodbye", "goodbye", "goodbye"])
  session.say_all(["Sit. Hand it over", "You idiot", "goodbye"])
  expect session.last.contains("TUESDAY")
  for (line, answer) in [
    ("Is this your eggshell?", "Try the Admiral."),
    ("Here is your candle", "Try the Chancellor."),
    ("Here is your starfish", "no load-bearing part"),
  ] {
    session.say(line)
    expect session.last.contains(answer)
  }

  expect session.last.contains("7:03. The Royal Architect sweeps on")
  expect session.carried() == [:admiral, :chancellor]
}

test "without his candle, the Chancellor says why he can't stay, and leaves at the bell" {
  var session = after_goodbyes(3, chancellors_tale)
  expect session.last.contains("I can't wait out the bell without my candle")
  session.say_all(["shriek", "argument", "practice"])
  expect session.last.ends_with("[7:26 | Chancellor | held 8 of 10, 1 to spare]")
  session.say("Ulm")
  expect session.last.contains("7:27. The Chancellor sweeps on. It has been nine minutes")
  expect session.last.contains("the bell rings")
  session.wait_for("7:28. The Chancellor's shadow trudges up")
  expect session.last.contains("until he has his candle back")
  expect not session.last.contains("never get away")
}

test "with his candle, the Chancellor stays, and the ceremony honors you" {
  var session = with_candle()
  session.say_all(chancellors_tale)
  session.say("shriek")
  expect session.last.ends_with("[7:33 | Chancellor | held 6 of 10, 3 to spare]")
  session.say("Here is your candle")
  expect session.last.contains("Let them ring")
  expect session.last.ends_with("[7:34 | Chancellor | held 7 of 10, 4 to spare]")
  session.say_all(["argument", "practice", "Ulm"])
  expect session.last.contains("7:37. The Chancellor's shadow slides into place")
  expect session.last.contains("Keeper of the Tenth Minute")
}

test "an offended Chancellor takes the candle only after an apology" {
  var session = with_candle()
  session.say_all(chancellors_tale)
  session.say("You idiot")
  var mended = copy session
  session.say("Here is your candle")
  expect session.last.starts_with("\"Relations are suspended")
  expect session.last.ends_with("[7:34 | Chancellor | held 7 of 10, 1 to spare]")
  expect session.carried() == [:chancellor]

  mended.say_all(["sorry", "Here is your candle"])
  expect mended.last.contains("Let them ring")
  expect mended.last.ends_with("[7:35 | Chancellor | held 8 of 10, 2 to spare]")
}

test "the ninth minute isn't too late for the candle, but it's no use in your pocket" {
  var session = with_candle()
  session.say_all(chancellors_tale)
  session.say_all(["shriek", "argument", "practice"])
  var in_time = copy session
  in_time.say_all(["candle", ""])
  expect in_time.last.contains("7:37. The Chancellor's shadow slides into place")

  session.say("Ulm")
  expect session.last.contains("the bell rings")
  expect session.last.contains("until he has his candle back")
  expect session.last.contains("You have the candle, remember")
}

test "the bell doesn't ring for a Chancellor who leaves at nine in doubt" {
  var session = after_goodbyes(3, ["You kept your word", "rabbit", "Tilly", "rash", "bell"])
  session.wait(4)
  expect session.last.contains("7:27. The Chancellor sweeps on. \"Adjourned")
}

test "nor for one who leaves sooner, or who has his candle" {
  (sixth_line, minutes) = each(("", 8), ("candle", 9))
  var session = with_candle()
  session.say_all(chancellors_tale)
  session.say(sixth_line)
  session.wait(minutes - 7)
  session.say("goodbye")
  expect session.last.contains("7:{27 + minutes}. The Chancellor sweeps on. \"Adjourned")
  expect session.last.contains("until he has his candle back") == (sixth_line != "candle")
}

test "once he has had his candle, the bell never troubles him again" {
  var session = with_candle()
  session.say_all(chancellors_tale)
  session.say_all(["candle", "goodbye", "goodbye"])
  session.wait_for("The Chancellor arrives")
  session.say_all(chancellors_tale)
  expect session.last.contains("held 5 of 10, 4 to spare") and not session.last.contains("notice")
  session.say_all(["shriek", "argument", "practice", "Ulm", "letter"])
  expect session.last.contains("Keeper of the Tenth Minute")
}

// Asks the Architect to wait at 7:10 on Monday, and spends the next minute on the Admiral's shadow.
fn aside() -> Session {
  after(["goodbye", "hello", "One moment, please", "Shadow, have a seat"])
}

test "the Architect waits while you get the eggshell" {
  var session = after(["goodbye", "hello", "One moment, please"])
  expect session.last.contains("Every good design has a gap")
  expect session.last.ends_with(
    "[7:11 | Royal Architect | held 2 of 10, 2 to spare | also here: shadow]"
  )
  session.say_all(["Shadow, have a seat", "May I have the eggshell?", "Architect, sandcastles"])
  expect session.carried() == [:admiral]
  expect session.last.ends_with(
    "[7:14 | Royal Architect | held 5 of 10, 3 to spare | also here: shadow]"
  )
}

test "when the wait runs out he grows restless, and his patience runs on from where it was" {
  var session = aside()
  session.say("May I have the eggshell?")
  expect session.last.contains("The Royal Architect is growing restless.")
  session.say("What is she proud of?")
  expect session.last.ends_with("[7:14 | Admiral's shadow | 3 to spare | also here: architect]")
  session.say("What must I never say?")
  expect session.last.contains("7:15. The Royal Architect sweeps on")
  expect session.all.count(text => text.contains("restless")) == 1
}

test "a line to him ends the wait, and he declines to wait again" {
  var session = aside()
  session.say("Architect, hello")
  expect session.last.ends_with(
    "[7:13 | Royal Architect | held 4 of 10, 1 to spare | also here: shadow]"
  )
  session.say("Just a moment")
  expect session.last.contains("Two is a ruin")
  expect session.last.contains("7:14. The Royal Architect sweeps on")
  expect not session.all.any(text => text.contains("restless"))
}

test "asking with nobody there uses nothing up, and an empty line ends a wait but a command doesn't" {
  var session = after(["goodbye", "Excuse me"])
  expect session.last.contains("no load-bearing part")
  expect session.last.ends_with(
    "[7:10 | Royal Architect | held 1 of 10, 2 to spare | also here: shadow]"
  )
  session.say("Excuse me")
  expect session.last.contains("Every good design has a gap")
  session.say(each("notes", "help"))
  expect session.last.ends_with("held 3 of 10, 2 to spare | also here: shadow]")
  session.say("")
  expect session.last.ends_with(
    "[7:13 | Royal Architect | held 4 of 10, 1 to spare | also here: shadow]"
  )
}

test "an offended Architect only wants an apology" {
  var session = after(["goodbye", "sandcastles", "You idiot", "One moment, please"])
  expect session.last.contains("until it says it is sorry")
  expect session.last.ends_with(
    "[7:12 | Royal Architect | held 3 of 10, 1 to spare | also here: shadow]"
  )
}

test "a longer line only begins like a request" {
  session = after(["goodbye", "sandcastles", "One moment, what recipe?"])
  expect session.last.contains("Eight parts sand")
  expect session.last.ends_with(
    "[7:11 | Royal Architect | held 2 of 10, 4 to spare | also here: shadow]"
  )
}

test "the Architect waits while the Admiral meets her shadow, and goes on waiting alone" {
  var session = after(["ducks", "Pomfret", "mutiny", "terms", "You are brave"])
  session.say_all(["egg", "review", "Lieutenant", "lessons", "Architect, just a minute"])
  expect session.last.contains("Every good design has a gap")
  expect session.last.contains("7:10. The Admiral's shadow slides into place")
  expect session.last.ends_with("[7:10 | Royal Architect | held 1 of 10, 3 to spare]")
  session.say_all(["notes", "help"])
  expect session.last.ends_with("restless.\n[7:12 | Royal Architect | held 3 of 10, 3 to spare]")
}

test "the Chancellor waits while you get the slipper, and can still be held" {
  var session = with_candle()
  session.say_all(["rabbit", "Bear with me", "Shadow, have a seat", "May I have the slipper?"])
  session.say("Chancellor, Tilly")
  expect session.carried().has(:astronomer) and session.last.contains("had measles")
  expect session.last.ends_with(
    "[7:32 | Chancellor | held 5 of 10, 4 to spare | also here: shadow]"
  )
  session.say_all(["rash", "bell", "You kept your word", "Here is your candle", "shriek"])
  expect session.last.contains("7:37. The Chancellor's shadow slides into place")
}

test "a shadow isn't asked to wait" {
  session = after(["goodbye", "hello", "Shadow, one moment"])
  expect session.last.ends_with("[7:11 | Admiral's shadow | 4 to spare | also here: architect]")
  expect session.guests().all(guest => not guest.owner.has_agreed_to_wait)
}

test "an empty line to the shadow doesn't end the wait" {
  var session = aside()
  session.say("")
  expect session.last.contains("growing restless")
}

test "he'll wait again the next evening" {
  var session = aside()
  session.wait_for("WEDNESDAY")
  session.wait_for("The Royal Architect arrives")
  session.say_all(["hello", "One moment"])
  expect session.last.contains("Every good design has a gap")
}

test "a wait is no way round the Architect's doubt" {
  var session =
    after(["goodbye", "sandcastles", "recipe", "client", "dome", "One moment", "notes", "notes"])
  expect session.last.ends_with("restless.\n[7:16 | Royal Architect | held 7 of 10, 2 to spare]")
  session.wait_for("7:18. The Royal Architect sweeps on")
  session.wait_for("7:19. The Royal Architect's shadow trudges up")
}

test "nor round the Chancellor's bell" {
  var session = with_candle()
  session.say_all(chancellors_tale)
  session.say("One moment")
  expect session.last.contains("A short recess is granted")
  session.say_all(["notes", "notes", "notes"])
  expect session.last.contains("7:36. The Chancellor sweeps on. It has been nine minutes")
}

// Gets three passages into the Astronomer Royal's tale on Tuesday, and keeps the Admiral's shadow
// at the door until 7:27.
fn astronomer_in_company() -> Session {
  var session = after_goodbyes(2, ["Have a seat"])
  session.wait_for("The Astronomer Royal arrives")
  session.say_all(["breakfast", "accident", "smell", "Shadow, have a seat"])
  session
}

test "someone in doubt wants an answer, and will still wait once they have had it" {
  var session = astronomer_in_company()
  session.say_all(["Astronomer, butter", "One moment"])
  expect session.last.ends_with("held 6 of 10, 2 to spare | also here: shadow]")
  session.say_all(["No", "One moment"])
  expect session.last.contains("I shall appear stationary")
}

test "someone who can't stay past nine minutes leaves in the middle of a wait" {
  var session = astronomer_in_company()
  session.say_all(["Astronomer, your sums are perfect", "", "", "One moment"])
  expect session.last.ends_with(
    "[7:26 | Astronomer Royal | held 8 of 10, 1 to spare | also here: shadow]"
  )
  session.say("notes")
  expect session.last.contains("7:27. The Astronomer Royal sweeps on")
  session.say("notes")
  expect session.last.contains("7:28. The Astronomer Royal's shadow trudges up")
  expect not session.all.any(text => text.contains("restless"))
}

test "two can wait at once, and a wait's minutes count toward a meeting" {
  var session = astronomer_in_company()
  session.say_all(["Astronomer, butter", "No", "", "One moment", "notes", "Chancellor, one moment"])
  expect session.last.contains("7:28. The Astronomer Royal's shadow slides into place")
  session.say_all(["notes", "notes"])
  expect session.last.ends_with("[7:30 | Chancellor | held 3 of 10, 3 to spare]")
  expect session.all.filter(text => text.contains("restless"))
    == ["The Chancellor is growing restless."]
}
