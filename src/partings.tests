// What a shadow says as it's sent indoors, whatever has gone before.
import ./cast { Dignitary }
import ./guest { Guest }
import ./remark { Remark }
import ./script
import ./testing/moods { new_pair, telling, with_shadow_told }
import ./testing/prose { printed }

const good_night = `"Good night, doorkeeper. Same time tomorrow, plus ten."`
const kindnesses: List<Text> = ["Thank you", "Have a seat", "You look splendid", "Sorry"]
const requests: List<Text> = ["", "Hand it over"]

// A shadow has used each of these to settle down, or to invite another line.
const lingering: List<Text> = [
  "stay", "stop a while", "stool", "anchor", "stretches out", "sits down", "recess", "ask me",
  "ask about", "say good night",
]

// Every line is said in the shadow's first minute, so that none uses up its rest.
fn say(edit guest: Guest, line: Str) -> Text {
  guest.tell_shadow(Remark(line), 10).split_text("\n\n").map(text => printed(text)).join("\n")
}

fn was_sent_in(guest: Guest) -> Bool { guest.caller(11) is none }

// Returns the pair with the keepsake in each of its three places.
fn with_keepsake_anywhere(who: Dignitary) -> List<Guest> {
  guest = new_pair(who)
  var entrusted = with_shadow_told(guest, ["Have a seat. Hand it over"])
  entrusted.expect_at(0)
  var owner = telling(who, 4)
  expect owner.respond(:keepsake(who), 0) == :takes_keepsake
  [guest, entrusted, Guest { ..entrusted, owner }]
}

// Returns the pair with each number of secrets told, before and after the visit's first kindness,
// and with the shadow fond of you or not, but never offended.
fn unoffended(who: Dignitary) -> List<Guest> {
  treatments: List<List<Text>> = [[], ["Have a seat"], ["Have a seat", "You idiot", "Sorry"]]
  var guests = List<Guest>()
  for guest in with_keepsake_anywhere(who) {
    for secrets in 0..=3 {
      for treatment in treatments {
        lines = List.filled(secrets, "go on") + treatment
        guests.push(with_shadow_told(guest, lines.map(line => line[..])))
      }
    }
  }

  guests
}

fn in_every_mood(who: Dignitary) -> List<Guest> {
  unoffended(who).flat_map(guest => [guest, with_shadow_told(guest, ["You idiot"])])
}

fn lingers(answer: Str) -> Bool { lingering.any(words => answer.lower_ascii().contains(words)) }

// Returns how the shadow first shows that a kind goodbye has pleased it.
fn pleasure(who: Dignitary) -> Text {
  var guest = copy with_keepsake_anywhere(who)[0]
  say(edit guest, "Thank you, good night").lines()[0]
}

test "a shadow that's sent indoors never talks of staying, or invites another line" {
  who = each(Dignitary.all)
  line = "{each([""] + kindnesses)}. {each(requests)}. Good night"
  var guests = in_every_mood(who)
  for edit guest in guests {
    is_apology = guest.shadow.regard == :offended and line.contains("Sorry")
    answer = say(edit guest, line)
    expect was_sent_in(guest) == not is_apology
    if was_sent_in(guest) { expect not lingers(answer) and answer.ends_with(good_night) }
  }
}

test "a shadow that's sent indoors never talks of staying, whatever else the line holds" (
  who: Dignitary,
  mood: Size,
  before: Text,
  rest: Text,
) {
  guests = in_every_mood(who)
  var guest = copy guests[mood % guests.size]
  answer = say(edit guest, "{before}. Thank you, good night. {rest}")
  expect not (was_sent_in(guest) and lingers(answer))
}

test "a kind goodbye pleases a shadow, and otherwise gives and does just what its parts would" {
  who = each(Dignitary.all)
  kindness = each(kindnesses)
  request = each(requests)
  voice = script.of(who).shadow
  secrets = [voice.on_pride, voice.on_sore_spot, voice.on_boredom].map(secret => printed(secret))
  for guest in unoffended(who) {
    var apart = copy guest, expected: List<Text> = [pleasure(who)]
    drawn = say(edit apart, kindness)
    if secrets.has(drawn) { expected.push(drawn) }
    if request != "" { expected.push(say(edit apart, request)) }
    expected.push(say(edit apart, "Good night"))

    var together = copy guest
    expect say(edit together, "{kindness}. {request}. Good night") == expected.join("\n")
    expect together.shadow == apart.shadow and together.page(10) == apart.page(10)
  }
}

test "each shadow has its own words of pleasure at a kind goodbye" {
  expect Set.of(Dignitary.all.map(who => pleasure(who))).size == Dignitary.all.size
}

test "a shadow shows no parting pleasure at a kindness alone, a goodbye alone, or while offended" {
  who = each(Dignitary.all)
  line = "{each("Thank you", "Good night", "Thank you. Good night")}. {each(requests)}"
  var guests = in_every_mood(who)
  for edit guest in guests {
    is_pleased = guest.shadow.regard != :offended and line.contains("Thank you. Good night")
    expect say(edit guest, line).contains(pleasure(who)) == is_pleased
  }
}
