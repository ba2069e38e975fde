// The words for comings and goings, and for everything else that nobody in the story says.
import ./caller { Caller }
import ./cast { Dignitary }
import ./guest { Guest }
import ./owner_speech
import ./script
import ./shadow_speech
import ./visit { Event, Visit, shadow_delay }

pub const introduction = `
  KEEP THE CHANCELLOR TALKING

  In this capital, shadows run ten minutes late. Ordinary people stand still now and then, and think
  nothing of it. The great have never stood still in their lives, and have never met their own.

  You keep the door of the White Palace: nine hundred rooms, four hundred steps and one stool. Every
  evening the great sweep past you, and ten minutes later their shadows come limping after. You have
  decided to do something about it.

  Type what you say, in plain words, and try to hold someone in talk for ten minutes. Each line
  takes a minute, even "help", or "notes" for your pocket-book. "quit" ends the game.
  `

pub const help = `
  You spend a minute with the Standing Orders for Doorkeepers.

  1. A shadow comes ten minutes after its owner. If the owner is still here, they meet. If not, it
  will tell you what its owner loves, and more if you ask.

  2. Bring up that subject next evening, and then ask about whatever they have just said. Mind their
  pride, and keep off what bores them. "Sorry" mends anything.

  3. When two are at the door, begin with a name to turn to the other, as in "Shadow, do sit down".
  An empty line lets a minute pass, and "good night" sends someone on their way.

  4. The great drop keepsakes, and their shadows pick them up. Be kind to a shadow, and ask what it
  is carrying. Once you have settled the owner's doubt, name the thing to give it back, and win two
  minutes. The Chancellor won't stay past nine without his.

  5. If someone else is at the door, "One moment, please" asks a dignitary to wait for three
  minutes, or until you next speak to them. They'll do it once a visit, unless offended or in doubt.
  `

pub const blank_pocket_book = "You spend a minute with your pocket-book, which is blank."

pub const leaving_early =
  "You hang up the keys. Somewhere on the steps, a shadow is still climbing."

const weekdays: List<Text> = [
  "MONDAY", "TUESDAY", "WEDNESDAY", "THURSDAY", "FRIDAY", "SATURDAY", "SUNDAY",
]

// Each evening begins at seven.
pub fn clock(minute: Size) -> Text { "{7 + minute / 60}:{(minute % 60).zero_pad(2)}" }

pub fn evening_opens(evening: Int) -> Text {
  require evening >= 1

  "~ ~ ~ {weekdays[(evening - 1) % weekdays.size]} EVENING ~ ~ ~"
}

pub fn glimpse(who: Dignitary) -> Text { script.of(who).meeting.afterward }

pub const evening_closes = "That is everyone. You bolt the door, and put the stool away."

pub fn quiet_spell(minutes: Int) -> Text { "The step is empty for {minutes.with_noun("minute")}." }

pub fn announce(event: Event, guest: Guest, minute: Size) -> Text {
  proved require guest.has_event(event, minute)

  title = guest.who().title
  news = match event {
    :owner_arrives => "The {title} arrives. {owner_speech.arrival(guest.owner)}"
    :owner_leaves => "The {title} sweeps on. {owner_speech.departure(guest.owner)}"
    :shadow_arrives =>
      "The {title}'s shadow trudges up. {shadow_speech.arrival(guest.shadow, guest.owner)}"
    :shadow_leaves => "The {title}'s shadow limps indoors."
    :they_meet => "The {title}'s shadow slides into place. {ceremony(guest)}"
  }

  announcement = "{clock(minute)}. {news}"
  if event == :they_meet and owner_speech.rest_of_tale(guest.owner) is some(rest) {
    return "{rest}\n\n{announcement}"
  }

  announcement
}

fn ceremony(guest: Guest) -> Text {
  communique = match (guest.owner.regard, guest.shadow.regard) {
    (:offended, _) | (_, :offended) => "pardons the doorkeeper for certain remarks, which it lists"
    (_, :fond) => "thanks the doorkeeper, at the shadow's insistence, for being kind to the tired"
    else => "thanks the doorkeeper, without whom both parties would have been on time"
  }

  """
    {script.of(guest.who()).meeting.ceremony}

    {presentation(guest)}

    A joint statement {communique}.
    """
}

fn presentation(guest: Guest) -> Text {
  who = guest.who()
  keepsake = script.of(who).keepsake
  if guest.owner.has_keepsake { return keepsake.honor }
  if guest.shadow.has_keepsake {
    return """
      The shadow hands over the {keepsake.name} itself, having carried it all this way. The
      {who.title} takes it with a very odd expression, and you feel that you have missed a story.
      """
  }

  """
    You hand over the {keepsake.name}, which has been in your pocket all this time. It is received as
    lost property, and signed for. In talk, it might have meant more.
    """
}

// `given_back` is how many keepsakes you gave back in talk.
pub fn ending(evenings: Size, given_back: Size) -> Text {
  """
    That is all of them. It has taken you {evenings.with_noun("evening")}.

    Nothing in the capital begins on time any more, and nobody can find that it matters. The great
    are seen standing about on corners, asking after things. The four of them and their four shadows
    have taken to sitting on your step at sunset, all pointing the same way.

    {reckoning(given_back)}

    You bolt the door. "That was nicely done," says someone at your heels, who has been there all
    along, because you have always had the time. You walk home together.

    THE END
    """
}

fn reckoning(given_back: Size) -> Text {
  count = match given_back {
    0 => "none"
    1 => "one"
    2 => "two"
    3 => "three"
    else => return feast_of_keepsakes
  }

  """
    You gave back {count} of four keepsakes. There is more to find: every shadow was carrying
    something, and each thing had a story, for a doorkeeper who was kind and chose the moment.
    """
}

const feast_of_keepsakes = `
  You gave back all four keepsakes, and tonight they have brought them. The Chancellor stands his
  candle in the Admiral's eggshell. The Royal Architect sets that on the starfish, for a plinth, and
  the Astronomer Royal holds up her slipper to keep off the wind. By that one small light, four
  shadows go up the wall of the White Palace, as tall as the dome, and not one of them is
  late. Somewhere inside, a bell rings for a long time, and gives up.
  `

pub fn restless(who: Dignitary) -> Text { "The {who.title} is growing restless." }

pub fn turn_to(caller: Caller) -> Text { "You turn to the {caller.title()}." }

pub fn prompt(minute: Size, listener: Caller, visit: Visit, others: [Caller]) -> Text {
  require visit.stage() is :owner_here | :shadow_here

  held = if listener.form == :owner { "held {visit.elapsed} of {shadow_delay}, " } else { "" }
  also = others.map(other => " | also here: {other.name()}").join("")
  "[{clock(minute)} | {listener.title()} | {held}{visit.to_spare()} to spare{also}]"
}

expect clock(0) == "7:00"
expect clock(65) == "8:05"
