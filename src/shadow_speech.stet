// Puts a shadow's arrivals and replies into words.
import ./cast { Dignitary }
import ./owner { Owner }
import ./script { ShadowVoice }
import ./shadow { Reply, Shadow }

// An owner who got away stayed for less than ten minutes.
const number_words: List<Text> = [
  "no", "one", "two", "three", "four", "five", "six", "seven", "eight", "nine",
]

// `owner` is as tonight's talk left them.
pub fn arrival(shadow: Shadow, owner: Owner) -> Text {
  proved require owner.stay < 10

  var paragraphs: List<Text> = [first_words(shadow, owner)]
  if shadow.regard == :offended { return paragraphs[0] }
  if owner.needs_keepsake() { paragraphs.push(script.bell.wanted) }
  if shadow.has_keepsake {
    paragraphs.push(script.of(owner.who).keepsake.carried)
  } else if owner.needs_keepsake() {
    paragraphs.push(reminder(owner.who))
  }

  paragraphs.join("\n\n")
}

fn first_words(shadow: Shadow, owner: Owner) -> Text {
  proved require owner.stay < 10

  voice = script.of(owner.who).shadow
  if shadow.visits == 1 {
    return "{voice.entrance} {if owner.told > 0 { advice(owner) } else { voice.slip }}"
  }

  greeting = match shadow.regard {
    :offended =>
      return `"I am not speaking to you," it says. "Not until you're sorry. This doesn't count."`
    _ if shadow.was_ignored_last_time =>
      `"You hadn't a word for me last time," it says. "I'm used to it."`
    :indifferent => "It nods to you, and leans on the doorpost."
    :fond => "It saw you from the bottom step, and has been waving ever since."
  }

  "{greeting} {advice(owner)}"
}

// Says why the owner got away tonight.
fn advice(owner: Owner) -> Text {
  proved require owner.stay < 10

  part = script.of(owner.who)
  he = owner.who.he
  if owner.regard == :offended {
    """
      "I walked into what you said, and it was still warm. Say you're sorry tomorrow, and {he}'ll
      come round. Then try {part.tale.subject}."
      """
  } else if owner.is_doubting {
    """
      "You had {number_words[owner.stay]} minutes, and then {he} felt a fool, and you left it there!
      That was the moment to bring up {part.pride.point}."
      """
  } else if owner.told > 0 {
    promise: Text = if owner.needs_keepsake() { "" } else { ", and {he}'ll never get away" }
    """
      "That was {number_words[owner.stay]} minutes! I saw coat-tails! It's {part.tale.subject}, all
      right. Only keep asking about the last thing {he} said{promise}."
      """
  } else {
    """
      "Missed again. I tell you, {he} would stand here all night for {part.tale.subject}."
      """
  }
}

// Puts its replies to one remark together.
pub fn answer_all(take replies: List<Reply>, shadow: Shadow, owner: Owner) -> Text {
  replies.dedup()  // A second kindness may draw the very secret that the remark goes on to ask for.
  is_leaving = replies.has(:takes_leave)
  paragraphs = replies.map(reply => {
    if is_leaving { answer_on_leaving(reply, shadow, owner) } else { answer(reply, shadow, owner) }
  })

  paragraphs.join("\n\n")
}

// On its way indoors, it neither settles down nor invites another line.
fn answer_on_leaving(reply: Reply, shadow: Shadow, owner: Owner) -> Text {
  pleased = script.of(owner.who).shadow.leaving_pleased
  match reply {
    :is_comforted | :has_told_all => pleased

    // A goodbye is never heard with a question, so it was a kindness that drew this secret.
    :confides(_) => "{pleased}\n\n{answer(reply, shadow, owner)}"
    else => answer(reply, shadow, owner)
  }
}

// `shadow` is as the remark left it.
pub fn answer(reply: Reply, shadow: Shadow, owner: Owner) -> Text {
  who = owner.who
  voice = script.of(who).shadow
  keepsake = script.of(who).keepsake
  match reply {
    :confides(:pride) => voice.on_pride
    :confides(:sore_spot) => voice.on_sore_spot
    :confides(:boredom) => voice.on_boredom
    :has_told_all => `
      "That's all I have on the subject of my better half. Ask about me, if you like, or say good
      night and I'll be getting on."
      `
    :explains_subject => voice.on_subject
    :muses => voice.on_itself
    :hands_over => "{keepsake.entrusted}\n\n{directions(who)}"
    :declines if shadow.regard == :offended => """
      It puts the {keepsake.name} behind its back, where you can still see it. "After what you said?
      I should want an apology before anything else."
      """
    :declines => """
      It holds the {keepsake.name} a little closer. "I couldn't give it to just anyone. A bit of
      kindness first, perhaps. Nobody ever says 'Have a seat' to me."
      """
    :has_no_keepsake if owner.has_keepsake => """
      "The {keepsake.name}? The {who.title} has it, thanks to you. I hardly know what to do with my
      hands."
      """
    :has_no_keepsake => reminder(who)
    :is_comforted => "{voice.comforted} {hint(shadow, who)}"
    :is_hurt => "{voice.hurt} It looks as if it would take an apology."
    :sulks => `"I know all sorts of things," it tells the doorpost, "for people who say sorry."`
    :forgives => """
      "That's all right. Nothing leaves a mark on me for long." {hint(shadow, who)}
      """
    :takes_leave => `"Good night, doorkeeper. Same time tomorrow, plus ten."`
    :is_puzzled(times_before) => "{puzzlement(voice, times_before)} {hint(shadow, who)}"
  }
}

fn reminder(who: Dignitary) -> Text {
  "\"You have the {script.of(who).keepsake.name}, remember. I gave it to you.\" {directions(who)}"
}

// Says how to give the keepsake back.
fn directions(who: Dignitary) -> Text {
  keepsake = script.of(who).keepsake
  """
    It lowers its voice. "At first {who.he}'ll be too proud to own it. {keepsake.moment} Then say,
    'Here is your {keepsake.name}'."
    """
}

fn puzzlement(voice: ShadowVoice, times_before: Size) -> Text {
  match times_before % 3 {
    0 => voice.puzzled
    1 => `"You must make allowances. I only ever get the outline of things."`
    else => `"I expect I'll understand that in about ten minutes."`
  }
}

fn hint(shadow: Shadow, who: Dignitary) -> Text {
  suggestion = match shadow.next_secret() {
    some(:pride) => "Ask me what {who.he} is proud of."
    some(:sore_spot) => "Ask me what you must never say."
    some(:boredom) => "Ask me what {who.he} finds boring."
    none => "Try {script.of(who).tale.subject} tomorrow. Or say good night, and I'll be getting on."
  }

  "It leans closer. \"{suggestion}\""
}
