// Puts a dignitary's arrivals and replies into words.
import ./cast { Dignitary }
import ./owner { Owner, Reply }
import ./script { Passage }

pub fn arrival(owner: Owner) -> Text {
  part = script.of(owner.who)
  if owner.visits == 1 { return part.manner.entrance }
  greeting = match owner.regard {
    :offended => part.temper.offended_return
    :indifferent => part.manner.return_visit
    :fond => part.temper.fond_return
  }

  topic = owner.bored_with.last() else return greeting
  "{greeting} And then, warily: \"Not {part.manner.name_of(topic)} again, I hope.\""
}

pub fn departure(owner: Owner) -> Text {
  if owner.leaves_at_bell() { script.bell.exit } else { script.of(owner.who).manner.exit }
}

// `owner` is as the remark left them.
pub fn answer(reply: Reply, owner: Owner) -> Text {
  proved require if reply.has_passage() { owner.told > 0 }

  manner = script.of(owner.who).manner
  temper = script.of(owner.who).temper
  pride = script.of(owner.who).pride
  keepsake = script.of(owner.who).keepsake
  title = owner.who.title
  match reply {
    :begins_tale | :goes_on => latest_passage(owner).text
    :goes_on_unheard => """
      {latest_passage(owner).text}

      (But {owner.who.he} is edging away. To show that you are listening, pick up a name or a
      word that {owner.who.he} has just used.)
      """
    :is_puzzled(_) if owner.told > 0 => """
      "You've lost me, doorkeeper, and just as we were coming to {latest_passage(owner).hook}. You
      might ask about that."
      """
    :doubts => pride.doubt
    :still_doubts => pride.still_doubting
    :is_reassured => "{pride.reassured}\n\n{latest_passage(owner).text}"
    :is_delighted if owner.needs_keepsake() =>
      "{pride.delighted}\n\n{script.bell.warning}\n\n{latest_passage(owner).text}"
    :is_delighted => "{pride.delighted}\n\n{latest_passage(owner).text}"
    :glows => pride.glowing
    :shrugs_off_praise => """
      "Yes, yes. I am admired all day long. It's not the same as being asked about something one
      likes."
      """
    :takes_keepsake => with_place_in_tale(keepsake.cherished, owner)
    :disowns_keepsake => with_place_in_tale(keepsake.disowned, owner)
    :names_its_owner(whose) => with_place_in_tale(redirection(whose, owner), owner)
    :agrees_to_wait => manner.will_wait
    :declines_to_wait => with_place_in_tale(manner.wont_wait_again, owner)
    :is_insulted => temper.insulted
    :is_stung => temper.stung
    :asks_again if owner.regard == :offended => "{temper.unsure}\n\n{temper.cold}"
    :asks_again => "{temper.unsure} {pride.plain_words}"
    :stays_cold => temper.cold
    :forgives if owner.is_doubting => "{temper.forgiving}\n\n{pride.doubt}"
    :forgives => with_place_in_tale(temper.forgiving, owner)
    :needs_no_apology => `"What for? You've done nothing yet. Ask me something, and we shall see."`
    :greets => manner.greeting
    :chats(topic) | :is_bored(topic) => match topic {
      :work => manner.on_work
      :weather => manner.on_weather
      :court => manner.on_court
    }
    :is_bored_again(topic) => """
      "We have done {manner.name_of(topic)}, doorkeeper. I remember it distinctly. It felt like a
      fortnight."
      """
    :disowns_shadow => manner.on_shadows
    :drops_hint => manner.on_self
    :takes_leave => "You hold the door wide."
    :waits => "You say nothing. The {title} waits for it to be over."
    :is_puzzled(times_before) => manner.puzzled[times_before % manner.puzzled.size]
  }
}

// Someone who has stayed the ten minutes will never come back, so they finish the tale now.
pub fn rest_of_tale(owner: Owner) -> Text? {
  rest = script.of(owner.who).tale.passages[owner.told..]
  if rest.is_empty() or owner.regard == :offended { return none }
  passages = rest.map(passage => passage.text).join("\n\n")
  """
    The {owner.who.title} has forgotten the door altogether, and the rest comes out in a rush.

    {passages}
    """
}

fn redirection(whose: Dignitary, owner: Owner) -> Text {
  """
    {script.of(owner.who).manner.on_lost_property} The {owner.who.title} gives the
    {script.of(whose).keepsake.name} a second look. "Try the {whose.title}."
    """
}

// After an interruption, they say where the tale had got to.
fn with_place_in_tale(words: Str, owner: Owner) -> Text {
  if owner.told == 0 { return words }
  "{words} A pause. \"I believe we had got as far as {latest_passage(owner).hook}.\""
}

fn latest_passage(owner: Owner) -> Passage {
  proved require owner.told > 0

  script.of(owner.who).tale.passages[owner.told - 1]
}
