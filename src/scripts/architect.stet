// The Royal Architect, who builds sandcastles.
import ../script { Keepsake, Manner, Meeting, Passage, Pride, Script, ShadowVoice, Tale, Temper }
import ../vocabulary { Vocabulary }

pub const part = Script { manner, tale, temper, pride, shadow, keepsake, meeting }

const manner = Manner {
  names: Vocabulary("royal architect, architect, lucan plumb, lucan, plumb"),
  entrance: `
    He is mostly scarf, and he is measuring your doorway before he has reached it. His shoes crunch
    faintly. "Too narrow. Who built this? Oh. I did. Be brief."
    `,
  return_visit: `"The doorkeeper. I remember: you spoil the symmetry. Well?"`,
  exit: `He goes in. Some time later, so does the end of his scarf.`,
  greeting: `"Good evening. A serviceable porch of a remark. Is there a house behind it?"`,
  work: "the palace",
  work_words: Vocabulary(`
    palace, architecture, building, marble, column, pillar, stair, staircase, step, room, roof,
    door, doorway, design, plan, blueprint, wing, work, job
    `),
  on_work: `"Nine hundred rooms, and I am asked about every one. It is white. It is large." He sags.`,
  on_weather: `"Dry, with a light wind off the coast. Good for certain materials. Never mind which."`,
  on_court: `"The King wants another ballroom. He has mislaid the last one. Must we?" He sags.`,
  on_shadows: `
    "I put shadows in all my drawings, and I have never had time to check one. I should need to be
    kept in one spot, by a really absorbing subject."
    `,
  on_self: `
    "Sir Lucan Plumb. I live for my art, and if anyone says that they saw me on a beach, it was a
    different man, with a beard."
    `,
  on_lost_property: `"A nice piece of work, but it belongs to some other building."`,
  will_wait: `
    "By all means. Every good design has a gap in it." He settles down to wait, and measures your
    stool.
    `,
  wont_wait_again: `
    "Another gap? One is a window, doorkeeper. Two is a ruin. No, I must have the rest of you now."
    `,
  puzzled: [
    `
      "That remark has no load-bearing part. Consult my shadow, ten minutes behind. It knows what I
      care for, and has no discretion whatever."
      `,
    `
      "I can't find the way into that sentence." He empties a little heap of yellow grit from his
      cuff, and pats it square. "Nobody asks what I do at the seaside."
      `,
    `
      "Simplify, doorkeeper! One plain question, on one plain thing. A thing made with a bucket, let
      us say."
      `,
  ],
}

const tale = Tale {
  subject: "sandcastles",
  subject_words: Vocabulary(`
    sandcastle, sand, castle, beach, beaches, seaside, bucket, spade, grit
    `),
  subject_itself: Vocabulary("sandcastle"),
  passages: [
    Passage(
      "the recipe",
      `
        The measuring tape runs back into its case. "Sandcastles," he says, "are the only serious
        architecture. Every Sunday, at Little Wimble, in a false beard. Anyone can pile the stuff
        up. The secret is the recipe."
        `,
    ),
    Passage(
      "the client",
      `
        "Eight parts sand to one of sea, and you pat it as you would a horse. I have put up six
        hundred that way, and only once been obliged to satisfy a client."
        `,
    ),
    Passage(
      "the crab's complaint",
      `
        "A crab. He moved in while I was doing the battlements. I have built for three kings, and
        none of them went over the premises so thoroughly. Then he came out and made a complaint."
        `,
    ),
    Passage(
      "the rival",
      `
        "He pinched me until I understood. The gates all faced forward, and he goes sideways! Thirty
        years, and I had never asked how anyone walks. I was rebuilding when I noticed my rival."
        `,
    ),
    Passage(
      "Agnes's moat",
      `
        "Agnes. She is six. No training, no theory, one red spoon. She looked at my work for a long
        time, eating a bun, and said that it wanted a moat."
        `,
    ),
    Passage(
      "the flag",
      `
        "She was right, damn her. We went into partnership. By four o'clock we had nine courtyards,
        a seaweed garden and a sideways ballroom, and we lacked only a flag."
        `,
    ),
    Passage(
      "the tide",
      `
        "We used the beard. It flew magnificently. People came down from the promenade and took
        their hats off. And then at ten past six, as arranged, came the tide."
        `,
    ),
    Passage(
      "what Agnes whispered",
      `
        "It went in at the moat, and through every room in order, like a perfect guest. The only
        visitor who ever saw the whole of anything I made. Then it was all smooth, and Agnes
        whispered something."
        `,
    ),
    Passage(
      "next Sunday",
      `
        "She said, 'Now there's room for the next one.'" He looks up at nine hundred rooms of
        everlasting marble. "Nobody will ever say that about this. We start at nine on Sunday."
        `,
    ),
  ],
}

const temper = Temper {
  sore_spot: "tower",
  sore_words: Vocabulary(`tower, crooked, tilt, lean, leaning`),
  stung: `
    He goes as white as his work. "The East Tower does not lean. It is listening for something. I
    knew you would get round to it, and you will kindly apologize."
    `,
  insulted: `
    "I could have this door bricked up, you know, with you in it. You will kindly apologize."
    `,
  unsure: `
    "Half of it holds me up and half of it pulls me down, and I can't tell how you meant that." He
    tries it with the measuring tape.
    `,
  cold: `
    He addresses the lintel. "There is a draft here. It will go on being a draft until it says it is
    sorry."
    `,
  forgiving: `
    "Well. Everything settles, and a crack can be filled. We shall call it an original feature."
    `,
  offended_return: `
    The scarf is wound up to the eyes. "I have not forgotten. Two minutes, beginning with an
    apology."
    `,
  fond_return: `
    "My dear doorkeeper! I've been thinking you might have an alcove. I can spare an extra minute."
    `,
}

const pride = Pride {
  point: "his dome",
  praise_words: Vocabulary(`dome, cupola`),
  glowing: `
    "You've noticed the dome? People so seldom look up." He unwinds one turn of the scarf, like a
    man who might stay.
    `,
  doubt: `
    He stops, with both hands out like claws, and puts them in his pockets. "The Royal Architect,
    taking orders from a crab. You think it childish, don't you?"
    `,
  still_doubting: `
    "You are avoiding the question." The scarf is going back on. "Childish or not? I did build a
    rather good dome once, you know."
    `,
  plain_words: `
    "Take off the ornament. 'I admire your dome' would stand up by itself."
    `,
  reassured: `"No?" The hands come cautiously out again. "No. Quite right."`,
  delighted: `
    "The dome," he whispers, "is a bucket, upside down. You're the first to have seen the
    connection."
    `,
}

const shadow = ShadowVoice {
  entrance: `
    It has been folded over four hundred steps, and has not quite come out of the pleats.
    `,
  slip: `
    "He designed those, you know. Never gave me a thought. He doesn't even like marble. It's
    sandcastles with him. Get him on sandcastles, and you could lock up round him."
    `,
  on_subject: `
    "Sandcastles. I get to the beach in time to be buried. Raise the subject, and then pick up
    whatever he leaves lying at the end of a sentence."
    `,
  on_pride: `
    "The dome. It's the one thing that came out as he drew it, and nobody looks up. When he thinks
    he's made a fool of himself, admire the dome."
    `,
  on_sore_spot: `
    "Don't say tower. Not even a sand one. The East Tower leans, and he goes the long way round so
    as not to see it. I do the long way too."
    `,
  on_boredom: `
    "The palace, any part of it but the dome. And court gossip. He only knows those people as things
    that block a view."
    `,
  on_itself: `
    "I'm very good on a wall, at about four o'clock. Tall, you know; distinguished. He's the one man
    who would appreciate it, and he's always just left."
    `,
  comforted: `
    You fuss over it a little. It stretches out along the top step, and the pleats come out one by
    one. "Oh, that's level. That's lovely. I might stop a while."
    `,
  leaving_pleased: `
    It straightens with pleasure, until it is very nearly plumb. "Oh, that was well made. That will
    bear my weight all the way indoors."
    `,
  hurt: `
    "I may be flat," it says, "but I have feelings all the way to the edges." It goes and faces the
    wall.
    `,
  puzzled: `
    "Sorry, I only have the two dimensions, and that seemed to need a third."
    `,
}

const keepsake = Keepsake {
  name: "starfish",
  words: Vocabulary("starfish, star fish"),
  carried: `
    It has a dried starfish under one arm, like a portfolio. "Dropped out of the scarf, on step two
    hundred and six. You might ask me for it."
    `,
  entrusted: `
    It presents the starfish, and turns it until the best leg is toward you. "It's a relief, to be
    frank. It was the only part of me that stuck out."
    `,
  moment: "Wait until his hands go into his pockets, and you have admired the dome.",
  disowned: `
    "A starfish? Certainly not mine. I work in right angles." His fingers have begun to measure it.
    "Show me again when I have confessed something, and you have propped me up. Not before."
    `,
  cherished: `
    He holds it up to the lamp. "It was lying in my first courtyard, when I was five. Five wings, no
    corridors, and if one falls off it grows another. I have been trying to catch up ever since."
    It goes back into the scarf, over the heart.
    `,
  honor: `
    For the restoration of one starfish, the fortieth step is named after you, bench and all.
    `,
}

const meeting = Meeting {
  ceremony: `
    It unrolls across the top step like a red carpet, only gray, and meets his heels with a small
    click, like a good joint. The Royal Architect removes his scarf. This takes some time, and the
    guard presents arms throughout.

    "Sir," he says, bowing, "I have seen you in so many drawings. May I say that your proportions
    are superb?"

    "Sir," says the shadow, bowing up the wall, "they are after a design of your own. I have the
    honor to present my credentials, and a petition concerning the stairs."

    He reads it through, and turns pale. Then and there, on your stool, they sign the Treaty of the
    Handrail, which provides for a bench at every fortieth step and a ramp for those who go
    sideways. They hold the tape between them, and you cut it.
    `,
  afterward: `
    The Royal Architect and his shadow are trying out the new bench. They have been trying it since
    lunch.
    `,
}
