// The Astronomer Royal, who once had breakfast.
import ../script { Keepsake, Manner, Meeting, Passage, Pride, Script, ShadowVoice, Tale, Temper }
import ../vocabulary { Vocabulary }

pub const part = Script { manner, tale, temper, pride, shadow, keepsake, meeting }

const manner = Manner {
  names: Vocabulary("astronomer royal, astronomer, ottoline vane, ottoline, vane"),
  entrance: `
    She has just got up, and walks with her head tipped back, steering by Orion. There is something
    sticky and orange on her cuff. "Is this the door? I can give it three minutes of arc."
    `,
  return_visit: `"The doorkeeper, in just the same position as last night. A fixed object. Yes?"`,
  exit: `"I am due to set," she says, and passes behind a pillar.`,
  greeting: `"Is it evening? It always is, when I look. Have you anything else to report?"`,
  work: "the stars",
  work_words: Vocabulary(`
    star, sky, moon, planet, telescope, astronomy, constellation, orion, observatory, galaxy, space,
    eclipse, orbit, universe, work, job
    `),
  on_work: `"They are dots, doorkeeper. I have looked into it thoroughly." Her eyes begin to close.`,
  on_weather: `"Cloud is when I can't work, and clear is when I must." Her eyes begin to close.`,
  on_court: `"The King is a large body with a number of small ones going round it. Quite regular."`,
  on_shadows: `
    "Mine has been predicted, but never observed. I should have to stay still for ten minutes, and
    I know of only one subject with that much gravity."
    `,
  on_self: `
    "Dame Ottoline Vane. I have no outside interests. Everything I study is outside." Her stomach
    rumbles. "Do you know what people do in the mornings?"
    `,
  on_lost_property: `"That object is not in my orbit. It goes round somebody else."`,
  will_wait: `
    "I once waited eleven years for a smudge. Go along, I shall appear stationary." She tips her head
    back, and does.
    `,
  wont_wait_again: `
    "I stand still only once in each orbit, and you have had it. Observe me while you can."
    `,
  puzzled: [
    `
      "I can't resolve that, even squinting. Try my shadow, which rises ten minutes after me. It
      will tell you what I would rather discuss."
      `,
    `
      "Too faint to classify." She notices her cuff, and thoughtfully licks it. "People never ask an
      astronomer about mornings."
      `,
    `
      "That is a nebula, not a remark. Name one definite object. One that is found near toast, if
      you want my attention."
      `,
  ],
}

const tale = Tale {
  subject: "breakfast",
  subject_words: Vocabulary(`
    breakfast, toast, marmalade, morning, jam, porridge, sticky, cuff
    `),
  subject_itself: Vocabulary("breakfast"),
  passages: [
    Passage(
      "the accident",
      `
        Her head comes slowly down until, for the first time, she is looking at you. "Breakfast!
        Then you've heard of it. I go to bed at five, you know. I had thought it was a legend. I
        discovered it by accident."
        `,
    ),
    Passage(
      "the smell",
      `
        "I was locked out, on the ninth of May, in my slippers. The sky went a color I had no number
        for. I supposed it was the end of the world, and then from the baker's there came a smell."
        `,
    ),
    Passage(
      "the butter",
      `
        "They take bread, which is already cooked, and they cook it again! The audacity! The baker's
        widow sat me down in front of some, and I watched what it did to the butter."
        `,
    ),
    Passage(
      "the boiled egg",
      `
        "It vanishes, and yet it is still there. I have a paper coming out. And I had hardly got my
        breath when she brought, in a small cup made for no other purpose, a boiled egg."
        `,
    ),
    Passage(
      "the soldiers",
      `
        "One knocks, and lifts off the top, and there is a sun in it. A whole sun, at a distance of
        eleven inches! All my life I've been too far from things. And then she showed me the
        soldiers."
        `,
    ),
    Passage(
      "the jar",
      `
        "Strips, doorkeeper. For dipping. I touched a star with one, and ate it. I believe I wept,
        because the widow gave me a napkin and something to take home in a jar."
        `,
    ),
    Passage(
      "the last spoonful",
      `
        "Marmalade. Hold it to a candle, and it's the ninth of May, with bits in. I take a very
        little each night, to check my results. I am down to the last spoonful."
        `,
    ),
    Passage(
      "the widow's invitation",
      `
        "I can't simply buy more. It wouldn't be the same experiment. And there was a note under the
        lid, which I have been studying for months. It may be an invitation."
        `,
    ),
    Passage(
      "the alarm clock",
      `
        "It says, 'Come again, we do it every day.' Every day, doorkeeper! Can that be right?" She
        looks at you, and sees that it is. "Then I shall need to borrow an alarm clock."
        `,
    ),
  ],
}

const temper = Temper {
  sore_spot: "comet",
  sore_words: Vocabulary(`comet, overdue`),
  stung: `
    "My comet is not eleven years late. It has been detained. That was a cruel thing to bring up,
    and you might say you are sorry."
    `,
  insulted: `
    "You have just become a great deal more distant. You might say you are sorry."
    `,
  unsure: `
    "It has a bright side and a dark side, and I can't tell how you meant that." She squints at you
    with each eye in turn.
    `,
  cold: `
    She turns her dark side to you. "This eclipse is total, and will last until there is an
    apology."
    `,
  forgiving: `
    "Oh, well. On the scale I work at, it was extremely small. There, I've lost sight of it."
    `,
  offended_return: `
    She is several degrees colder than the night. "Two minutes. I am expecting an apology, and I am
    used to waiting."
    `,
  fond_return: `
    She lights up from one side, like the moon. "It's you! I have allowed an extra minute for you."
    `,
}

const pride = Pride {
  point: "her arithmetic",
  praise_words: Vocabulary(`
    arithmetic, calculation, mathematics, maths, mathematician, sums, accurate, accuracy, precise,
    precision, exact, numbers
    `),
  glowing: `
    "My sums are never out," she agrees, pinkly. "It's the sky that makes mistakes." She settles
    into a closer orbit.
    `,
  doubt: `
    Her face clouds over. "You knew about toast already. Everyone does, don't they? Sixty years old,
    and three medals. You think I'm absurd."
    `,
  still_doubting: `
    "That isn't what I asked." She is beginning to recede. "Absurd or not? People used to admire my
    arithmetic."
    `,
  plain_words: `
    "One object at a time, please. I could make out 'Your sums are excellent' with the naked eye."
    `,
  reassured: `"You don't?" The cloud passes. "Then I'll tell you the rest."`,
  delighted: `
    "I did work out the area of the slice," she says, clearing rapidly. "To six places. Thank you."
    `,
}

const shadow = ShadowVoice {
  entrance: `
    It is very faint, having been brought up on starlight, and it is carrying its shoes.
    `,
  slip: `
    "Six hundred stairs to the telescope, and she's on her way down when I get there. She doesn't
    care for stars. It's breakfast she thinks about. She had one, once."
    `,
  on_subject: `
    "Breakfast. It was the only time I've been out in the sun, and I was thirty feet long. Mention
    it, and then ask about each new thing as she comes to it."
    `,
  on_pride: `
    "Her arithmetic. She knows nothing whatever about life, and she's afraid it shows. When she
    clouds over, tell her how good her sums are."
    `,
  on_sore_spot: `
    "The comet. She predicted it for eleven years ago last Tuesday. There was a band. Don't bring it
    up."
    `,
  on_boredom: `
    "Stars, the moon, all that. It's like asking a cook about peelings. And the weather, which is
    only what gets in front of them."
    `,
  on_itself: `
    "She says that the stars we see are all years out of date, and that it doesn't make them any
    less lovely. I like to think she means me a bit."
    `,
  comforted: `
    You turn up the lamp for it, and it grows quite dark with pleasure. "Oh, I've got knees! How
    kind. I'll stay and enjoy them."
    `,
  leaving_pleased: `
    It grows quite dark with pleasure, right out to the edges. "How kind. I shall set now, but you
    may notice an afterglow."
    `,
  hurt: `"Oh," it says, and fades until you can hardly tell it from the step.`,
  puzzled: `"That went straight through me. Most things do."`,
}

const keepsake = Keepsake {
  name: "slipper",
  words: Vocabulary("slipper"),
  carried: `
    One carpet slipper dangles from its finger. "She has been going about in the other since May, and
    puts it down to the curve of the Earth. You might ask me for it."
    `,
  entrusted: `
    It lets go of the slipper, which comes down into your hands by a long ellipse. "I did try it on.
    It was like living in a cathedral."
    `,
  moment: "Wait until her face clouds over, and you have told her how good her sums are.",
  disowned: `
    "A slipper? I have no record of it." She hides one foot behind the other. "It might become
    visible when I have told you something, and clouded over, and you have cleared me up. Not before."
    `,
  cherished: `
    She puts it on, and for the first time in months stands level. "There's a crumb in the toe. I was
    wearing this when I found out that the night has another side. It's the only instrument that ever
    took me anywhere."
    `,
  honor: `
    For the discovery of one slipper, a small, steady star near the Pole is given your name. It has
    never been seen to leave its post.
    `,
}

const meeting = Meeting {
  ceremony: `
    First contact is at the left heel, and totality follows a second later. The Astronomer Royal,
    who has never before had a reason to look down, does so, and notes the time.

    "Madam," she says, with a deep curtsy, "in the name of the Observatory and all the peoples of
    the Earth: we had hoped that there was someone out there."

    "Madam," says the shadow, "I come in peace. I have been getting your light for sixty years, and
    I should like to say that it has been very much appreciated."

    She confers on it the Order of the Meridian, and it confers on her a pair of gloves that she
    dropped in her youth. A joint expedition is announced, to the baker's, at dawn. Overhead, eleven
    years late and noticed by neither of them, a comet goes quietly by.
    `,
  afterward: `
    The Astronomer Royal and her shadow pass by on their way to bed, like anybody else, with crumbs
    on them both.
    `,
}
