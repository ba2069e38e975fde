// The Chancellor, who owes his sister a rabbit.
import ../script {
  Bell, Keepsake, Manner, Meeting, Passage, Pride, Script, ShadowVoice, Tale, Temper,
}
import ../vocabulary { Vocabulary }

pub const part = Script { manner, tale, temper, pride, shadow, keepsake, meeting }

const manner = Manner {
  names: Vocabulary("chancellor, your excellency"),
  entrance: `
    He is thin and gray, and signs things as he climbs, with a secretary bent double for a desk. Two
    fingers of his free hand stick up, like ears. "You have three minutes. So had the ambassador."
    `,
  return_visit: `"The doorkeeper. I have had a file opened on you. It is thin. Proceed."`,
  exit: `"Adjourned," he says, and is gone in a small gale of paper.`,
  greeting: `"Your good wishes are noted, and will be answered in due course. Next item."`,
  work: "affairs of state",
  work_words: Vocabulary(`
    tax, taxes, budget, treasury, treaty, treaties, law, politics, policy, government, state,
    council, parliament, money, economy, paper, paperwork, ambassador, kingdom, work, job
    `),
  on_work: `"I refer you to the answer I have been giving since I was thirty." He looks at his watch.`,
  on_weather: `"The weather is not my department. It is the only thing that isn't. I rather like it."`,
  on_court: `"I know what everyone at court has done. It is never interesting." He looks at his watch.`,
  on_shadows: `
    The pen stops. "My shadow and I have not been able to find a date." The two fingers twitch. "I
    once had a use for it. You would have to ask me what."
    `,
  on_self: `
    "The Chancellor has no interests. He has declared them all." His two raised fingers prick up,
    and listen. "Pay no attention to the animal."
    `,
  on_lost_property: `"Wrong department. I can't so much as initial that."`,
  will_wait: `
    "A short recess is granted." He caps his pen, and the secretary straightens up, by stages.
    `,
  wont_wait_again: `
    "You have had your recess. The motion for a second is denied, and this sitting continues."
    `,
  puzzled: [
    `
      "That is not in a form this office can accept. Apply to my shadow, in ten minutes. It is the
      source of all our leaks."
      `,
    `
      "Returned for clarification." He sees you looking at his two raised fingers, and folds them
      away. "It is not an animal. Nobody has ever asked if it is an animal."
      `,
    `
      "Redraft it, doorkeeper. One plain question. If it concerned something with long ears, I
      should be obliged to answer in full."
      `,
  ],
}

const tale = Tale {
  subject: "rabbits on the wall",
  subject_words: Vocabulary(`
    rabbit, bunny, bunnies, hare, ear, finger, animal, hand shadow, shadow play, shadow show,
    shadowgraphy, what use, was the use, use it for, use for it, use your shadow
    `),
  subject_itself: Vocabulary("rabbit"),
  passages: [
    Passage(
      "Tilly",
      `
        The pen stops. The secretary, unbidden, lies down. "The rabbit," says the Chancellor. "One
        makes it with the hand, so, before a candle. I can also do a goose and a bishop. I learned
        them for Tilly."
        `,
    ),
    Passage(
      "something rash",
      `
        "My sister. She was five, and had measles, and nothing to look at but the nursery wall. I
        was eight, and already very busy. I put my head in, between lessons, and told her something
        rash."
        `,
    ),
    Passage(
      "the bell",
      `
        "I said, 'You shall have a rabbit.' I gave her my word. I lit the candle and held up my
        hand, and we waited for the shadow. I managed nine minutes. Then they rang the bell."
        `,
    ),
    Passage(
      "the shriek",
      `
        "It was for Latin, and I went. One did. I have been going when the bell rang ever since. But
        I was on the stairs, a minute later, when from the nursery there came a shriek."
        `,
    ),
    Passage(
      "the argument",
      `
        "Of joy. It had come, she said, all by itself, on the empty wall, and stayed nine minutes,
        and washed its face. I never taught it to wash its face. We have had fifty years of
        argument."
        `,
    ),
    Passage(
      "my practice",
      `
        "I maintain that it was the fever. She maintains that I am a goose. But I should like to be
        ready, in case, and so I have never let a day go by without practice."
        `,
    ),
    Passage(
      "the Peace of Ulm",
      `
        "Under the table, chiefly. All through the budget. I am told that ten minutes after I leave
        any room, there is laughter in it. It seems that is how we got the Peace of Ulm."
        `,
    ),
    Passage(
      "Tilly's letter",
      `
        "Both armies' envoys, alone with a lamp and not speaking, and along the wall comes my
        bishop. They had signed by supper. Everyone has seen my work but me. And now I've had a
        letter from Tilly."
        `,
    ),
    Passage(
      "the granddaughter",
      `
        "Her granddaughter has the measles. She asks if I could spare an afternoon." Inside the
        palace, a bell begins to ring. The Chancellor listens to it with interest, and stays where
        he is.
        `,
    ),
  ],
}

const temper = Temper {
  sore_spot: "puppet",
  sore_words: Vocabulary(`puppet, puppetry, puppeteer, marionette`),
  stung: `
    "One does not say 'puppet' to a Chancellor. The newspapers have seen to it already. You will
    submit an apology."
    `,
  insulted: `
    "Take that down," he tells the secretary, "and underline it. You will submit an apology,
    doorkeeper."
    `,
  unsure: `
    "The motion is both for and against, and I can't tell how you meant that." The secretary leaves
    a blank.
    `,
  cold: `
    "Relations are suspended," he says, not looking up. "The usual form of words is 'I am sorry.'"
    `,
  forgiving: `
    "An apology with no conditions attached. I have never seen one before. Strike the record; we are
    at peace."
    `,
  offended_return: `
    "Your file has thickened, doorkeeper. Two minutes. Item one is your apology."
    `,
  fond_return: `
    He lifts the pen a full inch from the page. "Doorkeeper. I have cancelled a duke, and have an
    extra minute."
    `,
}

const pride = Pride {
  point: "keeping his word",
  praise_words: Vocabulary(`
    your word, his word, my word, promise, promised, honor, honour, honorable, honourable, honest,
    honesty, integrity, trust, trustworthy, faithful, reliable , you kept, kept it, didnt break, not
    break, never broke, havent broken, got her rabbit, did come, rabbit came
    `),
  glowing: `
    "I have kept every promise I ever made," he says, "with one doubtful case." He lets a whole
    document go by unsigned.
    `,
  doubt: `
    The hand goes behind his back. "So the first undertaking I ever gave, I walked out on, with a
    minute to go. And I govern a kingdom. You think me a fraud, don't you?"
    `,
  still_doubting: `
    "People say soothing things to me all day, and it is no use." He reaches for the pen. "I gave
    her my word. Either I kept it, or I am a fraud."
    `,
  plain_words: `
    "Resubmit it in plain terms. 'You kept your word' would be in order."
    `,
  reassured: "He considers your submission, and allows it.",
  delighted: `
    He is silent for longer than he has been in years. "She did get her rabbit," he says. "That is
    so. Let it be minuted."
    `,
}

const shadow = ShadowVoice {
  entrance: `
    It is the most tired thing you have ever seen. One of its hands is a rabbit.
    `,
  slip: `
    "Forgive the hand. He does it under the table, and I get it ten minutes later, in front of
    bishops. Rabbits on the wall: that's all he's ever wanted to talk about. Ask him about the
    rabbit."
    `,
  on_subject: `
    "The rabbit. He makes it, but I'm the one who has to be it, and he has never seen it once. Ask,
    and then take up each point as he raises it. He likes to be cross-examined."
    `,
  on_pride: `
    "He keeps his word. It's all he has instead of hobbies. Ordinary compliments slide off him, so
    when he falters, tell him that he kept his promise."
    `,
  on_sore_spot: `
    "Don't say puppet. I know, it's the natural word. But he's in politics."
    `,
  on_boredom: `
    "Taxes, treaties, anything with a seal on it. And court gossip, since he has read it all in
    advance."
    `,
  on_itself: `
    "I have attended every great occasion of the age, just as they were stacking the chairs." The
    rabbit washes its face. "That bit is my own. Don't tell him."
    `,
  comforted: `
    It has to ask you to repeat that. Then it sits down, in installments. "Fifty-eight years in
    public life, and you are the first. I'll take a recess."
    `,
  leaving_pleased: `
    It bows, in installments, and the rabbit's ears go up. "Most gratifying. That shall go in the
    record. The House rises, on a vote of thanks."
    `,
  hurt: `
    "I get what's left of the insults meant for him," it says. "I've not had one of my own before."
    The rabbit's ears go down.
    `,
  puzzled: `"I'm afraid I only follow the Chancellor, and not very closely."`,
}

const keepsake = Keepsake {
  name: "candle",
  words: Vocabulary("candle"),
  carried: `
    It is carrying a stub of nursery candle, at arm's length, as you might a tiger. "He dropped it on
    the stairs, fifty years ago. You might ask me for it."
    `,
  entrusted: `
    It makes over the candle, and the rabbit witnesses the transfer. "Nine minutes burned, and the
    rest as new. I was born by that, you know. Keep it dry."
    `,
  moment: "Wait until he falters, and you have told him that he kept his promise.",
  disowned: `
    "This office has no knowledge of any candle." The two fingers strain toward it. "Submit it again
    when I have made a full statement, and you have settled my doubts. Not before."
    `,
  cherished: `
    He puts down the pen, and takes it. "That is the very one. I blew it out myself, and I have
    always known that there was a minute left in it." He stands it on the secretary. "Let them ring.
    I have a prior engagement."
    `,
  honor: `
    He lights the candle from your lamp, and gives the rabbit the minute that it was owed. Then, for
    bringing it back, he creates you Keeper of the Tenth Minute, with the right to ignore bells.
    `,
}

pub const bell = Bell {
  warning: `
    He glances at the palace. "I must give notice, however. It will ring at nine minutes, as it did
    then, and I can't wait out the bell without my candle. I dropped it that day. I suppose that my
    shadow picked it up."
    `,
  exit: `
    It has been nine minutes, and deep in the palace the bell rings. He is eight years old. "Not
    without my candle," he says wretchedly, and goes, with a minute left.
    `,
  wanted: `
    "It's the bell that does it," says the shadow. "He won't stay past nine minutes, for anyone,
    until he has his candle back."
    `,
}

const meeting = Meeting {
  ceremony: `
    It climbs the last step, straightens what would be its collar, and takes its place at his heels.
    The secretary gets up and announces it, with all its titles, which are the same as the
    Chancellor's but lower.

    "Your Excellency," says the Chancellor, "this government regrets the delay."

    "Your Excellency," says the shadow, "my people have always regarded it as a misunderstanding
    between neighbors. I am empowered to resume full relations. Is there any other business?"

    "One item," says the Chancellor. He asks if you would be so good as to hold the lamp. He turns
    back his cuff, and faces the great white wall of the palace, and puts up two fingers, not quite
    steadily.

    And there is the rabbit. At once. It looks at him, and it washes its face.

    "Oh," says the Chancellor. "Tilly was right."
    `,
  afterward: `
    There is a notice on the Chancellery door: GONE TO SEE A CHILD ABOUT A RABBIT. The kingdom is
    running beautifully.
    `,
}
