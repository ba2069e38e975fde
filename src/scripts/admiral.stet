// The Admiral, who keeps ducks.
import ../script { Keepsake, Manner, Meeting, Passage, Pride, Script, ShadowVoice, Tale, Temper }
import ../vocabulary { Vocabulary }

pub const part = Script { manner, tale, temper, pride, shadow, keepsake, meeting }

const manner = Manner {
  names: Vocabulary("admiral trounce, admiral, hesper trounce, hesper, trounce"),
  entrance: `
    She takes the steps three at a time, medals going like a dropped tray. There is a small white
    feather on her sleeve. "Door, there! Three minutes, and then I am wanted."
    `,
  return_visit: `"You again. Same door, I see. Report."`,
  exit: `"Time and tide," she says, and the medals clash away down the corridor.`,
  greeting: `"Evening. All well aloft and below. Is that the whole signal, or is there more?"`,
  work: "the navy",
  work_words: Vocabulary(`
    navy, naval, ship, warship, fleet, sea, ocean, sail, sailing, sailor, boat, battle, war, cannon,
    voyage, pirate, medal, work, job
    `),
  on_work: `"Ships," she says. "They are large, they are damp, and I have four hundred." She yawns.`,
  on_weather: `"I have been rained on in five oceans, doorkeeper. It was the same rain." She yawns.`,
  on_court: `"The King is sound, if low in the water. I have nothing against him. Next."`,
  on_shadows: `
    "My shadow? Somewhere astern, I'm told. I do not heave to for stragglers. It would take a very
    good conversation to make me."
    `,
  on_self: `
    "Hesper Trounce, Admiral. No private life whatever." Something in her pocket rattles, very like
    dried peas. "Those are for a colleague. A colleague with feathers."
    `,
  on_lost_property: `"That's not off any ship of mine, doorkeeper. Salvage goes to the owner."`,
  will_wait: `
    "Signal from another vessel? Very well, I shall heave to." She drops anchor by the boot scraper,
    and the medals come slowly to rest.
    `,
  wont_wait_again: `
    "I have hove to once tonight, doorkeeper. Twice, and I should get barnacles. Speak now."
    `,
  puzzled: [
    `
      "Can't read your flags, doorkeeper. If you want to know what I talk about, hail my shadow.
      It's ten minutes astern, and leaks like a basket."
      `,
    `
      "Say again? No, don't." She picks the feather off her sleeve, and pockets it tenderly. "Nobody
      ever asks me about anything with feathers on."
      `,
    `
      "Fog, doorkeeper. Pure fog. Ask me about one plain thing. Something that floats, for choice,
      and isn't a ship."
      `,
  ],
}

const tale = Tale {
  subject: "ducks",
  subject_words: Vocabulary(`
    duck, duckling, drake, mallard, bird, feather, poultry, waterfowl, quack, that floats,
    what floats
    `),
  subject_itself: Vocabulary("duck"),
  passages: [
    Passage(
      "Mrs Pomfret",
      `
        She stops so sharply that the medals carry on for a moment without her. "Ducks. Who told
        you? Eleven of them, on the Inland Sea, behind my kitchen. Ten are the finest crew I ever
        had. The other is Mrs Pomfret."
        `,
    ),
    Passage(
      "the mutiny",
      `
        "Mrs Pomfret is white, stout, and afraid of nothing. I have been stared at by pirates, and
        it was restful by comparison. It was she, of course, who led the mutiny."
        `,
    ),
    Passage(
      "the terms of surrender",
      `
        "It was about peas. I had cut the ration. At dawn they took the wheelbarrow, and by noon
        they held the whole lawn. I was two days in the potting shed before I asked for terms of
        surrender."
        `,
    ),
    Passage(
      "the egg",
      `
        "Peas twice daily, and the use of my bath. I signed. And next morning, by way of no hard
        feelings, she left an egg in my best hat."
        `,
    ),
    Passage(
      "the review",
      `
        "Well, one can't abandon an egg. I wore it under the hat for twenty-eight days, and never
        once nodded. It began tapping in the middle of the Grand Review."
        `,
    ),
    Passage(
      "the Lieutenant",
      `
        "Four hundred ships, all saluting, and my hat says peep. I told the King it was a new sort
        of whistle. That was the Lieutenant. He has had just the one difficulty since."
        `,
    ),
    Passage(
      "the swimming lessons",
      `
        "He wouldn't go in the water. Took me for his mother, you see, and he'd never seen me do
        it." She lowers her voice. "Forty years afloat, and I couldn't swim. We had to have
        lessons."
        `,
    ),
    Passage(
      "the far shore",
      `
        "Mrs Pomfret took us both. Every morning at five, in two feet of water, with the neighbors'
        curtains going. She bites, but she's fair. Last Sunday we struck out for the far shore."
        `,
    ),
    Passage(
      "the nine yards",
      `
        "Nine yards, doorkeeper! He got there first, and then he turned round and came back for me."
        She blows her nose like a ship in fog. "Best passage I ever made."
        `,
    ),
  ],
}

const temper = Temper {
  sore_spot: "pond",
  sore_words: Vocabulary(`pond, puddle, duckpond`),
  stung: `
    "Pond?" Every medal goes quiet. "It is the Inland Sea, doorkeeper. It is on the charts. I put it
    there. I shall want an apology."
    `,
  insulted: `
    "I have had men rowed to very small islands for less. I shall want an apology."
    `,
  unsure: `
    "You are flying two flags at once, doorkeeper, and I can't tell how you meant that." She lowers
    an imaginary telescope.
    `,
  cold: `
    She looks through you, at the horizon. "I receive no signals from that quarter until it says it
    is sorry."
    `,
  forgiving: `
    "Handsomely said. I never fire on a struck flag. It's overboard, and we'll say no more."
    `,
  offended_return: `
    She has run out all her guns. "I remember you. Two minutes, and the first had better be an
    apology."
    `,
  fond_return: `
    She very nearly slows down. "Ah! The intelligent doorkeeper. I have put by an extra minute."
    `,
}

const pride = Pride {
  point: "her courage",
  praise_words: Vocabulary(`
    courage, courageous, brave, bravery, bravest, valor, valour, valiant, fearless, gallant, hero,
    heroic, bold, nerve
    `),
  glowing: `
    "Courage? Nonsense. Merely never ducked." She has grown an inch, and is in less of a hurry.
    `,
  doubt: `
    She opens her mouth, and hears herself, and goes slowly red. "An Admiral of the Fleet. Besieged
    in a shed, by poultry. You think it ridiculous, don't you?"
    `,
  still_doubting: `
    "That's no answer." She is buttoning her coat. "Ridiculous or not, doorkeeper? There was a time
    when people called me brave."
    `,
  plain_words: `
    "One signal at a time. If it's 'You were brave', run that up by itself."
    `,
  reassured: `She searches your face for mockery, and finds none. "Hm. Well, then."`,
  delighted: `
    "It did take some nerve," she admits, glowing like a stern lantern. "Nobody has ever seen that."
    `,
}

const shadow = ShadowVoice {
  entrance: `
    It has a rolling walk and a flat cocked hat, and it has taken the steps one at a time.
    `,
  slip: `
    "Gone, has she? Forty years I've been in that woman's wake. And she'd stop dead, you know, if
    anybody once asked about her ducks. She'd go on all night."
    `,
  on_subject: `
    "Ducks, yes. She has given them ranks. Just say the word, and then ask about whatever she
    mentions last. She can't leave a name unexplained."
    `,
  on_pride: `
    "Her courage. She's frightened of nearly everything, and does it anyway; I get the trembling,
    ten minutes later. When she goes red, tell her she's brave."
    `,
  on_sore_spot: `
    "Never call it a pond. It's nine yards across and has a gnome, but it is not a pond."
    `,
  on_boredom: `
    "The navy. Everyone asks, and she's been sick of it since she was twelve. And the weather. She's
    had it all."
    `,
  on_itself: `
    "When she goes to sea, the ship's left by the time I reach the quay. I have walked to the Indies
    twice." It wrings out a cuff. "I'd just like to see her from the front."
    `,
  comforted: `
    You give it the stool. It takes off the shadow of a boot, and pours out the shadow of some
    gravel. "That's seamanlike of you. I'll lie at anchor a bit."
    `,
  leaving_pleased: `
    It swells like a topsail. "That's seamanlike of you. I shall go in with a following wind."
    `,
  hurt: `
    "I've been walked on by experts," it says, "but that was deliberate." It turns edgeways, so that
    you can't see it.
    `,
  puzzled: `"Didn't catch that. I've had the wind in my ears since the harbor."`,
}

const keepsake = Keepsake {
  name: "eggshell",
  words: Vocabulary("eggshell, egg shell"),
  carried: `
    It is carrying half an eggshell, dead level, in both hands. "Fell out of her hat. You might ask
    me for it."
    `,
  entrusted: `
    It lowers the eggshell into your palm, like a boat from the davits. "Through two gales, and not a
    crack in it but the one."
    `,
  moment: "Wait until she has gone red, and you have told her that she's brave.",
  disowned: `
    "An eggshell? Never saw it before." She cannot take her eyes off it. "Hoist it again when I have
    told you the worst about myself, and you have stood by me. Not before."
    `,
  cherished: `
    She takes it in both hands, and the medals hush. "From the first egg that anyone ever trusted me
    with. All these others I got for sinking things." She stows it under her hat. "That is the only
    one I got for keeping something whole."
    `,
  honor: `
    For the recovery of one eggshell, lost overboard, you are mentioned in dispatches, and made an
    honorary Rear Duck.
    `,
}

const meeting = Meeting {
  ceremony: `
    It comes alongside, drops its heels against hers, and makes fast. The Admiral looks down. Then
    she draws herself up, and you, having no bosun's whistle, pipe it aboard with the door key.

    "Madam," says the Admiral, saluting, "on behalf of the Fleet, I welcome you to my feet. I trust
    you had a fair passage."

    "Madam," says the shadow, saluting at the very same instant, which startles them both, "it was
    long. I bring greetings from everywhere you have ever been. You left it all a bit soon."

    They exchange gifts: a feather, and the shadow of a feather. It is agreed that the two powers
    will in future proceed in convoy, at the speed of the slower, and that the slower is a duck.
    Down in the harbor, somebody who has been waiting forty years with a match lets off twenty-one
    guns.
    `,
  afterward: `
    Down the avenue, at a waddle, go the Admiral, her shadow, eleven ducks and eleven small shadows,
    in line astern.
    `,
}
