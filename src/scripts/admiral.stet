// The Admiral, who keeps ducks.
import ../remark { Vocabulary }
import ../script { Manner, Script }

pub const part = Script { manner }

const manner = Manner {
  entrance: `
    She takes the steps three at a time, medals going like a dropped tray. There is a small white
    feather on her sleeve. "Door, there! Three minutes, and then I am wanted."
    `,
  return_visit: `"You again. Same door, I see. Report."`,
  exit: `"Time and tide," she says, and the medals clash away down the corridor.`,
  greeting: `"Evening. All well aloft and below. Is that the whole signal, or is there more?"`,
  work: "the navy",
  work_words: Vocabulary(`
    navy, naval, ship, warship, fleet, sea, ocean, sail, sailing, sailor, boat, battle, war, cannon,
    voyage, pirate, medal, work, job
    `),
  on_work: `"Ships," she says. "They are large, they are damp, and I have four hundred." She yawns.`,
  on_weather: `"I have been rained on in five oceans, doorkeeper. It was the same rain." She yawns.`,
  on_court: `"The King is sound, if low in the water. I have nothing against him. Next."`,
  on_shadows: `
    "My shadow? Somewhere astern, I'm told. I do not heave to for stragglers. It would take a very
    good conversation to make me."
    `,
  puzzled: [
    `
      "Can't read your flags, doorkeeper. If you want to know what I talk about, hail my shadow. It's
      ten minutes astern, and leaks like a basket."
      `,
    `
      "Say again? No, don't." She picks the feather off her sleeve, and pockets it tenderly. "Nobody
      ever asks me about anything with feathers on."
      `,
    `
      "Fog, doorkeeper. Pure fog. Ask me about one plain thing. Something that floats, for choice, and
      isn't a ship."
      `,
  ],
}
