// The Astronomer Royal, who once had breakfast.
import ../remark { Vocabulary }
import ../script { Manner, Script }

pub const part = Script { manner }

const manner = Manner {
  entrance: `
    She has just got up, and walks with her head tipped back, steering by Orion. There is something
    sticky and orange on her cuff. "Is this the door? I can give it three minutes of arc."
    `,
  return_visit: `"The doorkeeper, in just the same position as last night. A fixed object. Yes?"`,
  exit: `"I am due to set," she says, and passes behind a pillar.`,
  greeting: `"Is it evening? It always is, when I look. Have you anything else to report?"`,
  work: "the stars",
  work_words: Vocabulary(`
    star, sky, moon, planet, telescope, astronomy, constellation, orion, observatory, galaxy, space,
    eclipse, orbit, universe, work, job
    `),
  on_work: `"They are dots, doorkeeper. I have looked into it thoroughly." Her eyes begin to close.`,
  on_weather: `"Cloud is when I can't work, and clear is when I must." Her eyes begin to close.`,
  on_court: `"The King is a large body with a number of small ones going round it. Quite regular."`,
  on_shadows: `
    "Mine has been predicted, but never observed. I should have to stay still for ten minutes, and
    I know of only one subject with that much gravity."
    `,
  puzzled: [
    `
      "I can't resolve that, even squinting. Try my shadow, which rises ten minutes after me. It will
      tell you what I would rather discuss."
      `,
    `
      "Too faint to classify." She notices her cuff, and thoughtfully licks it. "People never ask an
      astronomer about mornings."
      `,
    `
      "That is a nebula, not a remark. Name one definite object. One that is found near toast, if you
      want my attention."
      `,
  ],
}
