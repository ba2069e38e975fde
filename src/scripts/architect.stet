// The Royal Architect, who builds sandcastles.
import ../remark { Vocabulary }
import ../script { Manner, Script }

pub const part = Script { manner }

const manner = Manner {
  entrance: `
    He is mostly scarf, and he is measuring your doorway before he has reached it. His shoes crunch
    faintly. "Too narrow. Who built this? Oh. I did. Be brief."
    `,
  return_visit: `"The doorkeeper. I remember: you spoil the symmetry. Well?"`,
  exit: `He goes in. Some time later, so does the end of his scarf.`,
  greeting: `"Good evening. A serviceable porch of a remark. Is there a house behind it?"`,
  work: "the palace",
  work_words: Vocabulary(`
    palace, architecture, building, marble, column, pillar, stair, staircase, step, room, roof, door,
    doorway, design, plan, blueprint, wing, work, job
    `),
  on_work: `"Nine hundred rooms, and I am asked about every one. It is white. It is large." He sags.`,
  on_weather: `"Dry, with a light wind off the coast. Good for certain materials. Never mind which."`,
  on_court: `"The King wants another ballroom. He has mislaid the last one. Must we?" He sags.`,
  on_shadows: `
    "I put shadows in all my drawings, and I have never had time to check one. I should need to be
    kept in one spot, by a really absorbing subject."
    `,
  puzzled: [
    `
      "That remark has no load-bearing part. Consult my shadow, ten minutes behind. It knows what I
      care for, and has no discretion whatever."
      `,
    `
      "I can't find the way into that sentence." He empties a little heap of yellow grit from his cuff,
      and pats it square. "Nobody asks what I do at the seaside."
      `,
    `
      "Simplify, doorkeeper! One plain question, on one plain thing. A thing made with a bucket, let
      us say."
      `,
  ],
}
