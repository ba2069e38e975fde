// The Chancellor, who owes his sister a rabbit.
import ../remark { Vocabulary }
import ../script { Manner, Script }

pub const part = Script { manner }

const manner = Manner {
  entrance: `
    He is thin and gray, and signs things as he climbs, with a secretary bent double for a desk. Two
    fingers of his free hand stick up, like ears. "You have three minutes. So had the ambassador."
    `,
  return_visit: `"The doorkeeper. I have had a file opened on you. It is thin. Proceed."`,
  exit: `"Adjourned," he says, and is gone in a small gale of paper.`,
  greeting: `"Your good wishes are noted, and will be answered in due course. Next item."`,
  work: "affairs of state",
  work_words: Vocabulary(`
    tax, taxes, budget, treasury, treaty, treaties, law, politics, policy, government, state, council,
    parliament, money, economy, paper, paperwork, ambassador, kingdom, work, job
    `),
  on_work: `"I refer you to the answer I have been giving since I was thirty." He looks at his watch.`,
  on_weather: `"The weather is not my department. It is the only thing that isn't. I rather like it."`,
  on_court: `"I know what everyone at court has done. It is never interesting." He looks at his watch.`,
  on_shadows: `
    The pen stops. "My shadow and I have not been able to find a date." The two fingers twitch. "I
    once had a use for it. You would have to ask me what."
    `,
  puzzled: [
    `
      "That is not in a form this office can accept. Apply to my shadow, in ten minutes. It is the
      source of all our leaks."
      `,
    `
      "Returned for clarification." He sees you looking at his two raised fingers, and folds them away.
      "It is not an animal. Nobody has ever asked if it is an animal."
      `,
    `
      "Redraft it, doorkeeper. One plain question. If it concerned something with long ears, I should
      be obliged to answer in full."
      `,
  ],
}
