# Notes

## Open questions about the spec
- Does "each thing you type takes a minute" cover `help`, `notes` and an empty line? We take it at
  its word, so they do. To keep that fair, the pocket-book opens by itself when you turn to someone.
- What happens while nobody is at the door? We let the clock run on to the next arrival, and say how
  many minutes passed, so that the player never has to type at an empty step.
- Must you hear of a subject from the shadow before it works? We say no, so a lucky guess or a
  second game can win on the first evening.
- Do minutes that a dignitary spends waiting for your attention count toward the ten? We say yes,
  since the shadow is walking all the while. They use up the dignitary's patience too.

## Rules that must always hold
1. A shadow arrives exactly ten minutes after its owner did, whoever I'm busy with.
2. Each thing I type takes one minute.
3. The two meet if I hold the owner for the full ten minutes, and never otherwise.
4. Small talk won't do it. I have to find their subject, and mind their pride.
5. Owner and shadow each remember how I treated them, and what bored an owner costs more next time.
6. Nobody is offended beyond repair. Whatever I've said, I can still win.
7. A remark that they can't follow gets an answer in character, with a hint at a way forward.
