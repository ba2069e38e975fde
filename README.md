# Keep the Chancellor Talking

This is a game of conversation, played in a terminal. In this capital, shadows run ten minutes late,
and the great are so busy that they have never met their own. You keep the palace door. Your task is
to hold the Admiral, the Royal Architect, the Astronomer Royal and the Chancellor in talk for ten
minutes each, so that their shadows can catch up. The game ends when all four have met their
shadows, and it can't be lost.

## Running it
You need the Stet toolchain. From this folder, build the game and start it:

    stet build
    tmp/main

After a short introduction, the first evening might go like this. The lines that you type are marked
here with `>`, which the game doesn't print.

```text
7:00. The Admiral arrives. She takes the steps three at a time, medals going
like a dropped tray. There is a small white feather on her sleeve. "Door,
there! Three minutes, and then I am wanted."

[7:00 | Admiral | held 0 of 10, 3 to spare]
> Good evening, Admiral

"Evening. All well aloft and below. Is that the whole signal, or is there
more?"

[7:01 | Admiral | held 1 of 10, 2 to spare]
> How is the navy?

"Ships," she says. "They are large, they are damp, and I have four hundred."
She yawns.

7:02. The Admiral sweeps on. "Time and tide," she says, and the medals clash
away down the corridor.
```

The navy bored her, and she will remember that. But her shadow will be along at 7:10, and it knows
what she would rather talk about.

## How to play
Type what you say, in plain English. Each line takes a minute, and a dignitary spares about three.
The line in brackets shows the time, who is listening, how long you have held them, and how many
more minutes they mean to stay. It also says who else is at the door.

**Find their subject.** A shadow that has missed its owner tells you what they would talk about all
night, and more if you ask. Bring that up the next evening, and then ask about whatever they have
just said. If they *tease* you by dangling something themselves, ask about it straight away.

**Mind their pride.** Partway through their tale, they fear that they look a fool. Nobody stays past
nine minutes until you have settled that *doubt*. If a line is *mixed*, with signs of both kindness
and unkindness, they don't guess. They suggest plainer words, and you have lost only that minute.

**Return their keepsakes.** Each shadow carries something that its owner dropped. Be kind to it, and
then ask for the thing by name, or say "What are you carrying?". You can carry several, and keep
them overnight. Once you have settled the owner's doubt, name the thing to give it back, which wins
two minutes. The Chancellor won't stay past nine minutes until he has his. The others can do
without, but the ending counts how many you gave back.

**Ask them to wait.** If someone else is at the door, you can say "One moment", "Just a moment",
"Just a minute", "Excuse me" or "Bear with me". A dignitary agrees once a visit, unless they are
offended or in doubt. That minute and the next two count as held and use none of their patience, but
your next line to them ends the wait. It can't carry them past either of the nine-minute limits.

| Type | To |
|-|-|
| `Shadow, do sit down` | turn to someone else who is at the door, by their name |
| `One moment, please` | ask a dignitary to wait while you see to someone else |
| an empty line | let a minute pass |
| `sorry` | mend any offense |
| `good night` | send someone on their way |
| `notes` | spend a minute on your pocket-book, which has what you've learned and who has each keepsake |
| `help` | spend a minute on the instructions |
| `quit`, or Ctrl-D | stop without saving |

## Where it falls short
The game listens for keywords and doesn't follow the sense, so when it matters, say it plainly. This
section and the next give away a little of the story.
- Sarcasm, or a slight in words that the game doesn't know, can be taken backwards: "Your dome leaks"
  passes for praise. An innocent line that has both sorts of word is found mixed.
- A "no" or a "not" reassures anyone in doubt but the Chancellor, even in "I don't know". It also
  undoes the praise in "No one doubts your courage".
- Some rude questions pass, as "Will you shut up?" does, and some fair ones offend, as "Do you have
  an ugly duckling?" does.
- "I refuse to say sorry" passes for an apology.
- A shadow takes "I won't let you sit" and "Would she like a chair?" for offers of a seat, but not
  "Take a pew".
- A line meant for a shadow can reach the dignitary, as "Shadow, does he like shadow puppets?"
  reaches the Chancellor. A line with two names goes whole to one of them.
- "No you kept your word" needs its comma, and only ' and ’ are apostrophes.
- The pocket-book drops a pair, with their keepsake, from the evening after they meet.

NOTES.md has the exact rules, and gives the game away.

## What is proved, and what is only tested
`stet prove` checks the proofs, and `stet test --scripts` runs the tests. The proofs are about the
clock, the timetable, and what each kind of remark does. They stop at the words. Whom a typed line
calls, and whether it counts as praise, an insult, an apology and so on, is only tested. So is the
wording of all that the game prints. Below, an *owner* is a dignitary.

### Proved of the evenings
- Any line but `quit` takes one minute. After that, the clock skips only minutes in which nobody is
  at the door, and it always stops again.
- A shadow comes exactly ten minutes after its owner. The two meet if the owner stays all ten, and
  never otherwise. No evening ends while a shadow is still to come.
- Each arrival and meeting is announced in its minute, whoever you're busy with, and none is
  announced that didn't happen. That none is announced twice is only tested.
- From their first evening on, each dignitary is due once a night until they have met their shadow.
- What you say goes to one owner or shadow, and nothing else changes what they think of you.
- An owner who has agreed to wait uses no patience during the wait. Nothing else changes an owner
  whom you aren't speaking to, until the next evening.
- Even in a wait, nobody stays past nine minutes until their doubt is settled. The Chancellor never
  meets his shadow unless you've also given him his keepsake.
- Whenever you're asked for a line, your listener is at the door, and no owner has more than four
  minutes to spare.
- Each keepsake starts with its shadow, is in just one place, and only moves toward its owner. You
  get one only from a shadow that's fond of you, and only one that you held counts as given back.
- From any point of any game, you can still win, provided that your lines are heard as you mean
  them. Two remarks at most get the Chancellor's keepsake from his shadow. You always get to speak in
  the minute that an owner arrives, and ten remarks then hold them, whatever they remember. That the
  winning lines are heard as they're meant is only tested, in every mood.
- The game's own code can't crash, whatever you type, unless memory runs out or a counter overflows.
  That doesn't cover the libraries that it calls. That it finishes hearing every line is only tested.

### Proved of remarks to an owner
- Nobody stays ten minutes unless you've raised their subject, and then praised or reassured them.
- An offended owner stays so, even overnight, until you apologize, and an apology always works.
- A remark wins or loses the minutes that this page and NOTES.md give, within their limits. Only an
  insult, a sore spot, a dull topic or a goodbye ever shortens an owner's stay.
- An owner never forgets what has bored them. It costs one minute the first time, and two ever after.
- A mixed line makes them ask again, and ends any tease or wait. It changes nothing else: not their
  opinion of you, their doubt, their place in the tale or how long they mean to stay.
- Nobody waits for you more than once a visit, or for more than three minutes, and your next remark
  to them ends the wait.
- A line is heard as a request to wait only if someone else is at the door, and the owner is neither
  offended nor in doubt. They agree the first time in a visit, and decline after that. Neither changes
  their opinion of you or their place in the tale. That the same words never offend at other times is
  only tested.
- Just six remarks draw a tease, and it lapses with your next remark to them, or with the visit. It
  changes only a line that would have puzzled them, and any line that it changes raises their subject.
- An owner takes their keepsake if you hold it and name it, once their doubt is settled in this
  visit. They never take it sooner, or while offended, or from a line that offends or is mixed.
  Otherwise, holding a keepsake changes only a line that would have puzzled them. That such a line
  then gets a hint about the keepsake is only tested.

### Proved of remarks to a shadow
A line can hold several remarks, such as a kindness and a request. The first three rules here are
proved of one remark. That the game passes each remark on to them, even when there's just one, is
only tested.
- An offended shadow stays so, even overnight, until you apologize, and an apology always works.
- Every kindness makes an unoffended shadow fond, and only the first of a visit adds minutes.
- A shadow hands you its keepsake if you ask while it's fond of you, and never otherwise. Asking
  doesn't change how long it rests.
- If a whole line is heard to hold a kindness and no insult, an unoffended shadow is fond afterward,
  whatever else the line holds. An offended one stays so unless the line holds an apology. That an
  offer of a seat is heard as a kindness is only tested.

### Only tested
- **Generated games** are checked from their printed text. Each line takes one minute, each shadow is
  announced on time, and the prompt gives the minutes held. Each keepsake moves just when the text
  says so, nobody agrees to wait twice in a visit or grows restless at the wrong time, and the game
  can still be won afterward.
- **Hearing** is tried on combinations of phrases, for each owner and shadow, and mostly in every
  mood. That covers names, praise, rudeness, mixed lines, denials, leading questions, apologies,
  goodbyes, teases, kindnesses, and requests to wait or for a keepsake.
- **Hints** are read from the answers that give them, and then followed. In every mood, nonsense gets
  a hint that leads forward and doesn't offend. What a shadow confides is true, and its hints get its
  keepsake and give it back. A player who only follows hints wins, even after offending everybody.
- **A shadow's parting words** are tried in every mood. It never talks of staying or invites another
  line, and a kind goodbye does just what its parts would do one by one.
- **Played examples** cover reading and printing lines, the commands, the order of the guests, the
  pocket-book, the Chancellor's bell, a wait that runs out, the ceremonies, the ending, and the
  example on this page.

## The code
All of it is in src/. The prose in scripts/ gives the game away.
- **The rules.** visit is the timetable, and owner and shadow say what each kind of remark does.
- **Reading a line.** words and remark split it up, vocabulary finds phrases in it, and nots lists
  the words that deny them.
- **Hearing it.** owner_hearing and shadow_hearing decide what it means. They share the words in
  phrases, the kinds of line in intent, the judging of rudeness in tone, and rewording.
- **Answering.** The two `_speech` modules, narrator and scripts/ turn what happens into prose.
- **The game.** guest, guest_list and game put those together, and main reads and prints.
- **The proofs.** Claims stand beside the code, and game_terms spells out those of game. winning is a
  player that exists only to prove that the game can always be won.
- **The tests.** A .tests file covers the module of its name, or else one rule in many wordings. The
  tests in played/ play games, topic by topic, and testing/ has the helpers that tests share.
