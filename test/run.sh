#!/bin/sh
# Plays the built game, $PROGRAM, through a pipe.
set -eu

# Someone who never speaks sees the shadows come, and is still at the door many evenings later.
yes '' | head -n 20000 | "$PROGRAM" > out
grep -q "^7:10. The Admiral's shadow trudges up" out
grep -q 'SUNDAY EVENING' out
tail -n 1 out | grep -q 'still climbing'

# A line of several megabytes takes its one minute.
{ yes 'not a duck, and' | head -n 200000 | tr '\n' ' '; echo; } | "$PROGRAM" > out
grep -q '^\[7:01 | Admiral | held 1 of 10, 4 to spare\]$' out

# So does one that takes up a tease, or that cheers.
{ echo 'Tell me about yourself'
  yes 'what is it' | head -n 300000 | tr '\n' ' '; echo
  yes "isn't it good work," | head -n 200000 | tr '\n' ' '; echo
} | "$PROGRAM" > out
grep -q '^\[7:03 | Admiral | held 3 of 10, 3 to spare\]$' out

# So does one that asks for a keepsake, or shows it to the wrong person.
{ yes goodbye | head -n 2
  yes 'will you carry on, my lovely' | head -n 150000 | tr '\n' ' '; echo 'eggshell'
  echo goodbye
  yes 'xyzzy plugh' | head -n 350000 | tr '\n' ' '; echo 'eggshell'
} | "$PROGRAM" > out
grep -q '^It lowers the eggshell' out
tr '\n' ' ' < out | grep -q 'Try the Admiral'

# So does one that asks someone to wait, or that only begins to.
{ printf 'goodbye\nhello\n'
  yes 'please, sir' | head -n 350000 | tr '\n' ' '; echo 'one moment'
  yes 'one moment' | head -n 350000 | tr '\n' ' '; echo
} | "$PROGRAM" > out
grep -q '^\[7:11 | Royal Architect | held 2 of 10, 2 to spare' out
grep -q '^\[7:12 | Royal Architect | held 3 of 10, 1 to spare' out
test "$(grep -c 'Two is a ruin' out)" = 0

# So does one that's full of denials, or of words that only look rude or like a goodbye.
{ yes "by no means silly, Mrs. you don't care, was shut up, said goodbye," | head -n 60000 |
    tr '\n' ' '; echo ducks
  yes 'What a story!' | head -n 300000 | tr '\n' ' '; echo 'Good night'
} | "$PROGRAM" > out
grep -q '^\[7:01 | Admiral | held 1 of 10, 4 to spare\]$' out
grep -q '^7:02. The Admiral sweeps on' out

# So does one that offers a seat, or that has the name at its very end.
{ printf 'goodbye\nhello\n'
  yes 'please' | head -n 600000 | tr '\n' ' '; echo 'thank you shadow'
  yes 'would you not like a seat?' | head -n 150000 | tr '\n' ' '; echo 'What does she like?'
} | "$PROGRAM" > out
grep -q "^\[7:11 | Admiral's shadow | 6 to spare" out
grep -q "^\[7:12 | Admiral's shadow | 5 to spare" out

# So does one that thanks a shadow, asks for its keepsake and sends it indoors.
{ yes goodbye | head -n 2
  yes 'Thank you.' | head -n 400000 | tr '\n' ' '; echo 'Hand it over, and good night'
} | "$PROGRAM" > out
grep -q '^It swells like a topsail' out
grep -q '^It lowers the eggshell' out
grep -q "^7:11. The Admiral's shadow limps indoors" out

# This wins the game. The last line is never read.
"$PROGRAM" > out <<'MOVES'
Good evening, Admiral. I hear you keep ducks.
Who is Mrs Pomfret?
Ducks can mutiny?
What did they demand?
Not in the least, ma'am.
Did the egg hatch?
What happened next?
What's wrong with him?
That must have been hard.
Did you make it to the shore?
Sorry to keep you, sir. Is that sand in your shoes?
What's the recipe?
A client?
What was the complaint?
Like your dome, it's a masterpiece.
Who was the rival?
And did you build the moat?
What did you use for a flag?
Oh no, the tide!
Can you show me a bunny?
Who's Tilly?
What did you say?
What bell?
You were only a child.
It wasn't your fault, the rabbit did come.
Who shrieked?
An argument?
What's that you're carrying?
You look worn out. Do sit down.
May I have it now?
Good night.
What is breakfast like?
What accident?
What smell?
And the butter?
Your sums are perfect.
Egg?
Soldiers?
Jar?
Marmalade?
Note?
Show me the rabbit again.
Who's Tilly?
What did you say?
What bell?
But you kept your promise.
I believe this is your candle.
Who shrieked?
An argument?
Do you still practice?
quit
MOVES
test "$(grep -c 'slides into place' out)" = 4
grep -q '^7:27. The Chancellor sweeps on. It has been nine minutes' out
grep -q '^You gave back one of four keepsakes' out
test "$(tail -n 1 out)" = 'THE END'
test "$(awk 'length > 78' out)" = ''
