# Notes

## Open questions about the spec
- Should a delayed arrow be harmless at the question whether to quit? Its first byte is read as Esc,
  which goes back to the game, and its last, A to D, then chooses that box if it's being asked about.
  Those bytes are the same as a real Esc, [ and letter, and delayed arrows are to stay as they are, so
  for now README.md only warns of it.

## Rules that must always hold
1. An answer that contradicts my earlier ones, even through a long chain, is refused, and changes
   nothing. Any other answer is accepted.
2. A refusal shows me a chain of answers that I really gave, which leads to the opposite. However
   long it is, I see all of it, with the number of each answer.
3. The pane shows everything that my answers imply, and nothing that they don't.
4. The revealed weights agree with every answer that I gave, and no two boxes weigh the same.
5. The machine decides using only what I've told it. It learns nothing from hints or hindsight, or
   from a remembered answer until I give it again. It never guesses: the box that it names is right
   for all weights that fit my answers.
6. I score one point for each question that I answer, even if my earlier answers already imply it.
   Rewinding takes back exactly my last answer, with its point.
7. The score that I'm told to aim for can be reached, and can't be beaten.
8. Every row is odd, so that it has a middle box.
9. A window of 80 by 23 hides nothing from me that I'd see at 80 by 24.
10. Every reach that I'm shown can be reached and can't be beaten, and a finished game's costs add up
    to just what it fell short by.
11. A game in which I took a hint never sets a best score or earns a star.
12. Without a hint, I'm shown nothing of what an answer costs until I've finished a game with it.
13. ↓ only ever gives the answer that I last gave about that pair in this game.
14. Visiting the menu, or being asked whether to quit, changes nothing in my game or my best scores.
15. My game is only ever dropped when I choose another level, press R on a helped game, or quit.

A story's *reach* is the highest score that its game can still end on. An answer's *cost* is how far
it lowered the reach, and a *slip* is an answer that cost something.

## Other rules
- A refused answer costs nothing, and the same question stands.
- Every machine remembers what it was told about a pair. Only the Detective and the Prosecutor work
  out what follows, and only the Skeptic, the Prosecutor and the Auditor ask what's already implied.
  The screen warns of such a question.
- The Prosecutor wants the heaviest, and comes after the Librarian in the menu. Its top scores are 6,
  11 and 16. At each step, its pane shows the boxes that have never lost.
  1. It weighs each box against its neighbor on the right, from the left.
  2. While more than one box has never lost, it weighs the two leftmost of those. The one that's left
     is the champion.
  3. It takes the shortest chain of answers from the champion down to each other box. If the longest
     of these has four boxes or more, counting both ends, it weighs the champion against that box, the
     leftmost if several tie, and looks again. Otherwise it names the champion.
- Rewound answers stay on the tape for replaying until a different answer is given.
- The game remembers my latest accepted answer for each pair, even once it has dropped off the tape.
  When no rewound answer is waiting, ↓ gives that answer, just as that box's arrow would. That isn't
  help. At a pair that I've never answered, ↓ does nothing.
- A remembered answer that contradicts my story is refused with its chain, and stays remembered. The
  help line still offers ↓ there.
- That memory lasts through rewinding, S, restarting and resuming from the menu. A new game remembers
  nothing, whether it comes from the menu or from R on a helped game.
- When a game ends, the result lists every slip in order, with its number and cost.
- A cost stays known while its answer is on the tape, rewound or not, and the tape marks each known
  slip with ✗. An answer that was dropped from the tape is new if it's given again, even by ↓.
- At a remembered pair, the advice is "Last time you chose". It adds that answer's cost if it's known,
  and asks whether the other box would be crueler, unless it has said that the answer cost nothing. At a
  settled question it comes under the warning, and gives only the box. A refusal or a hint takes the
  place of both lines.
- S rewinds to just before the latest known slip among the answers that stand, exactly as that many
  presses of ↑ would. With no such slip, it does nothing.
- At a question, ? shows the reach after each answer, or that one would be refused. This takes the
  place of the advice, warning or refusal until I answer, am refused, rewind, replay or open the menu.
  A key that does nothing, such as ↑ at no points, leaves it there.
- Any hint makes the game *helped*, and the top line and the result say so. It stays helped through
  rewinding, replaying, S and resuming from the menu. An earlier best stays. Hindsight isn't help.
- R on a helped game, even at no points, starts a new game of that level, with an empty tape, and the
  help line calls it "new game". On any other game, R keeps the tape.
- The help line offers each key just when it works.
- Only a finished game that wasn't helped sets a best score. Best scores last until the program ends,
  as nothing is saved.
- Enter on my game's own level returns to that game, finished or not, as I left it, but without any
  refusal or hint.
- If my game remembers any answer, the menu's help line calls Enter "resume" on that game's level. On
  any other it's "play", and the menu names the game that Enter would drop. Enter doesn't ask again.
- If I have any best score, or my game remembers any answer, Q first asks whether to quit, in the game
  and in the menu. Y quits, and N or Esc goes back to exactly the screen that I had, with any refusal or
  hint. Other keys, including Q, do nothing there. With nothing to lose, Q quits at once. Ctrl-C never
  asks.
- Everything fits in 80 by 23. In a window under 80 columns or under 23 rows the game still plays,
  with a warning that names 80×23.
- Each key is answered within a quarter of a second, on every level, and nothing is worked out at
  the start.
- Each capital does exactly what its small letter does, so that every key works with Caps Lock on.
- Esc and the key after it count as two keys, in order, however close together they come, so Alt and
  a letter is Esc and that letter. A terminal's code for a key or a reply, such as Esc [ A for ↑, is
  still read as one.
