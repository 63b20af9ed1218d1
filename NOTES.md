# Notes
README.md says how the game is played, and explains the words that are used here.

## Rules that must always hold
1. An answer that contradicts my earlier ones, even through a long chain, is refused, and changes
   nothing. Any other answer is accepted.
2. A refusal shows me a chain of answers that I really gave, which leads to the opposite. However
   long it is, I see all of it, with the number of each answer.
3. The pane shows everything that my answers imply, and nothing that they don't.
4. The revealed weights agree with every answer that I gave, and no two boxes weigh the same.
5. The machine decides using only what I've told it. It learns nothing from hints or hindsight, or
   from a remembered answer until I give it again. It never guesses: the box that it names is right
   for all weights that fit my answers.
6. I score one point for each question that I answer, even if my earlier answers already imply it.
   Rewinding takes back exactly my last answer, with its point.
7. Every top score and every reach that I'm shown can be reached and can't be beaten, and a finished
   game's costs add up to just what it fell short by.
8. Every row is odd, so that it has a middle box.
9. A window of 80 by 23 hides nothing from me that I'd see at 80 by 24.
10. A game in which I took a hint never sets a best score or earns a star.
11. Without a hint, I'm shown nothing of what an answer costs until I've finished a game with it.
12. ↓ only ever gives the answer that I last gave about that pair in this game.
13. My game is only ever dropped when I choose another level, press R on a helped game, or quit.
    Visiting the menu, or being asked whether to quit, changes nothing in it or in my best scores.

## Other rules
- **The machines.** Every machine remembers what it was told about a pair, but only the Detective and
  the Prosecutor work out what follows.
- **The Prosecutor** wants the heaviest, and comes after the Librarian in the menu. Its top scores are
  6, 11 and 16. At each step, its pane shows the boxes that have never lost.
  1. It weighs each box against its neighbor on the right, from the left.
  2. While more than one box has never lost, it weighs the two leftmost of those. The one that's left
     is the champion.
  3. It takes the shortest chain of answers from the champion down to each other box. If the longest
     of these has four boxes or more, counting both ends, it weighs the champion against that box, the
     leftmost if several tie, and looks again. Otherwise it names the champion.
- **Remembered answers** last through rewinding, S, restarting and the menu, and only an accepted
  answer replaces one. ↓ gives one just as that box's arrow would, and that isn't help. If it
  contradicts my story, ↓ is offered and then refused, and the answer stays remembered.
- **The advice** at a remembered pair is "Last time you chose". It adds that answer's cost if it's
  known, and asks whether the other box would be crueler, unless the answer is known to cost nothing.
  At a settled question it comes under the warning, and gives only the box.
- **A cost** stays known while its answer is on the tape, rewound or not. An answer that was dropped
  from the tape is new if it's given again, even by ↓. The result lists the slips in order, each with
  its number and cost. S passes over rewound slips, and rewinds exactly as presses of ↑ would.
- **A hint or a refusal** takes the place of the advice and the warning, and of each other. It stays
  until I answer, rewind, replay or visit the menu. A key that does nothing leaves it there.
- **A helped game** says so on its top line and in its result, and leaves an earlier best in place.
  Hindsight isn't help. R starts a new game even at no points, and the help line calls it "new game".
- **The help line** offers each key just when it works. At a pair that I've never answered, ↓ does
  nothing, and with no known slip in my story, S does nothing.
- **The menu** calls Enter "resume" on my game's own level if that game remembers any answer, and
  otherwise "play". Its warning names the game that Enter would drop, and Enter then drops it at once.
- **The question whether to quit** is asked in the game and in the menu. Going back shows exactly the
  screen that I had, with any refusal or hint. Other keys, including Q, do nothing there.
- **Everything fits in 80 by 23.** In a window with fewer columns or rows the game plays, with a
  warning that names 80×23.
- **Each key is answered within a quarter of a second,** on every level, and nothing is worked out at
  the start.
- **Esc and the key after it** count as two keys, in order, however close together they come. A
  terminal's code for a key or a reply, such as Esc [ A for ↑, is read as one.
