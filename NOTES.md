# Notes

## Open questions about the spec
- "She scores for each question it needs." Does a question count when her earlier answers already
  imply its answer? Here it does: the machine didn't work it out, so it needed to ask. Leading a
  machine into such questions is part of the game, and they're the only ones that can be refused.
- "Even through a long chain": should a player ever meet one? A chain of any length would be refused
  and shown, but today's machines never lead to one of more than three boxes. Only the Skeptic and
  the Auditor can be contradicted at all. Long chains would take a new machine, such as one that
  sorts the row and then checks its two ends against each other.
- Can two boxes weigh the same? Here they can't, since each question is "which is heavier?".
- Which is the middle one of an even row? Here every row is odd: 5, 7 or 9 boxes.
- Must a window smaller than 80 by 24 show everything? Here it only warns. At 80 by 23, as in tmux
  on a standard terminal, the menu hides the Detective and the pane hides the ninth box. The
  alternative is a tighter layout, or one that scrolls.
- Should q, r and m work with Caps Lock on? Here they don't, though a box's letter does.

## Rules that must always hold
1. An answer that contradicts my earlier ones, even through a long chain, is refused, and changes
   nothing. Any other answer is accepted.
2. A refusal shows me a chain of answers that I really gave, which leads to the opposite.
3. The pane shows everything that my answers imply, and nothing that they don't.
4. The revealed weights agree with every answer that I gave.
5. The machine decides using only what I've told it. It never guesses: the box that it names is
   right for all weights that fit my answers.
6. I score one point for each question that I answer, and rewinding takes back exactly my last
   answer, with its point.
7. The score that I'm told to aim for can be reached, and can't be beaten.

## Other rules
- A refused answer costs nothing, and the same question stands.
- Every machine remembers what it was told about a pair. Only the Detective works out what follows,
  and only the Skeptic and the Auditor ask what's already implied. The screen warns of such a question.
- Rewound answers stay on the tape for replaying until a different answer is given.
- Only a finished game sets a best score. Best scores last until the program ends, as nothing is saved.
- Leaving the menu on the same level resumes an unfinished game. Choosing another level drops it.
- In a window smaller than 80 by 24 the game still plays, and says that some of it is cut off.
- Esc and a key that follows it within 50 ms are read as Alt and that key, which does nothing.
