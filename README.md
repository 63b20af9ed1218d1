# The Unhelpful Oracle

A row of sealed boxes has no weights yet. A machine wants the heaviest, the runner-up or the middle
one, and keeps asking you which of two is heavier. You make the answers up, and score a point for
each question. Keep it working, and never contradict yourself. At the end the boxes open, with
weights that fit your story.

    stet build
    tmp/main

It's laid out for a terminal of 80 by 23. There are eight machines, each with 5, 7 or 9 boxes. The
menu shows the most that each level can score, and you earn a star by reaching it.

| Key | What it does |
|-|-|
| ← or →, or the box's letter | Say that this box is the heavier |
| ↑ or Backspace | Rewind one answer |
| ↓ | Replay a rewound answer, or give your last answer about this pair again |
| r | Rewind to the start, or if you took a hint, start a new game |
| s | Rewind to just before your latest known slip |
| ? | Take a hint |
| m or Esc | Open the menu, where the arrows choose and Enter plays or resumes |
| q | Quit. If you'd lose a best score or an answer, it asks first: y quits, and n or Esc goes back |
| Ctrl-C | Quit without asking |

The letters work with Caps Lock on too. Alt and a letter counts as Esc and that letter.

In the menu, Enter on your game's own level returns to that game, finished or not. On any other level
it drops your game, and the menu warns of that if the game remembers any answer.

For a first try, press Enter, `b` and `c`. Then press `a`, which is refused, since you've said that
C > B > A.

The Skeptic, the Auditor and the Prosecutor ask questions that your answers already settle, so they're
the ones that can catch you out. The first two lead to chains of three boxes, and the Prosecutor to
chains of four to nine. For the longest, choose it with 9 boxes, press ← eight times, and then `i`.

The left pane has the machine's plan. The right one has a line for each box, such as
`BC > A > D  ··◆━·`: the boxes that must be heavier, those that must be lighter, and the places that
it could still take, from heaviest to lightest. ◆ is the place that the machine is after.

## Hindsight and hints
Your *reach* is the highest score that the game can still end on. An answer's *cost* is how far it
lowered that, and a *slip* is an answer that cost something. When a game ends, the result lists your
slips, and the tape of answers marks them with ✗. Press `s` to go back to the latest, and try the
other answer. What a new answer costs is hidden until you finish a game with it.

A different answer drops the later ones from the tape, but the game remembers what you last said
about each pair. When that pair comes up again, the screen recalls that answer, and ↓ gives it again.
It isn't help, and it counts as a new answer: its cost is hidden, and it's refused if it contradicts
your story as it now stands. A new game remembers nothing.

`?` shows the reach after each of the two answers. That makes the game *helped*, so it sets no best
score and earns no star, however far you rewind.

## On a poor connection
The program can't tell these from a real Esc or a slow paste.
- **An arrow that arrives in pieces can open the menu.** If its first byte comes more than 50 ms before
  the rest, it's read as Esc. Enter undoes that, and returns to your game. At the question whether to
  quit, that Esc goes back instead, and the arrow's last byte, A to D, may then choose that box. ↑
  takes that answer back.
- **A paste that never ends locks the keys.** Once a paste has begun, no key works until its closing
  code comes, not even Ctrl-C. If it never does, close the terminal, or `kill` the program from another.

## What's proved
Your *story* is the answers that you've given and not taken back. The *tape* is your story, followed
by the rewound answers that wait to be replayed.

**Answers and weights**
- An answer is refused exactly when a chain of answers in your story, however long, says the opposite.
  The refusal comes with such a chain, whole, and changes neither the game nor the best scores. It
  never quotes an answer that you've taken back.
- Any other answer is added to your story, and scores one point.
- The game concludes that one box is heavier than another exactly when that's so for all weights that
  fit your story. It never overcounts the boxes that must be heavier or lighter than a box.
- The final weights agree with every answer, and no two are the same.
- The machine's move depends only on the level and your story, not on rewound or remembered answers.
- Every row has an odd number of boxes.

**Rewinding and replaying**
- A rewind takes back just your last answer, and a restart takes back all of them.
- Going back to a slip takes back the latest known slip in your story, and the answers after it. If
  there's none, nothing changes.
- The game remembers your latest accepted answer about each pair. That memory lasts through rewinding,
  going back to a slip, and restarting a game that wasn't helped. A new game remembers nothing.
- A replay gives the remembered answer to the current question, which is accepted or refused like any
  other. If there's none, nothing changes. It never gives the opposite of an answer on the tape.

**Best scores, hints and costs**
- No key ever loses or lowers a best score.
- A replay isn't help. If it ends a game that wasn't helped, your best is at least that game's score.
- A hint marks the game as helped, and changes nothing else in it. A helped game sets no best score,
  and stays helped until you start afresh, with an empty tape and nothing remembered.
- When a game ends, each answer gets a cost, and the costs add up to the top score minus your score.
- No cost becomes known at any other time. An answer forgets only the costs of the answers that it
  drops from the tape, and a rewind or a hint forgets none.

**The menu and quitting**
- Opening the menu, moving about in it and closing it on your game's own level change nothing in that
  game, finished or not, or in your best scores. Choosing another level leaves the best scores alone.
- A game forgets a pair only when another level is chosen in the menu, or a helped game gives way to a
  new one.
- If you have a best score or a remembered answer, Q doesn't quit at once.
- Being asked whether to quit, and going back, change nothing else: not the game, the best scores, the
  menu's selection, a refusal or a hint.

**Where the proofs stop.** These are only tested:
- Which key does what, and all that's drawn, including the star.
- That a machine always has a move.
- That the top scores, the hints and each answer's own cost are right.
- That a best score is one that you really scored.
- That Q asks just when there's something to lose, and that only Y or Ctrl-C then quits.
- That after a rewind the machine acts as if you'd never given that answer, and that rewound answers
  wait on the tape and come back in order.

## What's checked as it runs
Whenever a machine names a box, the game checks that your answers leave no doubt about it, and panics
if there's any. A box that passes is proved to be in the row, and to be the heaviest, the runner-up or
the middle one, as the machine wanted, under all weights that fit. The game also checks that each
answer is about two boxes of the row.

A machine is a function of your story: the row's size, your answers and the chains that they make.
The compiler checks that it has no other input, and no state or randomness. It also checks that only
game.stet calls the search for a reach.

## What's only tested
- **The machines and the top scores,** in every possible game of every level. Each game ends with the
  right box, no pair is asked about twice, only the Skeptic, the Prosecutor and the Auditor ask
  what's already implied, and the top score is the one in the menu.
- **That a reach can be reached and can't be beaten,** by playing every game that goes on from it.
  That's every reach with five or seven boxes. With nine, it's every one in the book, and every other
  that takes a search of 2,000 stories or more.
- **Each machine's step, piles and next question,** in every game of five or seven boxes, and in random
  games of nine. The Prosecutor's are tested in every game of nine too, as is when it stops.
- **The game's screen at 80 by 23,** after each key of every game of five boxes, of every game against
  the Prosecutor, and of random games of all levels, with rewinds, replays, S, hints, the menu and Q.
  Every hint with five boxes is taken too, and ↓ is tried at each of those questions. A test player
  keeps her own record of her answers, and judges by it the goal, the score, the advice, the warning
  of a settled question, the refusal, the hint, the costs, both panes, the tape, the weights and the
  help line. That includes which boxes are highlighted or marked as said, and that a box could take
  each place that's shown.
- **That the result has room for every slip.** No game has more than seven.
- **That a refusal's chain is a shortest one, and is drawn whole with each answer's number,** in all
  of those games. So that covers every chain that the Prosecutor leads to.
- **That ↓ gives just the answer that the screen recalls,** in every game of five boxes, and in random
  games of all levels.
- **The menu's warning, and what it calls Enter,** for each level that's being played and each that's
  selected.
- **That 80 by 23 shows all that 80 by 24 does,** after each key of random games of all levels.
- **What each key does,** in the forms that terminals usually send and with Caps Lock on, at each
  point of one game of nine boxes against each machine, with and without a hint, and in the menu. Also
  at a remembered pair, where that answer would be accepted and where it would be refused, with and
  without something to lose, and at the question whether to quit.
- **That Esc and a second key do the same together as apart,** for each ASCII character, the arrows and
  Enter, in the game, the menu and that question.
- **By examples:** the menu, which games set a best score, windows of other sizes, a delayed arrow, an
  open paste, and on a real terminal, one whole game, the longest game from memory, the longest
  refusal, and that the slowest hints and ending each take under a quarter of a second.

## The code
| In src/ | What it has |
|-|-|
| story.stet | The answers, what they imply, refusals and weights |
| machine.stet, machines/, move.stet | The machines and their plans |
| level.stet, game.stet | The scores to aim for, answering, rewinding, remembered answers, costs and hints |
| reach.stet | The search for a reach |
| book.txt, write_book.stet | The reaches that are too slow to search for, and the program that writes them |
| app.stet, view.stet, view/ | The menu's state, the keys and the screens |
| screen.tests, testing/ | The test player, and the plain models that judge what she sees |
| prosecutor.tests, hindsight.tests, hint.tests, memory.tests | Some whole games, written out |
| menu.tests, quit.tests | Visits to the menu, and the question whether to quit |
| main.tests | The whole program on a fake terminal: how it exits, and keys that arrive together or late |
| keys.tests | What each key is meant to do, and the forms that it arrives in |
