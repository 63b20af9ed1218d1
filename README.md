# The Unhelpful Oracle

A row of sealed boxes has no weights yet. A machine wants the heaviest, the runner-up or the middle
one, and keeps asking you which of two is heavier. You make the answers up, and score a point for
each question. Keep it working, and never contradict yourself. At the end the boxes open, with
weights that fit your story.

    stet build
    tmp/main

It's laid out for a terminal of 80 by 23. There are eight machines, each with 5, 7 or 9 boxes. The
menu shows the most that each level can score, and you earn a star by reaching it.

| Key | What it does |
|-|-|
| ← or →, or the box's letter | Say that this box is the heavier |
| ↑ or Backspace | Rewind one answer |
| ↓ | Replay a rewound answer, or give your last answer about this pair again |
| r | Rewind to the start, or if you took a hint, start a new game |
| s | Rewind to just before your latest known slip |
| ? | Take a hint |
| m or Esc | Open the menu, where the arrows choose and Enter plays |
| q | Quit |

The letters work with Caps Lock on too.

For a first try, press Enter, `b` and `c`. Then press `a`, which is refused, since you've said that
C > B > A.

The Skeptic, the Auditor and the Prosecutor ask questions that your answers already settle, so they're
the ones that can catch you out. The first two lead to chains of three boxes, and the Prosecutor to
chains of four to nine. For the longest, choose it with 9 boxes, press ← eight times, and then `i`.

The left pane has the machine's plan. The right one has a line for each box, such as
`BC > A > D  ··◆━·`: the boxes that must be heavier, those that must be lighter, and the places that
it could still take, from heaviest to lightest. ◆ is the place that the machine is after.

## Hindsight and hints
Your *reach* is the highest score that the game can still end on. An answer's *cost* is how far it
lowered that, and a *slip* is an answer that cost something. When a game ends, the result lists your
slips, and the tape of answers marks them with ✗. Press `s` to go back to the latest, and try the
other answer. What a new answer costs is hidden until you finish a game with it.

A different answer drops the later ones from the tape, but the game remembers what you last said
about each pair. When that pair comes up again, ↓ gives the same answer. It isn't help, and it counts
as a new answer: its cost is hidden, and it's refused if it contradicts your story as it now stands.
A new game remembers nothing.

`?` shows the reach after each of the two answers. That makes the game *helped*, so it sets no best
score and earns no star, however far you rewind.

## What's proved
- An answer is refused exactly when a chain of your earlier answers, however long, says the
  opposite. The screen is then given such a chain, whole, and the game and the best scores stay as
  they were. It's never left holding a chain with an answer that you've taken back.
- The game takes your answers to imply that one box is heavier than another exactly when that's so
  under all weights that fit them.
- Under no such weights does a box have fewer boxes above or below it than the game has counted.
- The weights that it works out agree with every answer, and no two are the same.
- An accepted answer is added to your story and scores one point. A rewind takes back just the last
  answer, and a restart takes back all of them.
- The game remembers your latest accepted answer about each pair. Rewinding, going back to a slip,
  restarting without help and resuming a game leave that memory as it is. A new game has none.
- A replay gives the remembered answer about the pair that's being asked about, which is accepted or
  refused like any other. With none, it changes nothing. It isn't help, and if it ends a game that
  wasn't helped, the best score is at least that game's. It never gives the opposite of an answer on
  the tape. That the machine asks about the next rewound answer's pair is only tested.
- The machine's move depends only on the level and your story, and not on the rewound answers that
  wait on the tape, or on remembered ones. That a rewind leaves no other trace in the story is only
  tested.
- No key ever loses or lowers a best score.
- A hint marks the game as helped, and changes nothing else in it. No best score changes while a game
  is helped, and it stays so until it gives way to one with an empty tape and no memory. That its
  result shows no star is only tested.
- The answer that ends a game gives each answer a cost, and those add up to just what the game fell
  short by. That each answer gets the right share is only tested.
- Any other answer makes no cost known, and drops only the costs of the answers that it takes off the
  tape. A rewind or a hint leaves the known costs as they are.
- Going back to a slip takes back the latest known one that stands, and the answers after it. With no
  such slip, it changes nothing.
- Every row has an odd number of boxes.

Otherwise the proofs stop short of the screen: they cover neither which key does what nor anything
that's drawn. They're about calls that return, so they don't show that a machine always has a move.

## What's checked as it runs
Whenever a machine names a box, the game checks that your answers leave no doubt about it, and panics
if there's any. A box that passes is proved to be in the row, and to be the heaviest, the runner-up or
the middle one, as the machine wanted, under all weights that fit. The game also checks that each
answer is about two boxes of the row.

A machine is a function of your story: the row's size, your answers and the chains that they make.
The compiler checks that it has no other input, and no state or randomness. It also checks that only
game.stet calls the search for a reach.

## What's only tested
- **The machines and the top scores,** in every possible game of every level. Each game ends with the
  right box, no pair is asked about twice, only the Skeptic, the Prosecutor and the Auditor ask
  what's already implied, and the top score is the one in the menu.
- **That a reach can be reached and can't be beaten,** by playing every game that goes on from it.
  That's every reach with five or seven boxes. With nine, it's every one in the book, and every other
  that takes a search of 2,000 stories or more.
- **Each machine's step, piles and next question,** in every game of five or seven boxes, and in random
  games of nine. The Prosecutor's are tested in every game of nine too, as is when it stops.
- **The game's screen at 80 by 23,** after each key of every game of five boxes, of every game against
  the Prosecutor, and of random games of all levels, with rewinds, replays, S and hints. Every hint
  with five boxes is taken too, and ↓ is tried at each of those questions. A test player keeps her own
  record of her answers, and judges by it the goal, the score, the advice, the warning of a settled
  question, the refusal, the hint, the costs, both panes, the tape, the weights and the help line. That
  includes which boxes are highlighted or marked as said, and that a box could take each place that's
  shown.
- **That the result has room for every slip.** No game has more than seven.
- **That a refusal's chain is a shortest one, and is drawn whole with each answer's number,** in all
  of those games. So that covers every chain that the Prosecutor leads to.
- **That 80 by 23 shows all that 80 by 24 does,** after each key of random games of all levels.
- **What each key does,** in the forms that terminals usually send and with Caps Lock on, at each
  point of one game of nine boxes against each machine, with and without a hint, and in the menu. Also
  at a remembered pair, where that answer would be accepted and where it would be refused.
- **By examples:** the menu, which games set a best score, windows of other sizes, and on a real
  terminal, one whole game, the longest game from memory, the longest refusal, and that the slowest
  hints and ending each take under a quarter of a second.

## The code
| In src/ | What it has |
|-|-|
| story.stet | The answers, what they imply, refusals and weights |
| machine.stet, machines/, move.stet | The machines and their plans |
| level.stet, game.stet | The scores to aim for, answering, rewinding, remembered answers, costs and hints |
| reach.stet | The search for a reach |
| book.txt, write_book.stet | The reaches that are too slow to search for, and the program that writes them |
| app.stet, view.stet, view/ | The menu's state, the keys and the screens |
| screen.tests, testing/ | The test player, and the plain models that judge what she sees |
| prosecutor.tests, hindsight.tests, hint.tests, memory.tests | Some whole games, written out |
| keys.tests | What each key is meant to do, and the forms that it arrives in |
