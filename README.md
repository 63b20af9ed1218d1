# The Unhelpful Oracle

A row of sealed boxes has no weights yet. A machine wants the heaviest, the runner-up or the middle
one, and keeps asking you which of two is heavier. You make the answers up, and score a point for
each question. Keep it working, and never contradict yourself. At the end the boxes open, with
weights that fit your story.

    stet build
    tmp/main

It's laid out for a terminal of 80 by 24. There are seven machines, each with 5, 7 or 9 boxes. The
menu shows the most that each level can score, and you earn a star by reaching it.

| Key | What it does |
|-|-|
| ← or →, or the box's letter | Say that this box is the heavier |
| ↑ or Backspace | Rewind one answer |
| ↓ | Replay a rewound answer |
| r | Rewind to the start |
| m or Esc | Open the menu, where the arrows choose and Enter plays |
| q | Quit |

For a first try, press Enter, `b` and `c`. Then press `a`, which is refused, since you've said that
C > B > A.

The left pane has the machine's plan. The right one has a line for each box, such as
`BC > A > D  ··◆━·`: the boxes that must be heavier, those that must be lighter, and the places that
it could still take, from heaviest to lightest. ◆ is the place that the machine is after.

## What's proved
- An answer is refused exactly when a chain of your earlier answers, however long, says the
  opposite. The refusal comes with such a chain, and leaves the game as it was.
- What the game takes your answers to imply includes every chain of them, and is true of any weights
  that fit them.
- The weights that it works out agree with every answer, and no two are the same.
- An accepted answer is added to your story and scores one point. A rewind takes back just the last
  answer.

## What's checked as it runs
Whenever a machine names a box, the game checks that your answers leave no doubt about it, and panics
if they do. A box that passes is proved to have the wanted place under all weights that fit. A
machine is a function of your answers and the row's size, with no state, input or randomness.

## What's only tested
- The tests play every possible game of every level. Each ends with the right box, no pair is asked
  about twice, and the top score is the one in the menu.
- That a refusal's chain is a shortest one, and the places that a box could still take.
- Replaying, the best scores, the keys and all of the drawing, including that the chains,
  implications and weights on the screen are the ones that were worked out.

## The code
| In src/ | What it has |
|-|-|
| story.stet | The answers, what they imply, refusals and weights |
| machine.stet, machines/, move.stet | The machines and their plans |
| level.stet, game.stet | The scores to aim for, answering and rewinding |
| app.stet, view.stet, view/ | The menu's state, the keys and the screens |
