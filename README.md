# The Unhelpful Oracle

This is a terminal game about how long an algorithm can be kept working. A row of sealed boxes has no
weights yet. A machine wants to find the heaviest, the runner-up or the middle one, and keeps asking
you which of two is heavier. You make the answers up and score a point for each, but you may never
contradict yourself. At the end the boxes open, with weights that fit all that you said.

## A first game
Build it and run it, in a terminal of at least 80 by 23.

    stet build
    tmp/main

1. Press Enter to play the Skeptic with five boxes. It asks whether A or B is heavier.
2. Press `b` and then `c`, to say that B is heavier than A, and that C is heavier than B.
3. It now asks about A and C. Press `a`, which is refused, since you've said that C > B > A. A refusal
   costs nothing, and the question stands.
4. Press → eight times. The machine names E after 10 questions, which earns you a star.
5. Press `q` and then `y` to quit.

## How to play
A *level* is one of eight machines, with 5, 7 or 9 boxes. The menu shows each level's *top score*, and
you earn a star by finishing on it. Your best finished scores last until you quit, as nothing is saved.
Only the Skeptic, the Prosecutor and the Auditor can catch you out, by asking what your answers already
settle. The screen warns you when they do.

| Key | What it does |
|-|-|
| ← or →, or the box's letter | Say that this box is the heavier |
| ↑ or Backspace | Rewind one answer |
| ↓ | Give your last answer about this pair again |
| r | Rewind to the start, or if you took a hint, start a new game |
| s | Rewind to just before your latest known slip (see below) |
| ? | Take a hint |
| m or Esc | Open the menu, where the arrows select a level and Enter plays it |
| q | Quit. If you'd lose a best score or an answer, it asks first: y quits, and n or Esc goes back |
| Ctrl-C | Quit without asking |

The letters work with Caps Lock on too. Alt and a letter counts as Esc and that letter. In the menu,
Enter on your game's own level returns to that game, finished or not. On any other level it drops your
game, and the menu warns of that if you've given any answer.

The left pane has the machine's plan. The right one has a line for each box, such as
`BC > A > D  ··◆━·`, with the boxes that must be heavier, those that must be lighter, and the places
that it could still take, from heaviest to lightest. ◆ is the place that the machine is after.

Your *story* is the answers that you've given and not taken back. The line under the panes is the
*tape*, which has your story and then the answers that you've rewound. ↓ replays those in order, and a
different answer drops them. Even then, the game *remembers* what you last said about each pair, and
offers it when that pair comes up again. A new game has an empty tape, and remembers nothing.

Your *reach* is the highest score that the game can still end on. An answer's *cost* is how far it
lowered that, and a *slip* is an answer that cost something. When a game ends, the tape marks your
slips with ✗, so that you can go back and try the other answer.

A hint shows the reach after each of the two answers, or that one would be refused. It makes the game
*helped*, so that it sets no best score and earns no star, however far you rewind.

### On a poor connection
- If an arrow's code arrives in pieces more than 50 ms apart, it's read as Esc and opens the menu.
  Enter returns to your game. At the question whether to quit, that Esc goes back instead, and the
  code's last byte, A to D, may then choose that box. ↑ takes that answer back.
- Once a paste has begun, no key works until its closing code comes, not even Ctrl-C. If it never
  does, close the terminal, or `kill` the program from another.

## What's proved
`stet prove` shows that these hold in every game.
- An answer is refused exactly when a chain of answers in your story says the opposite. The refusal
  has such a chain, and leaves the game as it was. Any other answer is added, and scores one point.
- The game concludes that one box is heavier than another exactly when that's so for all weights that
  fit your story. The final weights agree with every answer, and no two are the same.
- The machine's move depends only on the level and your story. Every row has a middle box.
- Rewinding one answer, to the start or to your latest known slip takes back just those answers.
- A replay tries your latest accepted answer about that pair. A game forgets a pair only when you
  choose another level, or a helped game gives way to a new one.
- No key loses or lowers a best score. A helped game sets none, and stays helped until it's replaced.
- Costs become known only when a game ends, and then add up to the top score minus your score.
- The menu and the question whether to quit leave your best scores alone, and your game too, unless
  you choose another level. Q doesn't quit at once if you have a best score or a remembered answer.

That a machine never guesses is checked each time that it names a box, and the game panics if your
answers leave any doubt. A box that passes is proved to be the right one under all weights that fit.

## What's only tested
`stet test --scripts` checks the rest.
- Every possible game is played, to check that each machine finishes and that each top score is right.
- The reaches behind hints and costs are all checked with five or seven boxes, and the early ones with
  nine. The machines' plans are checked in every game of five or seven, and in random games of nine.
- All that's drawn is only tested, including the star, the tape's order, and that a best score is one
  that you really scored. A test player judges the screen by her own record after each key, in every
  game of five boxes, every game against the Prosecutor, and random games of all levels.
- Which key does what, the menu, quitting, other window sizes and a poor connection are tested by
  examples. A script plays on a real terminal, and allows the slowest keys a quarter of a second.

## The code
| File | What it has |
|-|-|
| src/story.stet | The answers, what they imply, refusals and weights |
| src/machine.stet, machines/, move.stet | The machines and their plans |
| src/level.stet, game.stet | The top scores, and a game's tape, memory, costs and hints |
| src/reach.stet, book.txt, write_book.stet | The search for a reach, and a book of the slow ones |
| src/app.stet | The game in play, its message, the menu's selection and the best scores |
| src/main.stet, view.stet | The terminal, and the window |
| src/view/ | The menu, the game's screen and its parts, the question whether to quit, and their keys |
| src/*.tests | The tests of each module or feature. screen.tests judges the whole screen |
| src/testing/ | The keys' codes, the screen's layout, the test player and the plain models |
| test/ | The scripts that run the built program |
