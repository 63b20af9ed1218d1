# Reviews

## 2027-01-07, at acc8c8f: no bug found

### What I tried
All of this was on the built program, on a terminal.
- About 136,000 random keys at 80 by 23, over all 24 levels: answers, ↑, ↓, S, R, hints and the menu.
  They led to 14,500 endings. After each key I compared the question, score, best, advice, refusal,
  hint, implied boxes, tape, slips and weights with a model in Python. It follows the machines' code,
  but works out chains, reaches and costs for itself. Nothing differed, and no key took over 15 ms.
- Every game of every level in that model. The menu's top scores are right, and the longest list of
  slips takes 77 columns.
- The seven cases of "Remember what I said about each pair", and both examples in README.md.
- Keys pressed twice or 3,000 times, a paste, letters outside ASCII, and other terminals' key codes.
- Windows from 1 by 1 to 300 by 100, resizing in a game, Ctrl-Z and `fg`, Ctrl-C, closing the
  terminal, and running with no terminal.

### For the owner to decide
Each of these is as NOTES.md or README.md describes it, but could catch a player out. The examples
are against the Skeptic with five boxes.
1. **↓ can be offered, and then refused.** After A>B, A>C, R, B>A and C>B, the help line offers replay,
   but ↓ is refused with C > B > A. The warning of a settled question hides "Last time you chose", so
   she can't see which answer ↓ will give. Nothing is lost. This is the open question in NOTES.md.
2. **A look at the menu drops a finished game.** After A>B, A>C, A>D and A>E, press Esc and Enter.
   The tape, the slips and the remembered answers are gone, without a warning. Esc doesn't close the
   menu, so there's no way back to them. R on a helped game and choosing another level drop a game
   in the same way. Q loses every best score at one press, and it's next to A.
3. **A helped game can be typed in again for the star.** Press `?` and → ten times, which earns no
   star. Then R and → ten times earns it.
4. **Esc and a key that follows within 50 ms are both lost.** Esc and Enter sent together, as a slow
   connection might send them, do nothing.

### What README.md called proved
In a scratch copy I made three slips, and the claims of the changed functions were still proved.
README.md now says that each of these is only tested.
- Opening the menu threw the game and its memory away. Only closing the menu has a claim about that.
- A rewind put its answer at the wrong end of the tape.
- A finished game set a best score that was one point too high.

It also says now that the top score, from which a game's shortfall is measured, is only tested.

## 2027-01-07, at 79b3fe9: no bug found

### What I tried
This review looked where the one above didn't, again on the built program.
- **The machines against their plans.** I wrote each in Python as an ordinary algorithm, from its plan
  on the screen and NOTES.md. I had read the code, and took from it the piles and what a plan leaves
  open, such as ties. Then I played every game of 20 levels, and 10,500 random games of the Librarian,
  the Gambler, the Auditor and the Detective with nine boxes. That's 28,570 games and 22,370 refusals.
  After each answer I compared the question, step, piles, places, chain and weights, and the colors and
  styles of the boxes, the right pane and the tape. Nothing differed.
- **The book, and its edge.** All 564 reaches agree with every game of that model, as do the 24 top
  scores and README.md's lengths of chains. So did 2,198 hints, at the start of each level, at each
  story in the book and up to two answers past it. The slowest took 43 ms.
- **The terminal.** A game in tmux, NO_COLOR, other values of TERM and LANG, a terminal that reports no
  size, arguments, redirected input and output, and piping the program into itself. SIGTERM, SIGINT,
  SIGHUP and SIGQUIT each put the terminal back.
- **Codes with a box's letter in them,** such as the Linux console's function keys, mouse reports, a
  terminal's replies, and an arrow that arrives in two parts. None was taken for an answer.
- **A long session.** Over 240,000 random keys, memory went from about 4 MB to 5 MB, with no panic.
  Left idle, it used no processor time.

### For the owner to decide
I count neither as a bug, since each takes a poor connection or a faulty terminal.
1. **A delayed arrow opens the menu.** If the first byte of ↑ arrives 80 ms before the rest, it's read
   as Esc. After A>B, A>C, A>D and A>E against the Skeptic with five boxes, that ↑ and then Enter drop
   the finished game. It's another way into item 2 above, without asking for the menu.
2. **A paste that never ends locks the keys.** After `ESC [ 200 ~` with no closing code, ↑ and Ctrl-C
   still did nothing six seconds later.
