// Examples of what each part of the game's screen shows, at 80 by 23.
import ./testing/codes { backspace, down, enter, right, up }
import ./testing/layout { screen_after }
import ./testing/player { player_after }

test "a question that's already settled has a warning, whichever box is the heavier" {
  warning = "Your answers already settle this one."
  expect screen_after("bc").contains("A or C?") and screen_after("bc").contains(warning)
  expect not screen_after("b").contains(warning)

  // The Auditor is told that B > A > C.
  audit = screen_after("m" + up + up + "{enter}baaa")
  expect audit.contains("B or C?") and audit.contains(warning)
}

test "a rewind asks the question again, and says what was chosen last time" {
  screen = screen_after("bc" + each(up, backspace))
  expect screen.contains("Score 1 ") and screen.contains("Which is heavier, B or C?")
  expect screen.contains("Last time you chose C. Would B be crueler?")
  expect screen.contains("#1 B>A │ #2 C>B")
}

test "a contradiction is refused with its chain, until the next answer" {
  refused = screen_after("bccdddea")
  expect refused.contains("Refused! A can't be heavier than E. You said:")
  expect refused.contains("E  >  D  >  A") and refused.contains("#7    #5")
  expect refused.contains("Score 7 ")
  expect screen_after("bccdddeae") == screen_after("bccdddee")
}

test "a rewind clears a refusal" { expect not screen_after("bca" + up).contains("Refused") }

test "a refusal keeps the tape, and is cleared by a replay, a restart or the menu" {
  rewound = "bcc" + up
  key = each(down, "r", "m{enter}")
  expect screen_after(rewound + "a").contains("Refused")
  expect screen_after(rewound + "a" + key) == screen_after(rewound + key)
}

test "the plan pane marks the current step, and shows the machine's piles" {
  screen = screen_after("ac")
  expect screen.contains("▶ Weigh the champion")
  expect screen.contains("Champion    C ") and screen.contains("Has beaten  A ")
  expect screen.contains("Must face   B D E ")
}

test "the mark moves through the Judge's and the Referee's plans" {
  judge = "m" + down.repeat(3) + enter
  expect screen_after(judge).contains("▶ Award gold and silver")
  expect screen_after(judge + "a").contains("▶ Weigh the next box against silver")
  expect screen_after(judge + "ac").contains("▶ If it wins, weigh it against gold")

  referee = "m" + down.repeat(4) + enter
  expect screen_after(referee + "bda").contains("▶ Hold a knockout")
  expect screen_after(referee + "bdaa").contains("▶ Play off the boxes")
}

test "the other pane shows what was said, what follows, and the places that are left" {
  screen = screen_after("bc")
  expect screen.contains("      BC > A             ··━━━ ")
  expect screen.contains("       C > B > A         ·━━━· ")
  expect screen.contains("           C > AB        ◆━━·· ")
  expect screen.contains("           D             ◆━━━━ ")
}

test "the tape follows a long story" {
  expect screen_after(right.repeat(10)).contains("#10 E>C")
  expect screen_after(right.repeat(10) + "r").contains("│ #1 B>A")
}

test "the tape scrolls to keep the bar in sight, and says when its start is hidden" {
  var player = player_after("", :skeptic, :long)
  player.press(right.repeat(12))
  expect player.screen.tape().text().trim_end()
    == "…   #5 D>A   #6 D>B   #7 E>D   #8 E>A   #9 E>B  #10 E>C  #11 F>E  #12 F>A"

  player.press(up.repeat(5))
  expect player.screen.tape().text().trim_end()
    == "…   #2 C>B   #3 C>A   #4 D>C   #5 D>A   #6 D>B   #7 E>D │ #8 E>A   #9 E>B"

  player.press("r")
  expect player.screen.tape().text().trim_end()
    == "  │ #1 B>A   #2 C>B   #3 C>A   #4 D>C   #5 D>A   #6 D>B   #7 E>D   #8 E>A"
}

test "the help offers a rewind or a replay only when there's one to make" {
  expect screen_after("").contains("← A  → B  ? hint  m menu  q quit")
  expect screen_after("b").contains("← B  → C  ↑ rewind  r restart  ? hint  m menu  q quit")
  expect screen_after("br").contains("← A  → B  ↓ replay  ? hint  m menu  q quit")
}

test "the machine names its box, and the score is judged" {
  expect screen_after("aaaa").contains("A is the heaviest.")
  expect screen_after("aaaa")
    .contains("It needed 4 questions. Crueler answers would cost it 6 more.")
  expect screen_after(right.repeat(10)).contains("It needed 10 questions. ★ Nobody")
}

test "the weights are shown only at the end" {
  expect not screen_after("aaa").contains("kg")
  screen = screen_after("bbbbb")
  expect screen.contains("10 kg   51 kg   12 kg   13 kg   14 kg")
  expect screen.contains("B  51 kg  ■") and screen.contains("A  10 kg  ■")
  expect not screen_after("bbbbb" + up).contains("kg")
}

test "the Referee's ending has its box, the score, the slip and each box's weight" {
  player = player_after("B>C D>E A>B A>D B>D", :referee)
  expect player.shows("B is the runner-up.") and player.shows("Score 5 of a possible 6")
  expect player.screen.message() == [
    "50 kg   41 kg   12 kg   23 kg   14 kg",
    "It needed 5 questions. Crueler answers would cost it 1 more. Slips:",
    "✗ #3 cost 1",
  ]
}
