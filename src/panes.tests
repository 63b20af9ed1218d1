// Examples of what each part of the game's screen shows, at 80 by 23.
import ./testing/codes { right, up }
import ./testing/player { player_after }

test "the tape scrolls to keep the bar in sight, and says when its start is hidden" {
  var player = player_after("", :skeptic, :long)
  player.press(right.repeat(12))
  expect player.screen.tape().text().trim_end()
    == "…   #5 D>A   #6 D>B   #7 E>D   #8 E>A   #9 E>B  #10 E>C  #11 F>E  #12 F>A"

  player.press(up.repeat(5))
  expect player.screen.tape().text().trim_end()
    == "…   #2 C>B   #3 C>A   #4 D>C   #5 D>A   #6 D>B   #7 E>D │ #8 E>A   #9 E>B"

  player.press("r")
  expect player.screen.tape().text().trim_end()
    == "  │ #1 B>A   #2 C>B   #3 C>A   #4 D>C   #5 D>A   #6 D>B   #7 E>D   #8 E>A"
}

test "the Referee's ending has its box, the score, the slip and each box's weight" {
  player = player_after("B>C D>E A>B A>D B>D", :referee)
  expect player.shows("B is the runner-up.") and player.shows("Score 5 of a possible 6")
  expect player.screen.message() == [
    "50 kg   41 kg   12 kg   23 kg   14 kg",
    "It needed 5 questions. Crueler answers would cost it 1 more. Slips:",
    "✗ #3 cost 1",
  ]
}
