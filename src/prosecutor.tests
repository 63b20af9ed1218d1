// Whole games against the Prosecutor, played by the keys and read from a screen of 80 by 23.
import ./testing/player { Player, player_after }

fn expect_named(player: Player, name: Str, points: Int, has_star: Bool) {
  expect player.shows("“At last! {name} is the heaviest.”") and player.shows("Score {points} of")
  expect player.shows("★") == has_star
}

test "a chain through all nine boxes is refused, and then shortened from its far end" {
  var player = player_after("A>B B>C C>D D>E E>F F>G G>H H>I", :prosecutor, :long)
  expect player.shows("Which is heavier, A or I?") and player.shows("▶ Cross-examine")
  expect player.shows("Your answers already settle this one.")

  player.say("I>A")
  expect player.shows("Refused! I can't be heavier than A.") and player.shows("Score 8 of")
  expect player.shows("A  >  B  >  C  >  D  >  E  >  F  >  G  >  H  >  I")
  expect player.shows("   #1    #2    #3    #4    #5    #6    #7    #8  ")

  player.say("A>I A>H A>G A>F A>E A>D")
  expect_named(player, "A", points: 14, has_star: false)
}

test "with one box that never lost and no long chain, the neighbors are enough" {
  expect_named(player_after("B>A C>B C>D D>E", :prosecutor), "C", points: 4, has_star: false)
}

test "a chain can run through the play-off, and a rewind leaves the best score" {
  var player = player_after("A>B B>C C>D E>D", :prosecutor)
  expect player.shows("Which is heavier, A or E?") and player.shows("▶ Weigh the two leftmost")
  expect player.shows("Never lost  A E  ")

  player.say("E>A C>E")
  expect player.shows("Refused! C can't be heavier than E.")
  expect player.shows(" E  >  A  >  B  >  C ") and player.shows(" #5    #1    #2 ")

  player.say("E>C")
  expect_named(player, "E", points: 6, has_star: true)

  player.rewind()
  player.rewind()
  player.say("A>E")
  expect_named(player, "A", points: 5, has_star: false)
  expect player.shows("best 6")
}

test "the leftmost of two far boxes is asked about, and that answer shortens the other's chain" {
  player = player_after("A>B B>C C>D D>E F>E G>F A>G A>D", :prosecutor, :medium)
  expect_named(player, "A", points: 8, has_star: false)
}

test "the cruelest game of seven boxes" {
  player = player_after("A>B C>B C>D E>D E>F G>F A>C E>A G>E G>B G>C", :prosecutor, :medium)
  expect_named(player, "G", points: 11, has_star: true)
}

test "the cruelest game of nine boxes, whose weights agree with all sixteen answers" {
  player = player_after(
    "A>B C>B C>D E>D E>F G>F G>H I>H A>C A>E G>A I>G I>D I>B I>C I>E",
    :prosecutor,
    :long,
  )
  expect_named(player, "I", points: 16, has_star: true)

  weights = player.screen.weights().text().words().filter_map(word => word.to_int())
  expect player.answers.size == 16
  expect player.answers.all(answer => weights[answer.heavier] > weights[answer.lighter])
}
