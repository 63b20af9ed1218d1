fn skeptic_after(sides: [Side]) -> Game {
  var game = Game.new(Level { machine: :skeptic, row: :short })
  for side in sides { game.answer(side) }
  game
}

test "a refused answer scores nothing, and the other answer then scores" {
  var game = skeptic_after([:right, :right])
  expect game.answer(:left) fails Contradiction { chain: [2, 1, 0] }
  expect game.score() == 2
  game.answer(:right)
  expect game.score() == 3
}

test "there's nothing to answer once the machine has finished" {
  game = skeptic_after([:left, :left, :left, :left, :left, :right])
  expect game.move() == :announce(0) and game.score() == 4
}

test "against the harder machines, always choosing one side isn't the best play" {
  level = Level {
    machine: each(:librarian, :prosecutor, :referee, :gambler, :auditor, :detective),
    row: :long,
  }

  side = each(Side.all)
  var game = Game.new(level)
  while game.move() is :ask(_, _) {
    game.answer(side) catch Contradiction(_) {
      game.answer(if side is :left { :right } else { :left })
    }
  }

  expect game.score() < level.top_score()
}
