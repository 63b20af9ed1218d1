fn skeptic_after(sides: [Side]) -> Game {
  var game = Game.new(Level { machine: :skeptic, row: :short })
  for side in sides { game.answer(side) }
  game
}

fn Game.replay(edit self) {
  if @remembered_side() is some(side) { @answer(side) }
}

test "a refused answer scores nothing, and the other answer then scores" {
  var game = skeptic_after([:right, :right])
  expect game.answer(:left) fails Contradiction { chain: [2, 1, 0] }
  expect game.score() == 2
  game.answer(:right)
  expect game.score() == 3
}

test "there's nothing to answer once the machine has finished" {
  game = skeptic_after([:left, :left, :left, :left, :left, :right])
  expect game.move() == :announce(0) and game.score() == 4
}

test "rewound answers can be replayed until a different one is given" {
  var game = skeptic_after([:left, :left, :right])
  game.rewind_to(0)
  game.replay()
  game.answer(:left)
  expect game.score() == 2 and game.tape[2..] == [Answer { heavier: 3, lighter: 0 }]
  game.answer(:left)
  expect game.tape == game.story.answers
}

type Action = answer(Side) | rewind | rewind_all | replay

test "rewinding leaves no trace on the story or the machine" (level: Level, actions: List<Action>) {
  var game = Game.new(level)
  for action in actions {
    match action {
      :answer(side) => game.answer(side) catch Contradiction(_) {}
      :rewind => game.rewind()
      :rewind_all => game.rewind_to(0)
      :replay => game.replay() catch Contradiction(_) {}
    }
  }

  var fresh = Game.new(level)
  for answer in game.story.answers {
    fresh.answer(if answer.heavier < answer.lighter { :left } else { :right })
  }

  expect fresh.story == game.story and fresh.move() == game.move()
}

test "against the harder machines, always choosing one side isn't the best play" {
  level = Level {
    machine: each(:librarian, :prosecutor, :referee, :gambler, :auditor, :detective),
    row: :long,
  }

  side = each(Side.all)
  var game = Game.new(level)
  while game.move() is :ask(_, _) {
    game.answer(side) catch Contradiction(_) {
      game.answer(if side is :left { :right } else { :left })
    }
  }

  expect game.score() < level.top_score()
}
