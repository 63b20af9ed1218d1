import extra/term_ui as ui
import ./story { BoxId }
import ./testing/layout { draw }
import ./testing/refusal { read_refusal }

// The Prosecutor's games are short. This draws long chains whose answers are far apart on a long
// tape, by putting the long way round in place of the Skeptic's shortcut. It's here because only
// this module can set a refusal.
test "a refusal's chain is drawn in full, however long it is" {
  champion = BoxId(each(2..9))

  // Each box beats the one before it, and the Skeptic then asks the new champion about A.
  var game = Game.new(Level { machine: :skeptic, row: :long })
  while game.story.said(champion, champion - 1) is none { game.answer(:right) }
  expect game.move() is :ask(question, _) and question.left == 0 and question.right == champion

  chain = game.story.row()[..champion + 1].reversed()
  var app = App { game, message: :refusal(chain), selection: none }
  var session = ui.Session.new((80, 23))
  screen = draw(edit session, edit app)
  expect read_refusal(screen, game.story.answers, Answer { heavier: 0, lighter: champion }) == chain
}

test "rewound answers can be replayed until a different one is given" {
  var app = App.new()
  app.play()
  for side in [Side.left, :left, :right] { app.answer(side) }
  app.restart()
  app.replay()
  app.answer(:left)
  expect app.game.score() == 2 and app.game.tape[2..] == [Answer { heavier: 3, lighter: 0 }]
  app.answer(:left)
  expect app.game.score() == 3 and app.game.tape == app.game.story.answers
}

type Action = answer(Side) | rewind | restart | replay

test "rewinding leaves no trace on the story or the machine" (level: Level, actions: List<Action>) {
  var app = App { game: Game.new(level), selection: none }
  for action in actions {
    match action {
      :answer(side) => app.answer(side)
      :rewind => app.rewind()
      :restart => app.restart()
      :replay => app.replay()
    }
  }

  var fresh = Game.new(level)
  for answer in app.game.story.answers {
    fresh.answer(if answer.heavier < answer.lighter { :left } else { :right })
  }

  expect fresh.story == app.game.story and fresh.move() == app.game.move()
}
