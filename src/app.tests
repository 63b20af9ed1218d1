import extra/term_ui as ui
import ./story { BoxId }
import ./testing/layout { draw }
import ./testing/refusal { read_refusal }

// The Prosecutor's games are short. This draws long chains whose answers are far apart on a long
// tape, by putting the long way round in place of the Skeptic's shortcut. It's here because only
// this module can set a refusal.
test "a refusal's chain is drawn in full, however long it is" {
  champion = BoxId(each(2..9))

  // Each box beats the one before it, and the Skeptic then asks the new champion about A.
  var game = Game.new(Level { machine: :skeptic, row: :long })
  while game.story.said(champion, champion - 1) is none { game.answer(:right) }
  expect game.move() is :ask(question, _) and question.left == 0 and question.right == champion

  chain = game.story.row()[..champion + 1].reversed()
  var app = App { game, message: :refusal(chain), selection: none }
  var session = ui.Session.new((80, 23))
  screen = draw(edit session, edit app)
  expect read_refusal(screen, game.story.answers, Answer { heavier: 0, lighter: champion }) == chain
}
