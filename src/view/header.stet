// The top line of the game's screen: what the machine wants, and the score.
import extra/term_ui as ui
import ../game { Game }
import ./look { faint, prize, run, strong }

pub fn show(game: Game, best: Int?) {
  machine = game.level.machine
  ui.row(() => {
    ui.styled_text(
      [run(machine.title, strong), run(" wants {machine.goal.title}")],
      wraps: false,
      width: :fill,
    )
    ui.styled_text(
      runs: [
        run(if game.is_helped { "Helped · " } else { "" }, strong),
        run("Score "),
        run("{game.score()}", prize),
        run(" of a possible {game.level.top_score()}", faint),
        run(if best is some(points) { ", best {points}" } else { "" }, faint),
      ],
      wraps: false,
    )
  })
}
