// The first screen, where the player chooses a machine and the number of boxes.
import extra/term_ui as ui
import extra/tui { Run, Style }
import ../app { App }
import ../game { Game }
import ../level { Level, Row }
import ../machine { Machine }
import ./look { alarm, faint, plain, prize, run, strong }

const introduction = "The boxes are sealed, and have no weights yet. A machine asks you which of two is heavier, and you make up the answer. You score a point for each question, so keep it working. Just never contradict yourself."

const cell_width = 12

// What Enter would do to her game. One that remembers no answer has nothing to resume or to drop.
type EnterEffect = play | resume | drop

fn enter_effect(game: Game, selection: Level) -> EnterEffect {
  if not game.remembers_any_answer() { return :play }
  if selection == game.level { :resume } else { :drop }
}

pub fn show(edit app: App, selection: Level) {
  // No key in the menu changes the best scores, or the game unless another level takes its place.
  claim identical(app.best, (old app).best)
  claim identical(app.game, (old app).game) or app.game.level != (old app).game.level

  effect = enter_effect(app.game, selection)
  warning = if effect is :drop { drop_warning(app.game.level) } else { "" }
  ui.column(height: :fill, gap: 1, padding: (3, 1), () => {
    ui.label("T H E   U N H E L P F U L   O R A C L E", style: prize, align: :center)
    ui.text(introduction, align: :center)
    ui.column(() => {
      show_levels(app, selection)
      ui.label(warning, style: alarm, align: :center)
      ui.label("“{selection.machine.motto()}”", style: Style { italic: true }, align: :center)
    })
  })

  if ui.is_pressed(:up, help: "previous") { app.move_selection(machines: -1) }
  if ui.is_pressed(:down, help: "next") { app.move_selection(machines: 1) }
  if ui.is_pressed(:left, help: "fewer boxes") { app.move_selection(rows: -1) }
  if ui.is_pressed(:right, help: "more boxes") { app.move_selection(rows: 1) }
  if ui.is_pressed(:enter, help: if effect is :resume { "resume" } else { "play" }) { app.play() }
}

fn show_levels(app: App, selection: Level) {
  ui.panel("Choose a machine", padding: (1, 0), () => {
    ui.label("")
    sizes = Row.all.map(row => "{row.size} boxes ".pad_start(cell_width)).join("")
    ui.label("".pad_end(16) + "wants".pad_end(15) + sizes, style: faint)
    for machine in Machine.all {
      ui.styled_text(machine_line(app, machine, selection), wraps: false)
    }
  })
}

fn drop_warning(level: Level) -> Text {
  opponent = level.machine.title.trim_prefix("The ")
  "Enter drops your game against the {opponent} with {level.row.size} boxes."
}

// Each level has the best score so far, out of the most that's possible.
fn machine_line(app: App, machine: Machine, selection: Level) -> List<Run> {
  var runs: List<Run> = [
    run(machine.title.pad_end(16), if machine == selection.machine { strong } else { plain }),
    run(machine.goal.title.pad_end(15), faint),
  ]

  for row in Row.all {
    level = Level { machine, row }
    best = app.best.get(level)
    is_perfect = best == level.top_score()
    score = if best is some(points) { "{points}" } else { "-" }
    cell = "{if is_perfect { "★ " } else { "" }}{score}/{level.top_score()}"
    style = Style { ..(if is_perfect { prize } else { plain }), reverse: level == selection }
    runs.push(
      run((if level == selection { "[{cell}]" } else { "{cell} " }).pad_start(cell_width), style)
    )
  }

  runs
}
