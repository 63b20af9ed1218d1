// The pane that shows the machine's plan, and how far it has got.
import extra/term_ui as ui
import extra/tui { Run }
import ../machine { Machine }
import ../move { Move, Pile, Progress }
import ./look { faint, name, plain, prize, run }

pub fn show(machine: Machine, move: Move, progress: Progress) {
  ui.panel("The machine's plan", width: :fill, padding: (1, 0), () => {
    for index, step in machine.plan() {
      is_current = index + 1 == progress.step
      ui.row(() => {
        ui.label(
          if is_current { "▶" } else { "{index + 1}" },
          style: if is_current { prize } else { faint },
          width: :fixed(2),
        )
        ui.text(step, style: if is_current { prize } else { plain }, width: :fill)
      })
    }

    ui.spacer()
    for pile in progress.piles { ui.styled_text(pile_line(pile, move), wraps: false) }
  })
}

fn pile_line(pile: Pile, move: Move) -> List<Run> {
  var runs: List<Run> = [run(pile.label.pad_end(11), faint)]
  for box in pile.boxes {
    runs.push(run(" {name(box)}", look.spotlight(move, box) else plain))
  }

  runs
}
