// The pane that shows everything that the answers imply. Each box has a line, with the boxes that
// must be heavier, those that must be lighter, and the places that it could still take.
import extra/term_ui as ui
import extra/tui { Run, Style }
import ../game { Game }
import ../move { Move }
import ../story { BoxId, Story, max_boxes }
import ./look { faint, name, plain, prize, run, strong }

const deduced = Style { color: :green, italic: true }

// Room for every other box.
const list_width = max_boxes - 1

pub fn show(game: Game, move: Move) {
  wanted = game.level.machine.goal.place(game.story.size)
  ui.panel("What your answers imply", width: :fixed(38), padding: (1, 0), () => {
    ui.label(" heavier  box  lighter   places", style: faint)
    for box in game.story.row() {
      ui.styled_text(
        relatives(game.story, box, move) + places(game.story, box, wanted),
        wraps: false,
      )
    }

    ui.spacer()
    ui.styled_text(
      [
        run("said", strong),
        run("  "),
        run("follows", deduced),
        run("  "),
        run("◆", prize),
        run(" the wanted place", faint),
      ],
      wraps: false,
    )
  })
}

fn relatives(story: Story, box: BoxId, move: Move) -> List<Run> {
  heavier = story.row().filter(other => story.implies(other, box))
  lighter = story.row().filter(other => story.implies(box, other))

  var runs: List<Run> = [run(" ".repeat(list_width - heavier.size))]
  runs.append(heavier.map(other => relative(story, box, other)))
  runs.push(run(if heavier.is_empty() { "   " } else { " > " }, faint))
  runs.push(run("{name(box)}", look.spotlight(move, box) else plain))
  runs.push(run(if lighter.is_empty() { "   " } else { " > " }, faint))
  runs.append(lighter.map(other => relative(story, box, other)))
  runs.push(run(" ".repeat(list_width - lighter.size + 2)))
  runs
}

fn relative(story: Story, box: BoxId, other: BoxId) -> Run {
  run("{name(other)}", if story.said(box, other) is none { deduced } else { strong })
}

// A mark for each place, from the heaviest to the lightest.
fn places(story: Story, box: BoxId, wanted: Int) -> List<Run> {
  best = 1 + story.count_heavier(box)
  worst = story.size - story.count_lighter(box)
  List.filled_by(story.size, index => {
    place = index + 1
    if not best <= place <= worst {
      run("·", faint)
    } else if place == wanted {
      run("◆", prize)
    } else {
      run("━")
    }
  })
}
