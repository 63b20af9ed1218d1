// The pane that takes the plan's place at the end: the boxes are opened, and their weights drawn.
import extra/term_ui as ui
import ../move { Move }
import ../story { Story }
import ./look { name, plain, run }

const longest_bar = 28

pub fn show(story: Story, move: Move) {
  weights = story.weights()
  boxes = story.row().sorted_by(box => -weights[box])
  ui.panel("Weights that fit your story", width: :fill, padding: (1, 0), () => {
    ui.label("")
    for box in boxes {
      bar = "■".repeat(weights[box] * longest_bar / weights[boxes[0]])
      line = "{name(box)}  {weights[box]} kg  {bar}"
      ui.styled_text([run(line, look.spotlight(move, box) else plain)], wraps: false)
    }
  })
}
