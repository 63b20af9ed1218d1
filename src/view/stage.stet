// The top of the game's screen: the machine's question, the row of boxes, and what came of the last
// answer.
import extra/term_ui as ui
import extra/tui { Frame, Run }
import ../game { Game }
import ../move { Move, Question }
import ../story { Answer, BoxId, Chain, Story }
import ./look { alarm, faint, name, plain, prize, run, strong }

const box_pitch = 8

pub fn show(game: Game, move: Move, refusal: Chain) {
  centered(speech(game, move))
  ui.canvas(height: :fixed(4), (edit frame) => {
    start = (frame.columns - game.story.size * box_pitch + 1) / 2
    for box in game.story.row() {
      column = start + box * box_pitch
      draw_box(edit frame, column, box, move, refusal)
      if move is :announce(_) {
        frame.put(
          column + 1,
          3,
          "{game.story.weights()[box]} kg",
          look.spotlight(move, box) else plain,
        )
      }
    }
  })

  ui.column(height: :fixed(3), () => match move {
    :ask(_, _) if not refusal.is_empty() => show_refusal(game.story, refusal)
    :ask(question, _) => show_advice(game, question)
    :announce(_) => show_result(game)
  })
}

fn centered(take runs: List<Run>) { ui.styled_text(runs, wraps: false, align: :center) }

fn speech(game: Game, move: Move) -> List<Run> {
  match move {
    :ask(question, _) => [
      run("“Which is heavier, ", strong),
      run("{name(question.left)}", look.left),
      run(" or ", strong),
      run("{name(question.right)}", look.right),
      run("?”", strong),
    ]
    :announce(box) => [
      run("“At last! ", strong),
      run("{name(box)}", prize),
      run(" is {game.level.machine.goal.title}.”", strong),
    ]
  }
}

fn draw_box(edit frame: Frame, column: Int, box: BoxId, move: Move, refusal: Chain) {
  if look.spotlight(move, box) is some(style) {
    for row, line in ["┏━━━━━┓", "┃  {name(box)}  ┃", "┗━━━━━┛"] {
      frame.put(column, row, line, style)
    }

    if move is :ask(question, _) {
      frame.put(column + 3, 3, if box == question.left { "←" } else { "→" }, style)
    }
  } else {
    style = if refusal.has(box) { alarm } else { faint }
    for row, line in ["┌─────┐", "│  {name(box)}  │", "└─────┘"] {
      frame.put(column, row, line, style)
    }
  }
}

// Under each link of the chain is the number of the answer that made it.
fn show_refusal(story: Story, chain: Chain) {
  [heaviest, .., lightest] = chain else panic("a contradiction takes two boxes")
  var numbers = " "
  for at in 1..chain.size {
    index = story.answers.find(Answer { heavier: chain[at - 1], lighter: chain[at] })
      else panic("each link is an answer that was given")

    numbers.add("  #{index + 1}".pad_end(6))
  }

  centered([
    run("Refused! {name(lightest)} can't be heavier than {name(heaviest)}. You said:", alarm),
  ])
  centered([run(chain.map(box => "{name(box)}").join("  >  "), strong)])
  centered([run(numbers, faint)])
}

fn show_advice(game: Game, question: Question) {
  ui.label("")
  if game.story.relates(question.left, question.right) {
    centered([run("Your answers already settle this one. Don't contradict yourself!", prize)])
  } else if game.undone.last() is some(before) {
    centered([
      run("Last time you chose {name(before.heavier)}. Would {name(before.lighter)} be crueler?"),
    ])
  } else if game.story.answers.last() is some(last) {
    centered([
      run("You said that {name(last.heavier)} is heavier than {name(last.lighter)}.", faint),
    ])
  } else {
    centered([run("The boxes have no weights yet. Say whatever keeps the machine asking.", faint)])
  }
}

fn show_result(game: Game) {
  shortfall = game.level.cruelest() - game.score()
  ui.label("")
  centered([
    run("It needed {game.score()} questions. ", strong),
    if shortfall == 0 {
      run("★ Nobody could be less helpful.", prize)
    } else {
      run("Crueler answers would cost it {shortfall} more.")
    },
  ])
}
