// The top of the game's screen: the machine's question, the row of boxes, and what came of the last
// answer.
import extra/term_ui as ui
import extra/tui { Frame, Run }
import ../app { Message }
import ../game { Game, Hint }
import ../move { Move, Question }
import ../story { Answer, BoxId, Chain, Story }
import ./look { alarm, faint, name, plain, prize, run, slip, slip_mark, strong }

const box_pitch = 8

pub fn show(game: Game, move: Move, message: Message) {
  centered(speech(game, move))
  ui.canvas(height: :fixed(3), (edit frame) => {
    for box in game.story.row() {
      draw_box(edit frame, box_column(frame, game.story, box), box, move, message)
    }
  })

  ui.column(height: :fixed(3), () => match move {
    :ask(question, _) => match message {
      :advice => show_advice(game, question)
      :refusal(chain) => show_refusal(game.story, chain)
      :hint(hint) => show_hint(question, hint)
    }
    :announce(_) => {
      show_weights(game.story, move)
      show_result(game)
      show_slips(game)
    }
  })
}

// Where a box's left edge is, in a frame that's as wide as the stage.
fn box_column(frame: Frame, story: Story, box: BoxId) -> Int {
  (frame.columns - story.size * box_pitch + 1) / 2 + box * box_pitch
}

fn centered(take runs: List<Run>) { ui.styled_text(runs, wraps: false, align: :center) }

fn speech(game: Game, move: Move) -> List<Run> {
  match move {
    :ask(question, _) => [
      run("“Which is heavier, ", strong),
      run("{name(question.left)}", look.left),
      run(" or ", strong),
      run("{name(question.right)}", look.right),
      run("?”", strong),
    ]
    :announce(box) => [
      run("“At last! ", strong),
      run("{name(box)}", prize),
      run(" is {game.level.machine.goal.title}.”", strong),
    ]
  }
}

fn draw_box(edit frame: Frame, column: Int, box: BoxId, move: Move, message: Message) {
  if look.spotlight(move, box) is some(style) {
    for row, line in ["┏━━━━━┓", "┃  {name(box)}  ┃", "┗━━━━━┛"] {
      frame.put(column, row, line, style)
    }

    // The arrow is set into the bottom edge, since there's no row to spare for it.
    if move is :ask(question, _) {
      frame.put(column + 2, 2, if box == question.left { " ← " } else { " → " }, style)
    }
  } else {
    style = if message is :refusal(chain) and chain.has(box) { alarm } else { faint }
    for row, line in ["┌─────┐", "│  {name(box)}  │", "└─────┘"] {
      frame.put(column, row, line, style)
    }
  }
}

// Under each link of the chain is the number of the answer that made it.
fn show_refusal(story: Story, chain: Chain) {
  [heaviest, .., lightest] = chain else panic("a contradiction takes two boxes")
  var numbers = " "
  for at in 1..chain.size {
    index = story.answers.find(Answer { heavier: chain[at - 1], lighter: chain[at] })
      else panic("each link is an answer that was given")

    numbers.add("  #{index + 1}".pad_end(6))
  }

  centered([
    run("Refused! {name(lightest)} can't be heavier than {name(heaviest)}. You said:", alarm),
  ])
  centered([run(chain.map(box => "{name(box)}").join("  >  "), strong)])
  centered([run(numbers, faint)])
}

fn show_hint(question: Question, hint: Hint) {
  ui.label("")
  centered([run("Hint: the highest score that you could still end on", faint)])
  centered([
    run(outlook(question.left, hint.left), look.left),
    run("   "),
    run(outlook(question.right, hint.right), look.right),
  ])
}

fn outlook(box: BoxId, reach: Int?) -> Text {
  points = reach else return "Choosing {name(box)} would be refused."
  "Choosing {name(box)} can reach {points}."
}

fn show_advice(game: Game, question: Question) {
  remembered = game.remembered_side().map(side => question.answer(side))
  ui.label("")
  if game.story.relates(question.left, question.right) {
    centered([run("Your answers already settle this one. Don't contradict yourself!", prize)])
    if remembered is some(answer) { centered([run("{last_time(answer)}.")]) }
  } else if remembered is some(answer) {
    centered([run(last_time_with_cost_and_nudge(answer, game.costs.get(game.score())))])
  } else if game.story.answers.last() is some(last) {
    centered([
      run("You said that {name(last.heavier)} is heavier than {name(last.lighter)}.", faint),
    ])
  } else {
    centered([run("The boxes have no weights yet. Say whatever keeps the machine asking.", faint)])
  }
}

fn last_time(answer: Answer) -> Text { "Last time you chose {name(answer.heavier)}" }

// If an answer cost nothing, the other one can't be crueler.
fn last_time_with_cost_and_nudge(answer: Answer, cost: Int?) -> Text {
  chose = last_time(answer)
  nudge = "Would {name(answer.lighter)} be crueler?"
  match cost {
    none => "{chose}. {nudge}"
    some(0) => "{chose}, which cost nothing."
    some(points) => "{chose}, which cost {points.with_noun("point", "points")}. {nudge}"
  }
}

// Each weight is under its box.
fn show_weights(story: Story, move: Move) {
  weights = story.weights()
  ui.canvas(height: :fixed(1), (edit frame) => {
    for box in story.row() {
      column = box_column(frame, story, box) + 1
      frame.put(column, 0, "{weights[box]} kg", look.spotlight(move, box) else plain)
    }
  })
}

fn show_result(game: Game) {
  shortfall = game.level.top_score() - game.score()
  centered([
    run(
      "It needed {game.score()} questions{if game.is_helped { ", with help" } else { "" }}. ",
      strong,
    ),
    if shortfall > 0 {
      run("Crueler answers would cost it {shortfall} more. Slips:")
    } else if game.is_helped {
      run("That's the most, but help earns no star.")
    } else {
      run("★ Nobody could be less helpful.", prize)
    },
  ])
}

// The heading is on the row above, since seven slips fill this one. No game has more.
fn show_slips(game: Game) {
  var slips = List<Text>()
  for at, cost in game.costs {
    if game.is_slip(at) { slips.push("#{at + 1} cost {cost}") }
  }

  if not slips.is_empty() { centered([run("{slip_mark} {slips.join(", ")}", slip)]) }
}
