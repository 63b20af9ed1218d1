// A line of the answers so far, followed by any that were rewound. Known slips are marked.
import extra/term_ui as ui
import extra/tui { Run, Style }
import ../app { Message }
import ../game { Game }
import ../story { Answer, Chain }
import ./look { alarm, faint, name, plain, run, slip, slip_mark, strong }

const entry_width = 9
const rewound = Style { dim: true, strike: true }

pub fn show(game: Game, message: Message) {
  ui.with_size(height: :fixed(1), (columns, _) => {
    // The tape scrolls so as to show the last answer, and two rewound ones after it.
    slots = max((columns - 2) / entry_width, 1)
    first = max(min(game.score() + 2, game.tape.size) - slots, 0)
    var runs: List<Run> = [run(if first > 0 { "… " } else { "  " }, faint)]
    for at in first..min(first + slots, game.tape.size) {
      answer = game.tape[at]
      style = if at >= game.score() {
        rewound
      } else if message is :refusal(chain) and is_link(chain, answer) {
        alarm
      } else if at == game.score() - 1 {
        strong
      } else {
        plain
      }

      runs.push(run(if at == game.score() { "│" } else { " " }))
      runs.push(run("#{at + 1} ".pad_start(4), faint))
      runs.push(run("{name(answer.heavier)}>{name(answer.lighter)}", style))
      runs.push(if game.is_slip(at) { run(slip_mark, slip) } else { run(" ") })
    }

    ui.styled_text(runs, wraps: false)
  })
}

fn is_link(chain: Chain, answer: Answer) -> Bool {
  chain.find(answer.heavier) is some(at) and chain.get(at + 1) == answer.lighter
}
