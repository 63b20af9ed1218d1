// Reads a refusal from the screen, as a player would.
import ../story { Answer, BoxId }
import ../view/look { alarm }
import ./layout { Screen }
import ./player { box_named, letter }

// Expects the screen to refuse this answer with a chain of the given ones, and returns that chain.
pub fn read_refusal(screen: Screen, answers: [Answer], refused: Answer) -> List<BoxId> {
  [verdict, boxes, numbers] = screen.message_lines() else panic("it has three rows")
  expect verdict.text().trim()
    == "Refused! {letter(refused.heavier)} can't be heavier than {letter(refused.lighter)}. You said:"

  chain = boxes.text().split('>').map(name => box_named(name.trim()))
  expect chain.first() == refused.lighter and chain.last() == refused.heavier
  links =
    List.filled_by(chain.size - 1, at => Answer { heavier: chain[at], lighter: chain[at + 1] })

  // Under each > is the number of the answer that said so, and there's nothing else in that row.
  var cited = List<Answer>()
  for column, char in boxes.chars {
    if char != '>' { continue }
    number = numbers.part(column, column + 3).text().trim_end().strip_prefix("#")?.to_int()
    cited.push(answers[(number else panic("a link has no number")) - 1])
  }

  expect cited == links and numbers.text().words().count() == links.size

  // The tape and the row mark the same chain. Its two ends are marked as the question's boxes.
  for answer in answers {
    entry = "{letter(answer.heavier)}>{letter(answer.lighter)}"
    if screen.tape().text().contains(entry) {
      expect (screen.tape().style_of(entry) == alarm) == links.has(answer)
    }
  }

  for name in screen.box_names().text().words().filter(word => word.is_ascii()) {
    expect (screen.box_names().style_of(name) == alarm)
      == chain[1..chain.size - 1].has(box_named(name))
  }

  chain
}
