// What a list of answers means, worked out slowly and without any of story.stet's code.
import ../story { Answer, BoxId }

// The fewest answers that lead down from one box to another, or none if no chain of them does.
pub fn distance(answers: [Answer], from: BoxId, to: BoxId) -> Int? {
  var reached: List<BoxId> = [from], steps = 0
  while not reached.has(to) {
    further =
      answers.filter(answer => reached.has(answer.heavier) and not reached.has(answer.lighter))
    if further.is_empty() { return none }
    for answer in further { reached.push_unique(answer.lighter) }
    steps += 1
  }

  steps
}

pub fn follows(answers: [Answer], heavier: BoxId, lighter: BoxId) -> Bool {
  heavier != lighter and distance(answers, heavier, lighter) is not none
}

pub fn was_said(answers: [Answer], heavier: BoxId, lighter: BoxId) -> Bool {
  answers.has(Answer { heavier, lighter })
}

// The boxes of a row, from the left.
pub fn row(size: Int) -> List<BoxId> { List.filled_by(size, at => BoxId(at)) }

// For each box, the places that it takes in some order that fits the answers, where 1 is the
// heaviest. It builds all such orders from the heavy end, but keeps only which boxes are placed so
// far, as a bit for each.
pub fn possible_places(answers: [Answer], size: Int) -> List<List<Int>> {
  var places = List.filled(size, List<Int>()), beginnings = Set.of([0])
  for place in 1..=size {
    var longer = Set<Int>()
    for placed in beginnings {
      var blocked = placed
      for answer in answers {
        if (placed & (1 << answer.heavier)) == 0 { blocked |= 1 << answer.lighter }
      }

      for box in 0..size {
        if (blocked & (1 << box)) != 0 { continue }
        places[box].push_unique(place)
        longer.add(placed | (1 << box))
      }
    }

    beginnings = longer
  }

  places
}

test "the model's places, for a chain of three and a box apart" {
  answers = [Answer { heavier: 2, lighter: 0 }, Answer { heavier: 0, lighter: 1 }]
  expect possible_places(answers, 4) == [[2, 3], [3, 4], [1, 2], [1, 2, 3, 4]]
}
