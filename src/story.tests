import ./testing/model { distance }

fn story_of(pairs: [(BoxId, BoxId)]) -> Story {
  var story = Story.new(max_boxes)
  for (heavier, lighter) in pairs { story.tell(Answer { heavier, lighter }) }
  story
}

test "the opposite of an earlier answer is refused, and the same answer isn't" {
  var story = story_of([(0, 1)])
  expect story.tell(Answer { heavier: 1, lighter: 0 }) fails Contradiction { chain: [0, 1] }
  story.tell(Answer { heavier: 0, lighter: 1 })
}

test "a chain through every box is found, though it was told in pieces" {
  var story = story_of([(7, 8), (0, 1), (3, 4), (5, 6), (1, 2), (6, 7), (4, 5), (2, 3)])
  expect story.tell(Answer { heavier: 8, lighter: 0 }) fails Contradiction {
    chain: [0, 1, 2, 3, 4, 5, 6, 7, 8],
  }
}

test "a refusal takes a shortcut if there is one" {
  var story = story_of([(0, 1), (1, 2), (2, 3), (3, 4), (1, 3)])
  expect story.tell(Answer { heavier: 4, lighter: 0 }) fails Contradiction { chain: [0, 1, 3, 4] }
}

test "refusals and implications match a plain search" (attempts: List<Answer>) {
  var story = Story.new(max_boxes), accepted = List<Answer>()
  for answer in attempts.filter(answer => answer.heavier != answer.lighter) {
    opposite = distance(accepted, answer.lighter, answer.heavier)
    story.tell(answer) catch refusal {
      expect opposite == refusal.chain.size - 1
      continue
    }

    expect opposite is none
    accepted.push(answer)
  }

  expect story.answers == accepted
  for a in 0..max_boxes {
    for b in 0..max_boxes {
      expect story.implies(a, b) == (a != b and distance(accepted, a, b) is not none)
    }
  }
}

test "the weights follow a chain, and differ even where nothing was said" {
  expect story_of([(2, 0), (0, 1)]).weights() == [20, 11, 32, 13, 14, 15, 16, 17, 18]
}

// Every order of these boxes, from heavy to light.
fn orders(boxes: [BoxId]) -> List<List<BoxId>> {
  if boxes.is_empty() { return [[]] }
  boxes.flat_map(first => orders(boxes.filter(box => box != first)).map(rest => [first] + rest))
}

type FewBoxes = BoxId where it < 5

test "a box can take just the places that its two counts leave" (
  pairs: List<(FewBoxes, FewBoxes)>,
) {
  var story = Story.new(5)
  for (heavier, lighter) in pairs {
    if heavier != lighter {
      story.tell(Answer { heavier, lighter }) catch Contradiction(_) {}
    }
  }

  fitting = orders(story.row()).filter(order => story.answers.all(answer => {
    order[..order.find(answer.lighter) else panic("it has every box")].has(answer.heavier)
  }))

  for box in story.row() {
    for above in 0..5 {
      expect fitting.any(order => order[above] == box)
        == (story.count_heavier(box) <= above < 5 - story.count_lighter(box))
    }
  }
}
