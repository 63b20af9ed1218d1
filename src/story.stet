// The player's story: the answers that she has given, and all that follows from them.

pub const max_boxes = 9

// A box's position in the row.
pub type BoxId = Int where 0 <= it < max_boxes
pub type RowSize = Int where 2 <= it <= max_boxes

const all_boxes: [BoxId; max_boxes] = [0, 1, 2, 3, 4, 5, 6, 7, 8]

pub type Weights = [Int; max_boxes]

pub data Answer { heavier: BoxId, lighter: BoxId }

// Boxes from heavy to light, each of which was said to be heavier than the next.
pub type Chain = List<BoxId>

// `chains[a][b]` is a shortest chain from a down to b, or empty if there's none. A box has a chain
// to itself, of just that box.
type Chains = [[Chain; max_boxes]; max_boxes]

pub type Story { pub readonly size: RowSize, pub readonly answers: List<Answer>, chains: Chains }
  // Every answer is about boxes of this row.
  claim every answer in @answers { answer.heavier < @size and answer.lighter < @size }
  // Nothing is made up: each chain consists of answers that were given.
  claim every a: BoxId, b: BoxId {
    if leads(@chains, a, b) { is_chain(@answers, @chains[a][b], a, b) }
  }
  // Nothing is missed: each answer is a chain, and so are two chains that meet.
  claim every box: BoxId { leads(@chains, box, box) }
  claim every answer in @answers {
    answer.heavier != answer.lighter and leads(@chains, answer.heavier, answer.lighter)
  }
  claim every a: BoxId, b: BoxId, c: BoxId {
    if leads(@chains, a, b) and leads(@chains, b, c) { leads(@chains, a, c) }
  }
  // The story never contradicts itself.
  claim every a: BoxId, b: BoxId {
    if leads(@chains, a, b) and leads(@chains, b, a) { a == b }
  }

spec fn leads(chains: Chains, from: BoxId, to: BoxId) -> Bool { chains[from][to].size > 0 }

pub spec fn is_chain(answers: [Answer], chain: [BoxId], from: BoxId, to: BoxId) -> Bool {
  chain.size > 0 and chain[0] == from and chain[chain.size - 1] == to and every i in 1..chain.size {
    answers.has(Answer { heavier: chain[i - 1], lighter: chain[i] })
  }
}

pub spec fn fits(weights: Weights, answers: [Answer]) -> Bool {
  every answer in answers { weights[answer.heavier] > weights[answer.lighter] }
}

// The refusal of an answer. The chain leads down from the box that it called lighter.
pub data Contradiction { chain: Chain }

pub fn Story.new(size: RowSize) -> Story {
  claim result.size == size and result.answers.is_empty()

  var chains: Chains = [[[]; max_boxes]; max_boxes]
  for box in 0..max_boxes { chains[box][box] = [box] }
  Story { size, answers: [], chains }
}

// The boxes in this story's row, from the left.
pub fn Story.row(self) -> List<BoxId> {
  claim result.size == @size and every at, box in result { box == at }

  all_boxes[..@size]
}

// Whether she said that a is heavier than b, or none if she wasn't asked about that very pair.
pub fn Story.said(self, a: BoxId, b: BoxId) -> Bool? {
  if @answers.has(Answer { heavier: a, lighter: b }) { return true }
  if @answers.has(Answer { heavier: b, lighter: a }) { return false }
  none
}

// Whether the answers imply that a is heavier than b, directly or through other boxes.
pub fn Story.implies(self, a: BoxId, b: BoxId) -> Bool { a != b and not @chains[a][b].is_empty() }

pub fn Story.relates(self, a: BoxId, b: BoxId) -> Bool { @implies(a, b) or @implies(b, a) }

// How many boxes are in a shortest chain from a down to b, counting both ends, or 0 if there's
// none.
pub fn Story.chain_size(self, a: BoxId, b: BoxId) -> Int { @chains[a][b].size }

// The box's place, where 1 is the heaviest, if the answers leave no doubt about it.
pub fn Story.certain_place(self, box: BoxId) -> Int? {
  if not @row().all(other => other == box or @relates(box, other)) { return none }
  1 + @row().count(other => @implies(other, box))
}

// How many boxes are known to be heavier than this one.
pub fn Story.count_heavier(self, box: BoxId) -> Int {
  all_boxes.count(other => @implies(other, box))
}

pub fn Story.count_lighter(self, box: BoxId) -> Int {
  all_boxes.count(other => @implies(box, other))
}

// Adds an answer, unless the earlier ones imply the opposite.
pub fn Story.tell(edit self, answer: Answer) {
  require answer.heavier != answer.lighter
  require answer.heavier < @size and answer.lighter < @size

  claim fails == (old self).implies(answer.lighter, answer.heavier)
  claim if fails Contradiction { chain } {
    is_chain(@answers, chain, answer.lighter, answer.heavier)
  }

  claim if fails { identical(self, old self) }
  claim if succeeds { @answers == old @answers + [answer] and @size == old @size }

  if @implies(answer.lighter, answer.heavier) {
    fail Contradiction { chain: @chains[answer.lighter][answer.heavier] }
  }

  @answers.push(answer)
  @chains = chains_after(@chains, answer)
}

// Weights in kilograms, one for each box, that agree with every answer. No two are the same.
pub fn Story.weights(self) -> Weights {
  claim fits(result, @answers)
  claim every a: BoxId, b: BoxId {
    if a != b { result[a] != result[b] }
  }

  prove every answer in @answers {
    @count_lighter(answer.heavier) > @count_lighter(answer.lighter)
  } by {
    heavier_outweighs_more(self, answer.heavier, answer.lighter)
  }

  // The last digit breaks ties.
  var weights: Weights = [0; max_boxes]
  for box in 0..max_boxes { weights[box] = 10 * (1 + @count_lighter(box)) + box }

  weights
}

// Joins each chain that ends at the answer's heavier box to each that starts at its lighter one.
fn chains_after(chains: Chains, answer: Answer) -> Chains {
  claim every a: BoxId, b: BoxId { is_updated(chains, answer, a, b, result[a][b]) }

  var updated: Chains = [[[]; max_boxes]; max_boxes]
  for a in 0..max_boxes { updated[a] = row_after(chains, answer, a) }

  updated
}

fn row_after(chains: Chains, answer: Answer, a: BoxId) -> [Chain; max_boxes] {
  claim every b: BoxId { is_updated(chains, answer, a, b, result[b]) }

  var row = chains[a]
  upper = chains[a][answer.heavier]
  for b in 0..max_boxes {
    lower = chains[answer.lighter][b]
    if upper.is_empty() or lower.is_empty() { continue }
    if row[b].is_empty() or upper.size + lower.size < row[b].size { row[b] = upper + lower }
  }

  row
}

spec fn is_updated(chains: Chains, answer: Answer, a: BoxId, b: BoxId, chain: [BoxId]) -> Bool {
  if leads(chains, a, answer.heavier) and leads(chains, answer.lighter, b) {
    chain == chains[a][answer.heavier] + chains[answer.lighter][b]
      or (leads(chains, a, b) and chain == chains[a][b])
  } else {
    chain == chains[a][b]
  }
}

// What the story implies is true of any weights that fit it. So an answer is only refused if no
// weights could fit it.
pub proof fn implied_is_true(story: Story, weights: Weights, a: BoxId, b: BoxId) {
  require fits(weights, story.answers), story.implies(a, b)

  claim weights[a] > weights[b]
}

// However long a chain of answers is, the story implies that its first box is heavier than its
// last.
pub proof fn chain_is_implied(story: Story, chain: [BoxId], a: BoxId, b: BoxId) {
  require is_chain(story.answers, chain, a, b), chain.size > 1

  claim story.implies(a, b)

  if chain.size > 2 {
    chain_is_implied(story, chain[..chain.size - 1], a, chain[chain.size - 2])
  }
}

// What the story doesn't imply is false of some weights that fit it. So it misses nothing that
// follows by any reasoning, and an answer is only accepted if some weights could fit it.
pub proof fn unimplied_can_be_false(story: Story, a: BoxId, b: BoxId) {
  require a != b, not story.implies(a, b)

  claim any weights: Weights { fits(weights, story.answers) and weights[b] > weights[a] }

  weights = weights_raising(story, b)
  prove every answer in story.answers { weights[answer.heavier] > weights[answer.lighter] } by {
    heavier_outweighs_more(story, answer.heavier, answer.lighter)
  }

  prove fits(weights, story.answers) and weights[b] > weights[a]
}

// Weights that put this box, and those known to be heavier, above all the others.
spec fn weights_raising(story: Story, raised: BoxId) -> Weights {
  claim every box: BoxId {
    result[box] == story.count_lighter(box) + if leads(story.chains, box, raised) { 100 } else { 0 }
  }

  var weights: Weights = [0; max_boxes]
  for box in 0..max_boxes {
    weights[box] = story.count_lighter(box) + if leads(story.chains, box, raised) { 100 } else { 0 }
  }

  weights
}

// No weights that fit put a box in a place that its two counts rule out.
pub proof fn counts_are_true(story: Story, weights: Weights, box: BoxId) {
  require fits(weights, story.answers)

  claim story.count_heavier(box) <= story.row().count(other => weights[other] > weights[box])
  claim story.count_lighter(box) <= story.row().count(other => weights[other] < weights[box])

  prove every a: BoxId, b: BoxId {
    if story.implies(a, b) {
      weights[a] > weights[b] and a < story.size and b < story.size
    }
  } by {
    implied_is_true(story, weights, a, b)
    implied_is_in_row(story, a, b)
  }

  (row, rest) = (all_boxes[..story.size], all_boxes[story.size..])
  prove story.row() == row
  count_join(row, rest, other => story.implies(other, box))
  count_join(row, rest, other => story.implies(box, other))
  count_range(rest, other => story.implies(other, box))
  count_range(rest, other => story.implies(box, other))
  count_grows(row, other => story.implies(other, box), other => weights[other] > weights[box])
  count_grows(row, other => story.implies(box, other), other => weights[other] < weights[box])
}

// A place that's certain is the box's place under any weights that fit the story.
pub proof fn certain_is_true(story: Story, weights: Weights, box: BoxId) {
  require fits(weights, story.answers)

  claim if story.certain_place(box) is some(place) {
    box < story.size
      and place == 1 + story.row().count(other => weights[other] > weights[box])
      and place == story.size - story.row().count(other => weights[other] < weights[box])
  }

  // Whatever the story implies is true of these weights.
  prove every a: BoxId, b: BoxId {
    if story.implies(a, b) { weights[a] > weights[b] }
  }

  if story.certain_place(box) is not none {
    // Each other box is known to be above or below this one, so the two counts are of the same
    // boxes.
    count_same(
      story.row(),
      other => story.implies(other, box),
      other => weights[other] > weights[box],
    )

    // It's either A or related to A, and only boxes of the row are related.
    prove box < story.size by {
      if story.implies(box, 0) { implied_is_in_row(story, box, 0) }
      if story.implies(0, box) { implied_is_in_row(story, 0, box) }
    }

    splits_in_three(story.row(), weights, box)
  }
}

proof fn heavier_outweighs_more(story: Story, a: BoxId, b: BoxId) {
  require story.implies(a, b)

  claim story.count_lighter(a) > story.count_lighter(b)

  count_grows(all_boxes, other => story.implies(b, other), other => story.implies(a, other))
}

// A wider test counts at least as many boxes, and more if some box passes only that one.
proof fn count_grows(boxes: [BoxId], narrow: fn(BoxId) -> Bool, wide: fn(BoxId) -> Bool) {
  require every box in boxes {
    if narrow(box) { wide(box) }
  }

  claim boxes.count(narrow) <= boxes.count(wide)
  claim if boxes.any(box => wide(box) and not narrow(box)) {
    boxes.count(narrow) < boxes.count(wide)
  }

  if boxes.size > 0 { count_grows(boxes[..boxes.size - 1], narrow, wide) }
}

proof fn implied_is_in_row(story: Story, a: BoxId, b: BoxId) {
  require story.implies(a, b)

  claim a < story.size and b < story.size
}

// If no other box weighs the same as this one, each of them is either heavier or lighter.
proof fn splits_in_three(row: [BoxId], weights: Weights, box: BoxId) {
  require every at, other in row {
    other == at and (other == box or weights[other] != weights[box])
  }

  claim row.count(other => weights[other] > weights[box])
      + row.count(other => weights[other] < weights[box])
    == row.size - Int(box < row.size)

  if row.size > 0 { splits_in_three(row[..row.size - 1], weights, box) }
}
