// What a machine does next.
import ./story { Answer, BoxId }

pub type Move = ask(Question, Progress) | announce(BoxId)

// Which of two boxes is heavier? They're named by where they stand in the row.
pub data Question { left: BoxId, right: BoxId } where left < right

pub type Side = left | right

// The answer that the box on this side is the heavier.
pub fn Question.answer(self, side: Side) -> Answer {
  claim (result.heavier == @left and result.lighter == @right) == (side is :left)
  claim (result.heavier == @right and result.lighter == @left) == (side is :right)

  match side {
    :left => Answer { heavier: @left, lighter: @right }
    :right => Answer { heavier: @right, lighter: @left }
  }
}

// How far a machine has got: a step of its plan, from 1, and the piles that it has sorted boxes
// into.
pub data Progress { step: Size, piles: List<Pile> }
pub data Pile { label: Text, boxes: List<BoxId> }

pub fn pile(label: Str, boxes: [BoxId]) -> Pile { Pile { label, boxes } }

pub fn ask(a: BoxId, b: BoxId, step: Size, take piles: List<Pile>) -> Move {
  require a != b

  :ask(Question { left: min(a, b), right: max(a, b) }, Progress { step, piles })
}
