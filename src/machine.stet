// The machines, and what each of them is after.
//
// A machine keeps no state. For each move it follows its plan from the top, reading the story,
// until it comes to a question that it hasn't asked. So it can't know anything that it wasn't told,
// and can't remember an answer that was taken back.
import ./machines/heaviest
import ./move { Move }
import ./story { RowSize, Story }

pub table Goal | title: Str {
  heaviest     | "the heaviest"
}

// The place of the box that's wanted, where 1 is the heaviest.
pub fn Goal.place(self, _size: RowSize) -> Int {
  match self {
    :heaviest => 1
  }
}

pub table Machine | title: Str      | goal: Goal {
  skeptic         | "The Skeptic"   | :heaviest
  librarian       | "The Librarian" | :heaviest
}

pub fn Machine.next_move(self, story: Story) -> Move uses nothing {
  claim if result is :announce(box) { story.certain_place(box) == @goal.place(story.size) }

  move = match self {
    :skeptic => heaviest.skeptic(story)
    :librarian => heaviest.librarian(story)
  }

  if move is :announce(box) and story.certain_place(box) != @goal.place(story.size) {
    panic("{@title} guessed")
  }

  move
}
