// The machines, and what each of them is after.
//
// A machine keeps no state. For each move it follows its plan from the top, reading the story,
// until it comes to a question that it hasn't asked. So it can't know anything that it wasn't told,
// and can't remember an answer that was taken back.
import ./machines/heaviest
import ./machines/middle
import ./machines/runner_up
import ./move { Move }
import ./story { RowSize, Story }

pub table Goal | title: Str {
  heaviest     | "the heaviest"
  runner_up    | "the runner-up"
  middle       | "the middle one"
}

// The place of the box that's wanted, where 1 is the heaviest.
pub fn Goal.place(self, size: RowSize) -> Int {
  match self {
    :heaviest => 1
    :runner_up => 2
    :middle => size / 2 + 1
  }
}

pub table Machine | title: Str      | goal: Goal {
  skeptic         | "The Skeptic"   | :heaviest
  librarian       | "The Librarian" | :heaviest
  judge           | "The Judge"     | :runner_up
  referee         | "The Referee"   | :runner_up
  gambler         | "The Gambler"   | :middle
  auditor         | "The Auditor"   | :middle
  detective       | "The Detective" | :middle
}

pub fn Machine.next_move(self, story: Story) -> Move uses nothing {
  claim if result is :announce(box) { story.certain_place(box) == @goal.place(story.size) }

  move = match self {
    :skeptic => heaviest.skeptic(story)
    :librarian => heaviest.librarian(story)
    :judge => runner_up.judge(story)
    :referee => runner_up.referee(story)
    :gambler => middle.gambler(story)
    :auditor => middle.auditor(story)
    :detective => middle.detective(story)
  }

  if move is :announce(box) and story.certain_place(box) != @goal.place(story.size) {
    panic("{@title} guessed")
  }

  move
}
