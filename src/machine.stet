// The machines, and what each of them is after.
//
// A machine keeps no state. For each move it follows its plan from the top, reading the story,
// until it comes to a question that it hasn't asked. So it can't know anything that it wasn't told,
// and can't remember an answer that was taken back.
import ./machines/heaviest
import ./machines/middle
import ./machines/runner_up
import ./move { Move }
import ./story { RowSize, Story }

pub table Goal | title: Str {
  heaviest     | "the heaviest"
  runner_up    | "the runner-up"
  middle       | "the middle one"
}

// The place of the box that's wanted, where 1 is the heaviest.
pub fn Goal.place(self, size: RowSize) -> Int {
  match self {
    :heaviest => 1
    :runner_up => 2
    :middle => size / 2 + 1
  }
}

pub table Machine | title: Str       | goal: Goal {
  skeptic         | "The Skeptic"    | :heaviest
  librarian       | "The Librarian"  | :heaviest
  prosecutor      | "The Prosecutor" | :heaviest
  judge           | "The Judge"      | :runner_up
  referee         | "The Referee"    | :runner_up
  gambler         | "The Gambler"    | :middle
  auditor         | "The Auditor"    | :middle
  detective       | "The Detective"  | :middle
}

pub fn Machine.motto(self) -> Str {
  match self {
    :skeptic => "I believe nothing that I haven't heard in so many words."
    :librarian => "How can one find anything until everything is in order?"
    :prosecutor => "Just a few more questions, if you don't mind."
    :judge => "Everyone gets a hearing. Some get two."
    :referee => "Only those who lost to the best can be second best."
    :gambler => "This one feels like the middle. I'm usually lucky."
    :auditor => "I count everything, and I infer nothing."
    :detective => "Whatever you can deduce, I have deduced already."
  }
}

// The steps that the player is shown. A machine's Progress names one of these.
pub fn Machine.plan(self) -> [Str; 3] {
  match self {
    :skeptic => [
      "Crown the first box.",
      "Weigh the champion against every other box, from the left.",
      "If it loses, crown the winner and start again.",
    ]
    :librarian => [
      "Shelve each box, heaviest first.",
      "To find its slot, keep halving the boxes that it could go among.",
      "When all are shelved, name the first.",
    ]
    :prosecutor => [
      "Weigh each box against its neighbor on the right, from the left.",
      "Weigh the two leftmost that have never lost, until one is champion.",
      "Cross-examine: weigh the champion against the box farthest below it, until no shortest chain has four boxes. Then name the champion.",
    ]
    :judge => [
      "Award gold and silver to A and B.",
      "Weigh the next box against silver.",
      "If it wins, weigh it against gold. At the end, name the silver.",
    ]
    :referee => [
      "Hold a knockout. An odd box out rests at each end by turns.",
      "Play off the boxes that lost to the champion itself.",
      "Name the winner of the play-off.",
    ]
    :gambler => [
      "Bet on the leftmost box: the pivot.",
      "Weigh the rest against it.",
      "If it isn't the middle one, keep the side that has it and bet again.",
    ]
    :auditor => [
      "Suspect each box, from the left.",
      "Weigh it against the others, until over half fall on one side.",
      "If that never happens, name it.",
    ]
    :detective => [
      "Rule out each box that can't be in the middle.",
      "Weigh the two unrelated suspects whose places are most alike.",
      "Name the last suspect left.",
    ]
  }
}

pub fn Machine.next_move(self, story: Story) -> Move uses nothing {
  claim if result is :announce(box) { story.certain_place(box) == @goal.place(story.size) }

  move = match self {
    :skeptic => heaviest.skeptic(story)
    :librarian => heaviest.librarian(story)
    :prosecutor => heaviest.prosecutor(story)
    :judge => runner_up.judge(story)
    :referee => runner_up.referee(story)
    :gambler => middle.gambler(story)
    :auditor => middle.auditor(story)
    :detective => middle.detective(story)
  }

  if move is :announce(box) and story.certain_place(box) != @goal.place(story.size) {
    panic("{@title} guessed")
  }

  move
}
