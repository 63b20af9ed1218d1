// These tests play every game that a machine allows, by giving both answers to each question.
import ./level { Level, Row }
import ./move { Side }
import ./story { Contradiction }
import ./testing/plans { Position, expect_plan_finished, expect_true_progress }

// The lowest and highest scores of all the games that go on from this story. Each question has to
// be a new one about the row, and each game has to end with weights that prove the machine right.
// Only three machines ask what's already implied.
fn score_range(machine: Machine, story: Story) -> (Int, Int) {
  match machine.next_move(story) {
    :announce(box) => {
      weights = story.weights()
      heavier = weights[..story.size].count(weight => weight > weights[box])
      expect box < story.size
      expect heavier == match machine.goal {
        :heaviest => 0
        :runner_up => 1
        :middle => story.size - 1 - heavier
      }

      (story.answers.size, story.answers.size)
    }
    :ask(question, _) => {
      expect question.right < story.size and story.said(question.left, question.right) is none
      expect machine is :skeptic | :prosecutor | :auditor
        or not story.relates(question.left, question.right)
      var lowest = Int.max_value(), highest = 0
      for side in Side.all {
        var next = story
        next.tell(question.answer(side)) catch Contradiction(_) { continue }
        (low, high) = score_range(machine, next)
        (lowest, highest) = (min(lowest, low), max(highest, high))
      }

      (lowest, highest)
    }
  }
}

// The ranges for rows of 5, 7 and 9 boxes. The top of each is what the player is told to aim for.
fn score_ranges(machine: Machine) -> List<(Int, Int)> {
  Row.all.map(row => {
    (lowest, highest) = score_range(machine, Story.new(row.size))
    expect highest == Level { machine, row }.top_score()
    (lowest, highest)
  })
}

test "the Skeptic can be made to ask about every pair" {
  set_time_limit(120s)
  expect score_ranges(:skeptic) == [(4, 10), (6, 21), (8, 36)]
}

test "the Librarian's worst case is binary insertion's" {
  set_time_limit(120s)
  expect score_ranges(:librarian) == [(6, 8), (10, 14), (16, 21)]
}

test "the Prosecutor can be made to ask 6, 11 and 16 questions" {
  expect score_ranges(:prosecutor) == [(4, 6), (7, 11), (10, 16)]
}

test "the Judge needs one or two questions for each challenger" {
  set_time_limit(120s)
  expect score_ranges(:judge) == [(4, 7), (6, 11), (8, 15)]
}

test "the Referee needs n + ceil(log2 n) - 2 questions at worst" {
  set_time_limit(120s)
  expect score_ranges(:referee) == [(5, 6), (7, 8), (9, 11)]
}

test "the Gambler can be made to ask about every pair" {
  set_time_limit(120s)
  expect score_ranges(:gambler) == [(4, 10), (6, 21), (8, 36)]
}

test "the Auditor can be made to ask about every pair" {
  set_time_limit(120s)
  expect score_ranges(:auditor) == [(4, 10), (6, 21), (8, 36)]
}

test "the Detective needs far fewer questions at worst" {
  set_time_limit(120s)
  expect score_ranges(:detective) == [(5, 7), (9, 12), (12, 19)]
}

fn expect_true_plans(level: Level, story: Story) {
  :ask(question, progress) =
    level.machine.next_move(story) else return expect_plan_finished(level, story.answers)

  expect_true_progress(Position { level, answers: story.answers, question }, progress)
  for side in Side.all {
    var next = story
    next.tell(question.answer(side)) catch Contradiction(_) { continue }
    expect_true_plans(level, next)
  }
}

// Every game of nine boxes would take too long, so screen.tests plays those at random.
test "each machine follows its plan, and its step and piles are true" {
  set_time_limit(120s)
  level = Level { machine: each(Machine.all), row: each(:short, :medium) }
  expect_true_plans(level, Story.new(level.row.size))
}

// The Prosecutor has only about a thousand.
test "the Prosecutor follows its plan in every game of nine boxes too" {
  set_time_limit(120s)
  expect_true_plans(Level { machine: :prosecutor, row: :long }, Story.new(9))
}
