import ./level { Row }
import ./machine { Machine }

// The final score of every game that goes on from this story. On the way, it expects each reach to
// be one of the scores that are left, with none above it.
fn final_scores(level: Level, story: Story) -> Set<Int> {
  var scores = Set<Int>()
  match level.machine.next_move(story) {
    :announce(_) => _ = scores.add(story.answers.size)
    :ask(question, _) => for side in Side.all {
      var next = story
      next.tell(question.answer(side)) catch Contradiction(_) {
        expect after(level, story, question.answer(side)) is none
        continue
      }

      scores.add_all(final_scores(level, next))
    }
  }

  reach = of(level, story)
  expect scores.has(reach) and scores.all(score => score <= reach)
  scores
}

test "every reach with five or seven boxes can be reached, and can't be beaten" {
  set_time_limit(120s)
  level = Level { machine: each(Machine.all), row: each(Row.short, Row.medium) }
  expect final_scores(level, Story.new(level.row.size)).keys().max() == level.cruelest()
}
