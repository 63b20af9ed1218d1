import ./level { Row }
import ./machine { Machine }

// Every game that goes on from a story: the scores that they end on, and how many stories they
// have. `slips` is the most slips in one of them.
data Games { scores: Set<Int>, stories: Int, slips: Int = 0 }

// Plays them all, without the book. On the way, it judges the reach of each story that leads to at
// least this many.
fn play_out(level: Level, story: Story, judged_from: Int) -> Games {
  var games = Games { scores: Set(), stories: 1 }, branches = List<(Answer, Games)>()
  match level.machine.next_move(story) {
    :announce(_) => _ = games.scores.add(story.answers.size)
    :ask(question, _) => for side in Side.all {
      var next = story
      next.tell(question.answer(side)) catch Contradiction(_) {
        expect after(level, story, question.answer(side)) is none
        continue
      }

      below = play_out(level, next, judged_from)
      games.scores.add_all(below.scores)
      games.stories += below.stories
      branches.push((question.answer(side), below))
    }
  }

  for (_, below) in branches {
    is_slip = below.scores.keys().max() != games.scores.keys().max()
    games.slips = max(games.slips, below.slips + Int(is_slip))
  }

  // So no search is long, and no line of the book goes unjudged.
  expect book.has(book_key(level, story)) == (games.stories > longest_search)
  if games.stories >= judged_from {
    reach = of(level, story)
    expect games.scores.has(reach) and games.scores.all(score => score <= reach)
    for (answer, below) in branches {
      reach_after = below.scores.keys().max() else panic("every game ends")
      expect before(level, story, answer, reach_after) == reach
    }
  }

  games
}

fn expect_true_reaches(level: Level, judged_from: Int) {
  games = play_out(level, Story.new(level.row.size), judged_from)
  expect games.scores.keys().max() == level.top_score()

  // The result's row has room for seven.
  expect games.slips <= 7
}

test "every reach with five or seven boxes can be reached, and can't be beaten" {
  set_time_limit(120s)
  level = Level { machine: each(Machine.all), row: each(Row.short, Row.medium) }
  expect_true_reaches(level, judged_from: 1)
}

// These are the whole book, and the longest searches. The shorter ones are parts of those.
test "the early reaches with nine boxes can be reached, and can't be beaten" {
  set_time_limit(300s)
  level = Level { machine: each(Machine.all), row: :long }
  expect_true_reaches(level, judged_from: longest_search / 2)
}
