// Prints book.txt, which has the reach of each story that would be slow to search. Run it again
// whenever a machine changes:
//
//     stet build src/write_book.stet -o tmp/write_book && tmp/write_book > src/book.txt
import ./level { Level, Row }
import ./machine { Machine }
import ./move { Side }
import ./reach { book_key, longest_search }
import ./story { Contradiction, Story }

// `stories` counts a story and all that go on from it.
data Search { reach: Int, stories: Int }

// It doesn't use `reach.of`, since that reads the old book.
fn search(level: Level, story: Story, edit lines: List<Text>) -> Search {
  var found = Search { reach: story.answers.size, stories: 1 }
  :ask(question, _) = level.machine.next_move(story) else return found
  for side in Side.all {
    var next = story
    next.tell(question.answer(side)) catch Contradiction(_) { continue }
    below = search(level, next, edit lines)
    found = Search { reach: max(found.reach, below.reach), stories: found.stories + below.stories }
  }

  if found.stories > longest_search { lines.push("{book_key(level, story)} {found.reach}") }
  found
}

fn main() {
  var lines = List<Text>()
  for machine in Machine.all {
    for row in Row.all {
      _ = search(Level { machine, row }, Story.new(row.size), edit lines)
    }
  }

  for line in lines.sorted() { Console.print(line) }
}
