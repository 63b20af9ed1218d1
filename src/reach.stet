// A story's reach is the highest score that its game can still end on.
//
// It's found by playing every game that goes on from the story. Early in a long row that would take
// seconds, which is also too much for the build to work out, so those stories are in a book.
import ./level { Level }
import ./move { Side }
import ./story { Answer, Contradiction, Story }

// The most stories that one search may visit. Each takes a few microseconds. A hint makes two
// searches, and the answer that ends a game makes one in all.
pub const longest_search = 4000

// write_book.stet writes this file. Each line has a story's key, and then its reach.
const book_text: Str = embed "book.txt"

const book: Map<Text, Int> = Map.of(book_text.lines(), line => {
  (key, some(points)) = line.cut_last(' ') else panic("a line has no reach")
  (key, points.to_int() else panic("{points} isn't a reach"))
})

// The level, and the side that each answer chose, as in "gambler 9 :LRR".
pub fn book_key(level: Level, story: Story) -> Text {
  var key = "{level.machine.name} {story.size} :"
  for answer in story.answers {
    key.push(if answer.heavier < answer.lighter { 'L' } else { 'R' })
  }

  key
}

pub fn of(level: Level, story: Story) -> Int {
  :ask(question, _) = level.machine.next_move(story) else return story.answers.size
  if book.get(book_key(level, story)) is some(points) { return points }

  var highest = 0
  for side in Side.all {
    if after(level, story, question.answer(side)) is some(points) { highest = max(highest, points) }
  }

  highest
}

// The reach once this answer is given, or none if it would be refused.
pub fn after(level: Level, story: Story, answer: Answer) -> Int? {
  var next = story
  next.tell(answer) catch Contradiction(_) { return none }
  of(level, next)
}

// The story's reach, given what it is after this answer. So only the other answer is searched.
pub fn before(level: Level, story: Story, answer: Answer, reach_after: Int) -> Int {
  if book.get(book_key(level, story)) is some(points) { return points }

  other = Answer { heavier: answer.lighter, lighter: answer.heavier }
  points = after(level, story, other) else return reach_after
  max(points, reach_after)
}
