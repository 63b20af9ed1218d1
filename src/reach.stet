// A story's reach is the highest score that its game can still end on.
import ./level { Level }
import ./move { Side }
import ./story { Answer, Contradiction, Story }

// Plays every game that goes on from this story.
pub fn of(level: Level, story: Story) -> Int {
  :ask(question, _) = level.machine.next_move(story) else return story.answers.size
  var highest = 0
  for side in Side.all {
    if after(level, story, question.answer(side)) is some(points) { highest = max(highest, points) }
  }

  highest
}

// The reach once this answer is given, or none if it would be refused.
pub fn after(level: Level, story: Story, answer: Answer) -> Int? {
  var next = story
  next.tell(answer) catch Contradiction(_) { return none }
  of(level, next)
}
