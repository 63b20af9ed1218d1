// One game: the machine asks, and the player answers, rewinds and replays.
import ./level { Level }
import ./move { Move, Side }
import ./story { Answer, Contradiction, Story, is_chain }

// `earlier` has the story as it was before each answer. `undone` has the answers that were rewound,
// with the next one to replay at its end.
pub type Game {
  pub readonly level: Level,
  pub readonly story: Story,
  earlier: List<Story> = [],
  pub readonly undone: List<Answer> = [],
}
  claim @earlier.size == @story.answers.size
  claim every count, story in @earlier { story.answers == @story.answers[..count] }

pub fn Game.new(level: Level) -> Game {
  claim result.score() == 0

  Game { level, story: Story.new(level.row.size) }
}

pub fn Game.score(self) -> Int { @story.answers.size }

pub fn Game.move(self) -> Move { @level.machine.next_move(@story) }

// Says that the box on this side is the heavier. It fails with a Contradiction if it can't be, and
// does nothing if the machine has finished.
pub fn Game.answer(edit self, side: Side) {
  claim if fails { identical(self, old self) }
  claim match (old self).move() {
    :announce(_) => succeeds and identical(self, old self)
    :ask(question, _) => {
      answer = question.answer(side)
      if (old @story).implies(answer.lighter, answer.heavier) {
        fails Contradiction { chain }
          and is_chain(@story.answers, chain, answer.lighter, answer.heavier)
      } else {
        succeeds
          and @story.answers == (old @story).answers + [answer]
          and @score() == (old self).score() + 1
      }
    }
  }

  :ask(question, _) = @move() else return
  answer = question.answer(side)
  var next = @story
  next.tell(answer)
  @earlier.push(replace(edit @story, next))

  // The rewound answers only make sense for as long as she repeats them.
  if @undone.pop() != answer { @undone.clear() }
}

// Takes back the last answer, if there is one.
pub fn Game.rewind(edit self) {
  claim @story.answers == (old @story).answers[..max((old self).score() - 1, 0)]

  last = @story.answers.last() else return
  @story = @earlier.pop() else panic("each answer has a story before it")
  @undone.push(last)
}

pub fn Game.rewind_all(edit self) {
  claim @score() == 0

  while @score() > 0 { @rewind() }
}

// Gives the answer that was last rewound again, if there is one.
pub fn Game.replay(edit self) {
  answer = @undone.last() else return
  @answer(if answer.heavier < answer.lighter { :left } else { :right }) catch _ {
    panic("the same story accepted this answer before")
  }
}
