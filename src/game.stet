// One game: the machine asks, and the player answers, rewinds and replays.
import ./level { Level }
import ./move { Move, Question, Side }
import ./reach
import ./story { Answer, Contradiction, Story, Weights, certain_is_true, fits, is_chain }

pub type Game {
  pub readonly level: Level,
  pub readonly story: Story,
  // The story as it was before each of its answers.
  earlier: List<Story> = [],
  // The story's answers, and then those that were rewound and wait to be replayed.
  pub readonly tape: List<Answer> = [],
  // The cost of each of the tape's first answers, as far as a game with them has ended.
  pub readonly costs: List<Int> = [],
  // Her latest accepted answer to each question, whether or not it's still on the tape.
  pub readonly memory: Map<Question, Side> = Map(),
  pub readonly is_helped: Bool = false,
}
  claim @story.size == @level.row.size and every story in @earlier { story.size == @story.size }
  claim @earlier.size == @story.answers.size
  claim every count, story in @earlier { story.answers == @story.answers[..count] }
  // The tape begins with the story.
  claim @story.answers.size <= @tape.size and @story.answers == @tape[..@story.answers.size]
  claim every method { @level == old @level }
  // No cost outlives its answer's place on the tape.
  claim @costs.size <= @tape.size
  // A game that was helped stays so.
  claim every method { @is_helped or not old @is_helped }
  // Each answer on the tape is the one that's remembered for its pair.
  claim every answer in @tape { remembers(@memory, answer) }
  // Only an accepted answer changes the memory.
  claim every method {
    @score() > (old self).score() or identical(@memory, old @memory)
  }

spec fn remembers(memory: Map<Question, Side>, answer: Answer) -> Bool {
  (heavier, lighter) = (answer.heavier, answer.lighter)
  if heavier < lighter {
    memory.get(Question { left: heavier, right: lighter }) == :left
  } else {
    lighter < heavier and memory.get(Question { left: lighter, right: heavier }) == :right
  }
}

// The reach after choosing each side, or none for a side that would be refused.
pub data Hint { left: Int?, right: Int? }

pub fn Game.new(level: Level) -> Game {
  claim result.score() == 0
  claim result.level == level and result.story.answers.is_empty() and result.tape.is_empty()
  claim result.costs.is_empty() and result.memory.is_empty() and not result.is_helped

  Game { level, story: Story.new(level.row.size) }
}

pub fn Game.score(self) -> Int { @story.answers.size }

pub fn Game.remembers_any_answer(self) -> Bool { not @memory.is_empty() }

pub fn Game.move(self) -> Move { @level.machine.next_move(@story) }

// The side that she last chose about the pair that the machine is asking about, if she ever has. An
// answer on the tape is always the latest about its pair, so this is any rewound one that's
// waiting.
pub fn Game.remembered_side(self) -> Side? {
  claim match @move() {
    :ask(question, _) => result == @memory.get(question)
    :announce(_) => result is none
  }

  // It never goes against an answer on the tape, rewound or not.
  claim if result is some(side) and @move() is :ask(question, _) {
    again = question.answer(side)
    not @tape.has(Answer { heavier: again.lighter, lighter: again.heavier })
  }

  :ask(question, _) = @move() else return none
  @memory.get(question)
}

// Says that the box on this side is the heavier. It fails with a Contradiction if it can't be, and
// does nothing if the machine has finished.
pub fn Game.answer(edit self, side: Side) {
  claim if fails { identical(self, old self) }
  claim match (old self).move() {
    :announce(_) => succeeds and identical(self, old self)
    :ask(question, _) => {
      answer = question.answer(side)
      if (old @story).implies(answer.lighter, answer.heavier) {
        fails Contradiction { chain }
          and is_chain(@story.answers, chain, answer.lighter, answer.heavier)
      } else {
        succeeds
          and @story.answers == (old @story).answers + [answer]
          and @score() == (old self).score() + 1
      }
    }
  }

  // An accepted answer is remembered for its pair, and every other pair keeps what it had.
  claim if succeeds and (old self).move() is :ask(question, _) {
    every pair: Question {
      @memory.get(pair) == if pair == question { side } else { (old @memory).get(pair) }
    }
  }

  // Hindsight isn't help.
  claim @is_helped == old @is_helped

  // The answer that ends a game gives each answer a cost, and they add up to the shortfall. Any
  // other makes no cost known, and drops just those of the answers that it takes off the tape.
  claim if @score() > (old self).score() {
    match @move() {
      :announce(_) => @costs.size == @score() and @costs.sum() == @level.top_score() - @score()
      :ask(_, _) => @costs
        == if (old @tape).get((old self).score()) == @story.answers.last() {
          old @costs
        } else {
          (old @costs).first_items((old self).score())
        }
    }
  }

  :ask(question, _) = @move() else return
  answer = question.answer(side)
  old_score = @score()
  var next = @story
  next.tell(answer)
  @earlier.push(replace(edit @story, next))
  @memory[question] = side

  // The rewound answers and their costs only make sense for as long as she repeats them.
  if @tape.get(old_score) != answer {
    @tape.truncate(old_score)
    @costs.truncate(old_score)
    @tape.push(answer)
  }

  if @move() is :announce(_) { @costs = hindsight(@level, @story.answers, @earlier, @costs) }
}

// How far each answer of a finished game lowered the reach, which fell from the top score to the
// final one. It works back from the end, so that no game is searched twice.
fn hindsight(level: Level, answers: [Answer], earlier: [Story], known: [Int]) -> List<Int> {
  claim result.size == answers.size
  claim answers.is_empty() or result.sum() == level.top_score() - answers.size

  var costs = List<Int>(), after = answers.size
  for at in reverse 0..answers.size {
    invariant costs.sum() == after - answers.size

    before = if at == 0 {
      level.top_score()
    } else if known.get(at) is some(cost) {
      after + cost
    } else {
      reach.before(level, earlier[at], answers[at], after)
    }

    costs.insert(0, before - after)
    after = before
  }

  costs
}

// Whether the answer at this place on the tape is known to have cost something.
pub fn Game.is_slip(self, at: Int) -> Bool { @costs.get(at) is some(cost) and cost > 0 }

// The place of the latest known slip among the answers that stand.
pub fn Game.last_slip(self) -> Size? {
  claim if result is some(at) { at < @score() and @is_slip(at) }
  claim every at in 0..@score() {
    if @is_slip(at) { result is some(latest) and at <= latest }
  }

  @costs.first_items(@score()).find_last_where(cost => cost > 0)
}

// Looks ahead, which makes the game helped. There's no hint once the machine has finished.
pub fn Game.take_hint(edit self) -> Hint? {
  // Nothing else changes, so the machine's story doesn't.
  claim identical(self, Game { ..old self, is_helped: old @is_helped or result is not none })

  :ask(question, _) = @move() else return none
  @is_helped = true
  Hint {
    left: reach.after(@level, @story, question.answer(:left)),
    right: reach.after(@level, @story, question.answer(:right)),
  }
}

// Takes back the last answer, if there is one. It stays on the tape.
pub fn Game.rewind(edit self) {
  claim @story.answers == (old @story).answers[..max((old self).score() - 1, 0)]
  claim @costs == old @costs and @is_helped == old @is_helped

  if @earlier.pop() is some(story) { @story = story }
}

// Takes back all but this many answers.
pub fn Game.rewind_to(edit self, count: Size) {
  claim @story.answers == (old @story).answers[..min(count, (old self).score())]
  claim @costs == old @costs and @is_helped == old @is_helped

  while @score() > count { @rewind() }
}

// The box that the machine names is the one that it's after, whatever weights fit the answers. This
// says what each goal means without `Goal.place`, which the machine's own check uses.
pub proof fn named_box_is_right(game: Game, weights: Weights) {
  require fits(weights, game.story.answers)

  claim if game.move() returns :announce(box) {
    row = game.story.row()
    heavier = row.count(other => weights[other] > weights[box])
    lighter = row.count(other => weights[other] < weights[box])
    box < game.level.row.size
      and heavier + lighter == row.size - 1
      and match game.level.machine.goal {
        :heaviest => heavier == 0
        :runner_up => heavier == 1
        :middle => heavier == lighter
      }
  }

  if game.move() returns :announce(box) { certain_is_true(game.story, weights, box) }
}

// The machine goes by the story alone, so it can't learn from an answer that was rewound, or one
// that's only remembered.
pub proof fn move_depends_only_on_story(game: Game, other: Game) {
  require game.level == other.level, identical(game.story, other.story)

  claim if game.move() returns move { other.move() == move }
}
