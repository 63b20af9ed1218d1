// The state of the interface, and what the player can do to it. It knows nothing about the screen.
import ./game { Game, Hint }
import ./level { Level, Row }
import ./machine { Machine }
import ./move { Side }
import ./story { Answer, Chain, is_chain }

// What she's told at a question. That's the usual advice, unless her last answer was refused
// because of this chain, or she asked for a hint.
pub type Message = advice | refusal(Chain) | hint(Hint)

pub type App {
  pub readonly game: Game,
  pub readonly message: Message = :advice,
  // The level that's selected in the menu, or none if the menu is closed.
  pub readonly selection: Level?,
  // Whether she's being asked whether to quit. The game or the menu waits behind the question.
  pub readonly is_confirming_quit: Bool = false,
  // The best score of the games that were finished without help, for each level.
  pub readonly best: Map<Level, Int> = Map(),
}
  // A refusal never outlives the answers that it quotes.
  claim if @message is :refusal(chain) {
    chain.size > 1 and is_chain(@game.story.answers, chain, chain[0], chain[chain.size - 1])
  }
  // A best score is never lost or lowered.
  claim every method { keeps_best(old self, self) }
  // Only a helped game shows a hint.
  claim if @message is :hint(_) { @game.is_helped }
  // A helped game sets no best score.
  claim every method {
    if @game.is_helped or (old @game).is_helped { identical(@best, old @best) }
  }
  // The only way out of a helped game is a new one, with nothing to replay.
  claim every method {
    if (old @game).is_helped and not @game.is_helped {
      @game.story.answers.is_empty()
        and @game.tape.is_empty()
        and @game.costs.is_empty()
        and @game.memory.is_empty()
    }
  }
  // A game forgets a pair only if she chooses another level, or gives up a helped game.
  claim every method {
    keeps_pairs(old @game, @game)
      or chose_another(old self, self)
      or ((old @game).is_helped and not @game.is_helped)
  }
  // Opening the menu, moving in it and closing it leave the best scores alone, and the game too,
  // unless she chooses another level.
  claim every method {
    if @selection != old @selection {
      identical(@best, old @best) and (identical(@game, old @game) or chose_another(old self, self))
    }
  }
  // Asking whether to quit, and going back, change nothing else.
  claim every method {
    if @is_confirming_quit != old @is_confirming_quit {
      identical(self, App { ..old self, is_confirming_quit: @is_confirming_quit })
    }
  }

// The menu has closed on a level that wasn't her game's, and that level has taken its place.
spec fn chose_another(before: App, after: App) -> Bool {
  before.selection == after.game.level
    and after.selection is none
    and after.game.level != before.game.level
}

spec fn keeps_pairs(before: Game, after: Game) -> Bool {
  after.level == before.level and every pair, _ in before.memory { after.memory.has(pair) }
}

pub spec fn keeps_best(before: App, after: App) -> Bool {
  every level, points in before.best { after.best.get(level) is some(now) and now >= points }
}

// An answer that contradicts her story changes only the message, which has the whole chain. Any
// other is added to the story.
spec fn accepts_or_refuses(before: App, after: App, answer: Answer) -> Bool {
  if before.game.story.implies(answer.lighter, answer.heavier) {
    after.message is :refusal(chain)
      and is_chain(after.game.story.answers, chain, answer.lighter, answer.heavier)
      and identical(after, App { ..before, message: after.message })
  } else {
    after.message is :advice and after.game.story.answers == before.game.story.answers + [answer]
  }
}

pub fn App.new() -> App {
  first = Level { machine: :skeptic, row: :short }
  App { game: Game.new(first), selection: first }
}

pub fn App.open_menu(edit self) { @selection = @game.level }

// Moves the menu's selection, which wraps around at the ends.
pub fn App.move_selection(edit self, machines: Int = 0, rows: Int = 0) {
  edit level = @selection else return
  level.machine = Machine.all[(Int(level.machine) + machines).floor_mod(Machine.all.size)]
  level.row = Row.all[(Int(level.row) + rows).floor_mod(Row.all.size)]
}

// Closes the menu. Her game carries on, finished or not, if its level is the one that's selected.
// Any refusal or hint has waited unseen behind the menu, and goes now.
pub fn App.play(edit self) {
  // A game that carries on keeps its memory, and a new one has none.
  claim if old @selection is some(level) {
    if level == (old @game).level { identical(@game, old @game) } else { @game.memory.is_empty() }
  }

  level = @selection.take() else return
  @message = :advice
  if level != @game.level { @game = Game.new(level) }
}

pub fn App.answer(edit self, side: Side) {
  claim if (old @game).move() returns :ask(question, _) {
    accepts_or_refuses(old self, self, question.answer(side))
  }

  @message = :advice
  @game.answer(side) catch contradiction { @message = :refusal(contradiction.chain) }
  if @game.move() is :announce(_) and not @game.is_helped {
    edit best = @best.get_or_insert(@game.level, 0)
    best = max(best, @game.score())
  }
}

pub fn App.take_hint(edit self) {
  if @game.take_hint() is some(hint) { @message = :hint(hint) }
}

pub fn App.rewind(edit self) {
  claim @game.story.answers == (old @game).story.answers[..max((old @game).score() - 1, 0)]
  claim identical(@game.memory, (old @game).memory)

  @message = :advice
  @game.rewind()
}

// A helped game gives way to a new one, since replaying its tape would pass off the help as her
// own.
pub fn App.restart(edit self) {
  claim @game.story.answers.is_empty()
  claim if (old @game).is_helped {
    @game.memory.is_empty()
  } else {
    identical(@game.memory, (old @game).memory)
  }

  @message = :advice
  if @game.is_helped { @game = Game.new(@game.level) } else { @game.rewind_to(0) }
}

// Rewinds to just before the latest known slip, if there is one.
pub fn App.rewind_to_slip(edit self) {
  claim if (old @game).last_slip() is some(at) {
    @game.story.answers == (old @game).story.answers[..at]
      and identical(@game.memory, (old @game).memory)
  } else {
    identical(self, old self)
  }

  at = @game.last_slip() else return
  @message = :advice
  @game.rewind_to(at)
}

// Gives her last answer about this pair again. It's an answer like any other, so it may end the
// game with a best score, or be refused if her story has changed since.
pub fn App.replay(edit self) {
  claim if (old @game).move() returns :ask(question, _) {
    if (old @game).memory.get(question) is some(side) {
      accepts_or_refuses(old self, self, question.answer(side))
    } else {
      identical(self, old self)
    }
  }

  // It isn't help, and a game that ends on it counts toward her best score.
  claim @game.is_helped == (old @game).is_helped
  claim if @game.score() > (old @game).score()
      and not @game.is_helped
      and @game.move() returns :announce(_) {
    @best.get(@game.level) is some(points) and points >= @game.score()
  }

  if @game.remembered_side() is some(side) { @answer(side) }
}

pub fn App.has_something_to_lose(self) -> Bool {
  not @best.is_empty() or @game.remembers_any_answer()
}

pub fn App.ask_about_quitting(edit self) { @is_confirming_quit = true }

pub fn App.cancel_quitting(edit self) { @is_confirming_quit = false }
