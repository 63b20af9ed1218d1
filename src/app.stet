// The state of the interface, and what the player can do to it. It knows nothing about the screen.
import ./game { Game }
import ./level { Level }
import ./move { Side }
import ./story { Chain }

pub type App {
  pub readonly game: Game,
  // Why the last answer was refused, or empty if it wasn't.
  pub readonly refusal: Chain = [],
}

pub fn App.new() -> App {
  App { game: Game.new(Level { machine: :skeptic, row: :short }) }
}

pub fn App.answer(edit self, side: Side) {
  @refusal.clear()
  @game.answer(side) catch contradiction { @refusal = contradiction.chain }
}

pub fn App.rewind(edit self) {
  @refusal.clear()
  @game.rewind()
}

pub fn App.rewind_all(edit self) {
  @refusal.clear()
  @game.rewind_all()
}

pub fn App.replay(edit self) {
  @refusal.clear()
  @game.replay()
}
