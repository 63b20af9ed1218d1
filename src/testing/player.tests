// A player who knows the game only by its keys and its screen. She keeps her own record of what she
// has said, so that tests can judge the screen by that, and not by the game's state.
import random
import extra/term_ui as ui
import ../app { App }
import ../level { Level, Row }
import ../machine { Machine }
import ../move { Question, Side }
import ../reach
import ../story { Answer, BoxId, Story }
import ./codes { down, enter, left, right, up }
import ./layout { Screen, draw }
import ./model

pub const letters = "ABCDEFGHI"

pub fn letter(box: BoxId) -> Str { letters[box..box + 1] }

pub fn box_named(name: Str) -> BoxId {
  BoxId(letters.find_bytes(name) else panic("no box is named {name}"))
}

// `rewound` has the answers that she took back, in the order that she gave them. `refused` is the
// answer that her last key tried, if it contradicted the others. `learned` has the cost of each
// answer on the tape that she has finished a game with. `history` has every answer that was
// accepted in this game, in order.
pub type Player {
  app: App,
  session: ui.Session,
  pub readonly level: Level,
  pub readonly screen: Screen = Screen {},
  pub readonly answers: List<Answer> = [],
  pub readonly rewound: List<Answer> = [],
  pub readonly refused: Answer? = none,
  pub readonly best: Int? = none,
  pub readonly is_helped: Bool = false,
  pub readonly is_reading_hint: Bool = false,
  pub readonly learned: Map<Answer, Int> = Map(),
  history: List<Answer> = [],
}

// Chooses the level from the menu, and starts it.
pub fn Player.new(level: Level) -> Player {
  var player = Player { app: App.new(), session: ui.Session.new((80, 23)), level }
  player.press(down.repeat(Int(level.machine)) + right.repeat(Int(level.row)) + enter)
  player
}

// Starts a level, and gives these answers, which are written as for `say`.
pub fn player_after(answers: Str, machine: Machine = :skeptic, row: Row = :short) -> Player {
  var player = Player.new(Level { machine, row })
  player.say(answers)
  player
}

pub fn Player.press(edit self, keys: Str) {
  @session.send_keys(keys, uses_alt: false)
  @screen = draw(edit @session, edit @app)
}

pub fn Player.resize(edit self, size: (Size, Size)) {
  @session.resize(size)
  @screen = draw(edit @session, edit @app)
}

// What she'd see now in a window of another size.
pub fn Player.screen_in(self, size: (Size, Size)) -> Screen {
  var app = copy @app, session = ui.Session.new(size)
  draw(edit session, edit app)
}

// The question on the screen, or none if the machine has finished.
pub fn Player.question(self) -> Question? {
  speech = @screen.speech().text()
  names = try speech.trim().strip_prefix("“Which is heavier, ")
  [first, "or", second] = names.trim_suffix("?”").words().list() else panic("it asks {names}")
  Question { left: box_named(first), right: box_named(second) }
}

// What she last said in this game about the two boxes that the machine is asking about.
pub fn Player.remembered(self) -> Answer? {
  question = try @question()
  pair = [question.left, question.right]
  @history.last_where(answer => pair.has(answer.heavier) and pair.has(answer.lighter))
}

// Presses this side's arrow. Returns whether the game ought to accept that answer.
pub fn Player.choose(edit self, side: Side) -> Bool {
  question = @question() else panic("the machine has finished")
  answer = match side {
    :left => Answer { heavier: question.left, lighter: question.right }
    :right => Answer { heavier: question.right, lighter: question.left }
  }

  @press(if side is :left { left } else { right })
  @note_attempt(answer)
}

// Returns whether the game ought to accept this answer.
fn Player.note_attempt(edit self, answer: Answer) -> Bool {
  if model.follows(@answers, answer.lighter, answer.heavier) {
    @refused = answer
    @is_reading_hint = false
    return false
  }

  @note(answer)
  true
}

// Tries each of these answers, such as "A>B C>B", and expects each to be about the two boxes that
// the machine is asking about. At an "R" among them, she presses that key.
pub fn Player.say(edit self, answers: Str) {
  for answer in answers.words() {
    if answer == "R" {
      @restart()
      continue
    }

    (heavier, lighter) = (box_named(answer[..1]), box_named(answer[2..]))
    expect @question() == Question { left: min(heavier, lighter), right: max(heavier, lighter) }
    _ = @choose(if heavier < lighter { :left } else { :right })
  }
}

fn Player.note(edit self, answer: Answer) {
  if @rewound.first() == answer {
    _ = @rewound.remove(0)
  } else {
    for dropped in @rewound { _ = @learned.swap_remove(dropped) }
    @rewound.clear()
  }

  @answers.push(answer)
  @history.push(answer)
  @clear_message()
  if @question() is not none { return }

  if not @is_helped { @best = max(@best else 0, @answers.size) }
  for at, given in @answers {
    if @learned.has(given) { continue }
    @learned[given] = reach_of(@level, @answers[..at]) - reach_of(@level, @answers[..at + 1])
  }
}

// reach.tests judges `reach.of` by playing every game.
pub fn reach_of(level: Level, answers: [Answer]) -> Int {
  var story = Story.new(level.row.size)
  for answer in answers {
    story.tell(answer) catch _ { panic("her answers agree") }
  }

  reach.of(level, story)
}

// The number and the cost of each known slip among the answers that stand.
pub fn Player.slips(self) -> List<(Int, Int)> {
  var slips = List<(Int, Int)>()
  for at, answer in @answers {
    if @learned.get(answer) is some(cost) and cost != 0 { slips.push((at + 1, cost)) }
  }

  slips
}

pub fn Player.shows(self, text: Str) -> Bool {
  @screen.lines.any(line => line.text().contains(text))
}

// The slips are written as the result lists them.
pub fn expect_result(player: Player, points: Int, slips: Str) {
  expect player.shows("It needed {points} questions.")
  expect player.screen.slips().text().trim() == "✗ {slips}"
}

pub fn Player.has_quit(self) -> Bool { @session.has_quit() }

pub fn Player.rewind(edit self) {
  @press(up)
  @take_back()
}

pub fn Player.rewind_to_slip(edit self) {
  @press("s")
  (number, _) = @slips().last() else return
  while @answers.size >= number { @take_back() }
}

fn Player.take_back(edit self) {
  last = @answers.pop() else return
  @rewound.insert(0, last)
  @clear_message()
}

pub fn Player.restart(edit self) {
  @press("r")
  @rewound = @answers + @rewound
  if @is_helped {
    (@rewound, @history, @learned, @is_helped) = ([], [], Map(), false)
  }

  @answers.clear()
  @clear_message()
}

pub fn Player.replay(edit self) {
  remembered = @remembered()
  @press(down)
  if @rewound.first() is some(answer) {
    @note(answer)
  } else if remembered is some(answer) {
    _ = @note_attempt(answer)
  }
}

pub fn Player.take_hint(edit self) {
  @press("?")
  if @question() is not none {
    (@refused, @is_reading_hint, @is_helped) = (none, true, true)
  }
}

fn Player.clear_message(edit self) { (@refused, @is_reading_hint) = (none, false) }

// Opens the menu, and closes it again.
pub fn Player.resume_from_menu(edit self) {
  @press("m{enter}")
  @clear_message()
}

// Presses Q and then N, if she has something to lose, and expects to be asked and then be back.
fn Player.nearly_quit(edit self) {
  if @history.is_empty() and @best is none { return }
  before = copy @screen
  @press("q")
  expect @shows("Quit?") and not @has_quit()
  @press("n")
  expect @screen == before
}

// Plays every game that goes on from here, by trying both answers and rewinding. It checks the
// screen after each key.
pub fn Player.explore(edit self, check: fn(Player)) {
  @explore_with_detour(check, (edit _player) => {})
}

// The detour may press more keys before each answer, but has to end at the same question.
pub fn Player.explore_with_detour(edit self, check: fn(Player), detour: fn(edit Player)) {
  check(self)
  if @question() is none { return }
  for side in Side.all {
    detour(edit self)
    if @choose(side) {
      @explore_with_detour(check, detour)
      @rewind()
    }

    check(self)
  }
}

// Presses a game's keys at random until the machine has finished twice, so that the second
// time is played with hindsight. It checks the screen after each key.
pub fn Player.wander(edit self, seed: u64, check: fn(Player)) {
  var rng = random.new(seed)
  check(self)
  @wander_to_end(edit rng, check)
  @resume_from_menu()
  check(self)
  for _ in 0..=rng.below(@answers.size) {
    @rewind()
    check(self)
  }

  @wander_to_end(edit rng, check)
}

fn Player.wander_to_end(edit self, edit rng: random.Rng, check: fn(Player)) {
  takes_hints = rng.below(2) == 0
  while @question() is not none {
    match rng.below(50) {
      0 => @restart()
      1..=8 => @rewind()
      9..=20 => @replay()
      21 => @resume_from_menu()
      22 => @rewind_to_slip()
      23..=25 if takes_hints => @take_hint()
      26 => @nearly_quit()
      else => _ = @choose(Side.all[rng.below(2)])
    }

    check(self)
  }
}
