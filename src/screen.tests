// These tests read the whole screen after every key, and judge it by the player's own record of her
// answers.
import ./level { Level }
import ./machine { Machine }
import ./move { Pile, Progress, Question, Side, pile }
import ./story { Answer, BoxId }
import ./testing/layout { Line, Screen }
import ./testing/model
import ./testing/plans { Position, expect_true_progress }
import ./testing/player { Player, box_named, letter, reach_of }
import ./testing/refusal { read_refusal }
import ./view/look { alarm }

test "the screen is true throughout every game with five boxes" {
  set_time_limit(120s)
  var player = Player.new(Level { machine: each(Machine.all), row: :short })
  player.explore(expect_true_screen)
}

test "each hint and each helped ending is true in every game with five boxes" {
  set_time_limit(120s)
  var player = Player.new(Level { machine: each(Machine.all), row: :short })
  player.explore_with_detour(expect_true_screen, (edit at_question) => {
    at_question.take_hint()
    expect_true_screen(at_question)
  })
}

// Each earlier game leaves its answers in the memory, so ↓ meets some that are accepted, some that
// are refused, and some that end a game.
test "the screen is true after ↓ at each question of every game with five boxes" {
  set_time_limit(120s)
  var player = Player.new(Level { machine: each(Machine.all), row: :short })
  player.explore_with_detour(expect_true_screen, (edit at_question) => {
    score = at_question.answers.size
    at_question.replay()
    expect_true_screen(at_question)
    if at_question.answers.size > score { at_question.rewind() }
  })
}

test "↓ gives just the answer that's shown, throughout every game with five boxes" {
  set_time_limit(120s)
  var player = Player.new(Level { machine: each(Machine.all), row: :short })
  player.explore(expect_no_blind_replay)
}

test "↓ gives just the answer that's shown, throughout a game of any level" (
  level: Level,
  seed: u64,
) {
  set_time_limit(120s)
  var player = Player.new(level)
  player.wander(seed, expect_no_blind_replay)
}

// Unless a refusal or a hint is in the way, the screen names a box exactly when ↓ would choose it.
fn expect_no_blind_replay(player: Player) {
  if player.refused is not none or player.is_reading_hint { return }

  recalled = player.screen.message()
    .join(" ")
    .cut_text("Last time you chose ").1
    .map(rest => box_named(rest[..1]))
  var after = copy player
  after.replay()
  expect_true_screen(after)
  tried = after.answers.get(player.answers.size) else after.refused
  expect recalled == tried?.heavier
}

// These have every long chain that a player can meet.
test "the screen is true throughout every longer game against the Prosecutor" {
  set_time_limit(120s)
  var player = Player.new(Level { machine: :prosecutor, row: each(:medium, :long) })
  player.explore(expect_true_screen)
}

test "the screen is true throughout a game of any level" (level: Level, seed: u64) {
  set_time_limit(120s)
  var player = Player.new(level)
  player.wander(seed, expect_true_screen)
}

test "the ending is true after any run of answers" (level: Level, sides: [Side; 36]) {
  var player = Player.new(level)
  for side in sides {
    if player.question() is none { break }
    if not player.choose(side) {
      expect player.choose(if side is :left { :right } else { :left })
    }
  }

  expect player.question() is none
  expect_true_screen(player)
}

test "80 by 23 shows all that 80 by 24 does" (level: Level, seed: u64) {
  set_time_limit(120s)
  var player = Player.new(level)
  player.wander(seed, expect_nothing_hidden)
}

// A taller window stretches each pane in its own place, so the screen's two sides are compared
// apart.
fn expect_nothing_hidden(player: Player) {
  taller = player.screen_in((80, 24))
  for (from, to) in [(0, 42), (42, 80)] {
    expect rows_with_content(player.screen, from, to) == rows_with_content(taller, from, to)
  }
}

// These columns of each row that has more in them than a pane's sides.
fn rows_with_content(screen: Screen, from: Int, to: Int) -> List<Line> {
  screen.lines
    .map(line => line.part(from, to))
    .filter(line => line.chars.any(char => char != ' ' and char != '│'))
}

fn expect_true_screen(player: Player) {
  expect_true_goal(player)
  expect_true_score(player)
  expect_true_refusal(player)
  expect_true_hint(player)
  expect_true_advice(player)
  expect_true_plan(player)
  expect_true_implications(player)
  expect_true_tape(player)
  expect_true_question(player)
  expect_true_ending(player)
  expect_true_help(player)
}

fn expect_true_goal(player: Player) {
  level = player.level
  expect player.screen.header()
    .text()
    .starts_with("{level.machine.title} wants {wanted_box(level)} ")
}

fn expect_true_score(player: Player) {
  best = if player.best is some(points) { ", best {points}" } else { "" }
  score = " Score {player.answers.size} of a possible {player.level.top_score()}{best}"
  expect player.screen.header().text().ends_with(score)
  expect player.screen.header().text().contains(" Helped ·{score}") == player.is_helped
}

// Each arrow is under the box that its key chooses, and no weight is given away.
fn expect_true_question(player: Player) {
  question = player.question() else return
  (names, arrows) = (player.screen.box_names().chars, player.screen.box_arrows().chars)
  for (arrow, box) in [('←', question.left), ('→', question.right)] {
    expect "{names[arrows.find(arrow) else panic("an arrow is missing")]}" == letter(box)
  }

  // Those two boxes stand out, each in the style that the question gives it.
  expect highlighted_boxes(player) == [question.left, question.right]
  for box in [question.left, question.right] {
    expect player.screen.box_names().style_of(letter(box))
      == player.screen.speech().style_of(letter(box))
  }

  expect not player.screen.lines.any(line => line.text().contains("kg"))
}

fn expect_true_help(player: Player) {
  var help = ""
  if player.question() is some(question) {
    help.add("← {letter(question.left)}  → {letter(question.right)}  ")
  }

  if not player.answers.is_empty() { help.add("↑ rewind  ") }
  if player.is_helped {
    help.add("r new game  ")
  } else if not player.answers.is_empty() {
    help.add("r restart  ")
  }

  if not player.rewound.is_empty() or player.remembered() is not none { help.add("↓ replay  ") }
  if not player.slips().is_empty() { help.add("s back to slip  ") }
  if player.question() is not none { help.add("? hint  ") }
  expect player.screen.help().text().trim_end() == help + "m menu  q quit"
}

// The boxes that have a thick border.
fn highlighted_boxes(player: Player) -> List<BoxId> {
  model.row(player.level.row.size)
    .filter(box => player.screen.box_names().text().contains("┃  {letter(box)}  ┃"))
}

fn expect_true_refusal(player: Player) {
  if player.refused is some(answer) {
    chain = read_refusal(player.screen, player.answers, answer)
    expect model.distance(player.answers, answer.lighter, answer.heavier) == chain.size - 1
  } else {
    expect not player.screen.lines.any(line => line.styles.has(alarm))
  }
}

fn expect_true_hint(player: Player) {
  if not player.is_reading_hint { return }

  Question { left, right } = player.question() else panic("a hint is about a question")
  outlooks = [(left, right), (right, left)].map(((heavier, lighter)) => {
    if model.follows(player.answers, lighter, heavier) {
      return "Choosing {letter(heavier)} would be refused."
    }

    points = reach_of(player.level, player.answers + [Answer { heavier, lighter }])
    "Choosing {letter(heavier)} can reach {points}."
  })

  expect player.screen.message()
    == ["", "Hint: the highest score that you could still end on", outlooks.join("   ")]
}

fn expect_true_advice(player: Player) {
  question = player.question() else return
  if player.refused is not none or player.is_reading_hint { return }

  is_settled = model.follows(player.answers, question.left, question.right)
    or model.follows(player.answers, question.right, question.left)
  last_time = player.rewound.first() else player.remembered()
  advice = if is_settled {
    "Your answers already settle this one. Don't contradict yourself!"
  } else if last_time is some(before) {
    cost = match player.learned.get(before) {
      none => ""
      some(0) => ", which cost nothing"
      some(1) => ", which cost 1 point"
      some(points) => ", which cost {points} points"
    }

    could_be_crueler = player.learned.get(before) != 0
    "Last time you chose {letter(before.heavier)}{cost}."
      + if could_be_crueler { " Would {letter(before.lighter)} be crueler?" } else { "" }
  } else if player.answers.last() is some(last) {
    "You said that {letter(last.heavier)} is heavier than {letter(last.lighter)}."
  } else {
    "The boxes have no weights yet. Say whatever keeps the machine asking."
  }

  reminder = if is_settled and last_time is some(before) {
    "Last time you chose {letter(before.heavier)}."
  } else {
    ""
  }

  expect player.screen.message() == ["", advice, reminder]
}

fn expect_true_plan(player: Player) {
  question = player.question() else return

  // A step begins with its number or the mark, and may wrap. A pile begins with its label.
  var marks = List<Char>(), steps = List<Text>(), piles = List<Pile>()
  for line in player.screen.left_pane() {
    words = line.part(2, 38).text()
    match line.chars[0] {
      '1'..='3' | '▶' => {
        marks.push(line.chars[0])
        steps.push(words.trim())
      }
      ' ' => if not words.is_blank() { steps[steps.size - 1].add(" {words.trim()}") }
      else => {
        boxes = line.part(11, 38).text().words().map(name => box_named(name))
        piles.push(pile(line.part(0, 11).text().trim(), boxes))
      }
    }
  }

  expect steps.join("\n") == player.level.machine.plan().join("\n")
    and marks.count(mark => mark == '▶') == 1
  step = 1 + (marks.find('▶') else panic("one step is marked"))
  position = Position { level: player.level, answers: player.answers, question }
  expect_true_progress(position, Progress { step, piles })
}

// The place that the machine is after, where 1 is the heaviest.
fn wanted_place(level: Level) -> Int {
  match level.machine {
    :skeptic | :librarian | :prosecutor => 1
    :judge | :referee => 2
    :gambler | :auditor | :detective => [3, 4, 5][Int(level.row)]
  }
}

fn wanted_box(level: Level) -> Str {
  match wanted_place(level) {
    1 => "the heaviest"
    2 => "the runner-up"
    else => "the middle one"
  }
}

fn expect_true_implications(player: Player) {
  answers = player.answers
  row = model.row(player.level.row.size)
  places = model.possible_places(answers, row.size)
  pane = player.screen.right_pane()

  expect pane[0].text().words().list() == ["heavier", "box", "lighter", "places"]

  // The legend says which style means what.
  (said, deduced) = (pane[10].style_of("said"), pane[10].style_of("follows"))
  expect said != deduced

  for box in row {
    line = pane[1 + box]
    heavier = row.filter(other => model.follows(answers, other, box))
    lighter = row.filter(other => model.follows(answers, box, other))
    above = if heavier.is_empty() { "" } else { "{heavier.map(letter).join("")} > " }
    below = if lighter.is_empty() { "" } else { " > {lighter.map(letter).join("")}" }
    marks = List.filled_by(row.size, at => {
      if not places[box].has(at + 1) { return "·" }
      if at + 1 == wanted_place(player.level) { "◆" } else { "━" }
    })

    expect line.text().trim_end()
      == above.pad_start(11) + letter(box) + below.pad_end(13) + marks.join("")
    for other in heavier + lighter {
      was_asked = model.was_said(answers, box, other) or model.was_said(answers, other, box)
      expect line.style_of(letter(other)) == if was_asked { said } else { deduced }
    }
  }

  expect pane[1 + row.size..10].all(line => line.text().is_blank())
}

// The tape has room for eight answers, which have to include the last and the next to replay.
fn expect_true_tape(player: Player) {
  score = player.answers.size
  all = player.answers + player.rewound
  tape = player.screen.tape()
  numbers = tape.text().split('#').filter_map(entry => entry.cut(' ').0.to_int())
  expect numbers.size == min(all.size, 8)
  expect score == 0 or numbers.has(score)
  expect player.rewound.is_empty() or numbers.has(score + 1)
  for at, number in numbers {
    entry = tape_entry(all[number - 1])
    mark = if player.learned.get(all[number - 1]) is some(cost) and cost != 0 { "✗" } else { " " }
    expect number == numbers[0] + at and tape.text().contains("#{number} {entry}{mark}")
    expect tape.style_of(entry).strike == (number > score)
  }
}

fn tape_entry(answer: Answer) -> Text { "{letter(answer.heavier)}>{letter(answer.lighter)}" }

fn expect_true_ending(player: Player) {
  if player.question() is not none { return }

  (answers, level) = (player.answers, player.level)
  (name, goal) = player.screen.speech().text().trim().trim_prefix("“At last! ").cut(' ')
  expect goal == "is {wanted_box(level)}.”" and highlighted_boxes(player) == [box_named(name)]
  expect model.possible_places(answers, level.row.size)[box_named(name)] == [wanted_place(level)]

  shortfall = level.top_score() - answers.size
  help = if player.is_helped { ", with help" } else { "" }
  verdict = if shortfall == 0 and player.is_helped {
    "That's the most, but help earns no star."
  } else if shortfall == 0 {
    "★ Nobody could be less helpful."
  } else {
    "Crueler answers would cost it {shortfall} more. Slips:"
  }

  slips = player.slips()
  expect slips.all(slip => slip.1 > 0) and slips.sum(slip => slip.1) == shortfall
  listed = slips.map(((number, cost)) => "#{number} cost {cost}").join(", ")

  // The message's first row has the weights.
  expect shortfall >= 0
    and player.screen.message()[1..] == [
      "It needed {answers.size} questions{help}. {verdict}",
      if slips.is_empty() { "" } else { "✗ {listed}" },
    ]
  expect_true_weights(player)
}

fn expect_true_weights(player: Player) {
  row = model.row(player.level.row.size)
  weights = row.map(box => {
    column =
      player.screen.box_names().chars.find(Char(letter(box)[0])) else panic("a box is missing")
    label = player.screen.weights().part(column - 2, column + 3).text()
    label.trim_suffix(" kg").to_int() else panic("{label} isn't a weight")
  })

  expect player.screen.message()[0] == weights.map(weight => "{weight} kg").join("   ")
  expect player.answers.all(answer => weights[answer.heavier] > weights[answer.lighter])
  expect Set.of(weights).size == row.size and weights.all(weight => weight > 0)

  // The pane has the same weights, heaviest first, and no bar is longer than the one above it.
  lines = player.screen.left_pane().map(line => line.text()).filter(text => not text.is_blank())
  expect lines.map(text => "{text.cut_text("■").0.trim()}")
    == row.sorted_by(box => -weights[box]).map(box => "{letter(box)}  {weights[box]} kg")
  bars = lines.map(text => text.count("■"))
  expect bars.reversed().is_sorted() and bars[0] > bars[bars.size - 1]
}

test "the longest result and the longest help line are whole, with help or without" {
  var player = Player.new(Level { machine: :skeptic, row: :long })
  is_helped = each(false, true)
  if is_helped { player.take_hint() }
  for _ in 0..8 { expect player.choose(:left) }
  expect player.shows("It needed 8 questions")
  expect player.shows("#2 cost 1, #3 cost 2, #4 cost 3, #5 cost 4, #6 cost 5, #7 cost 6, #8 cost 7")
  expect_true_screen(player)
  expect not player.shows("…")

  player.rewind_to_slip()
  player.rewind_to_slip()
  player.replay()
  restart = if is_helped { "new game" } else { "restart" }
  expect player.shows(
    "← A  → I  ↑ rewind  r {restart}  ↓ replay  s back to slip  ? hint  m menu  q quit"
  )
  expect_true_screen(player)
  expect not player.shows("…")
}

// Both of its numbers have two digits.
test "the longest verdict is whole" {
  var player = Player.new(Level { machine: :auditor, row: :long })
  for _ in 0..24 { expect player.choose(:left) }
  player.rewind()
  player.take_hint()
  player.replay()
  expect player.shows(
    "It needed 24 questions, with help. Crueler answers would cost it 12 more. Slips:"
  )
  expect player.shows("Helped · Score 24 of a possible 36, best 24")
  expect_true_screen(player)
}
