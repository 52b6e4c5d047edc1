// A slow and obvious model of the game, which uses none of the program's code. A position is a text
// such as "12#/3.A", with a character for each square.
import random

pub table Square | text: Str {
  gap            | "."
  wall           | "#"
  a              | "A"
  b              | "B"
  c              | "C"
}

// A board of up to eight squares, of which at least one is a gap and one a tile.
pub data Sketch { squares: [Square; 6], shape: u8, gap_at: u8, tile_at: u8 }

pub fn Sketch.goal(self) -> Text {
  (height, width) = [(2, 3), (3, 2), (2, 4), (4, 2), (2, 2), (1, 5), (3, 1)][Int(@shape) % 7]
  var squares = @squares[..height * width - 2].map(square => "{square.text}")
  squares.insert(Int(@tile_at) % (squares.size + 1), "A")
  squares.insert(Int(@gap_at) % (squares.size + 1), ".")
  squares.chunks(width).map(row => row.join("")).join("/")
}

// What a board's file says besides its picture. With nothing in `goal_labels`, it has no goal line.
pub data Rules { sizes: Map<Char, (Int, Int)> = Map(), goal_labels: List<Char> = [] }

fn Rules.size_of(self, label: Char) -> (Int, Int) { @sizes.get(label) else (1, 1) }

// The text of a board's file.
pub fn board_file(goal: Str, rules: Rules = Rules {}) -> Text {
  var text = goal.char_list().map(char => if char == '/' { "\n" } else { "{char} " }).join("")
  for label, size in rules.sizes { text.add("\n{label} = {size.0}x{size.1}") }
  if rules.goal_labels.size > 0 {
    text.add("\ngoal: {rules.goal_labels.map(label => "{label}").join(" ")}")
  }

  text
}

pub table Direction | rows: Int | columns: Int {
  up                | -1        | 0
  down              | 1         | 0
  left              | 0         | -1
  right             | 0         | 1
}

// Returns none off the board.
pub fn square_at(position: Str, row: Int, column: Int) -> Char? {
  width = position.find_or_end('/')
  if not (0 <= column < width) { return none }
  Char(try position.get(row * (width + 1) + column))
}

// Paints a rectangle with `to`. Returns none unless all of it had `from`.
fn repainted(position: Str, top: Int, left: Int, size: (Int, Int), from: Char, to: Char) -> Text? {
  if square_at(position, top, left) != from { return none }
  var painted = copy position.bytes
  for row in top..top + size.0 {
    for column in left..left + size.1 {
      if square_at(position, row, column) != from { return none }
      painted[row * (position.find_or_end('/') + 1) + column] = u8(Int(to))
    }
  }

  painted.into_text()
}

// A tile's top left square is one that has only whole tiles' worth of its label above and beside
// it.
pub fn is_corner(position: Str, row: Int, column: Int, rules: Rules) -> Bool {
  label = square_at(position, row, column) else return false
  (height, width) = rules.sizes.get(label) else return label is not '.' | '#'
  var above = 0, before = 0
  while square_at(position, row - above - 1, column) == label { above += 1 }
  while square_at(position, row, column - before - 1) == label { before += 1 }
  above % height == 0 and before % width == 0
}

// Returns none unless a tile has its corner at this row and column, and gaps to slide into.
pub fn slide(
  position: Str,
  row: Int,
  column: Int,
  direction: Direction,
  rules: Rules = Rules {},
) -> Text? {
  if not is_corner(position, row, column, rules) { return none }
  tile = try square_at(position, row, column)
  size = rules.size_of(tile)
  lifted = try repainted(position, row, column, size, tile, '.')
  repainted(lifted, row + direction.rows, column + direction.columns, size, '.', tile)
}

// The positions that are a move away.
pub fn neighbors(position: Str, rules: Rules = Rules {}) -> List<Text> {
  var found = List<Text>()
  for row, line in position.split('/').list() {
    for column in 0..line.size {
      found.append(
        Direction.all.filter_map(direction => slide(position, row, column, direction, rules))
      )
    }
  }

  found
}

// The tiles and the gaps, with each large tile once.
pub fn pieces_in(position: Str, rules: Rules) -> List<Char> {
  var pieces = List<Char>()
  for label in Set.of(position.char_list().filter(char => char is not '/' | '#')) {
    (height, width) = rules.size_of(label)
    pieces.grow_by(position.count("{label}") / (height * width), label)
  }

  pieces
}

// Each way to put one more piece on the squares that are still free, which ? marks.
fn placings(partial: Str, piece: Char, size: (Int, Int)) -> List<Text> {
  stride = partial.find_or_end('/') + 1
  List
    .filled_by(partial.size, at => at)
    .filter_map(at => repainted(partial, at / stride, at % stride, size, '?', piece))
}

// Every way to lay the goal's pieces between its walls. The commonest kind of single square fills
// what the other pieces leave.
pub fn all_arrangements(goal: Str, rules: Rules) -> List<Text> {
  pieces = pieces_in(goal, rules).sorted_by(piece => rules.size_of(piece) == (1, 1))
  singles = pieces.filter(piece => rules.size_of(piece) == (1, 1))
  commonest = singles.max_by(piece => goal.count("{piece}")) else panic("a board has a gap")
  bare = goal.char_list().map(char => if pieces.has(char) { "?" } else { "{char}" }).join("")
  var laid: List<Text> = [bare]
  for piece in pieces.filter(piece => piece != commonest) {
    laid = Set.of(laid.flat_map(partial => placings(partial, piece, rules.size_of(piece)))).keys()
  }

  laid.map(partial => partial.replace("?", "{commonest}"))
}

pub fn is_solved(position: Str, goal: Str, rules: Rules) -> Bool {
  if rules.goal_labels.is_empty() { return position == goal }
  every at, byte in position.bytes { byte == goal[at] or not rules.goal_labels.has(Char(byte)) }
}

// The fewest moves that solve each position that can be solved.
pub fn distances(goal: Str, rules: Rules = Rules {}) -> Map<Text, Int> {
  var found = Map<Text, Int>(), waiting = Deque<Text>()
  candidates: List<Text> = if rules.goal_labels.is_empty() {
    [goal]
  } else {
    all_arrangements(goal, rules)
  }

  for solved in candidates.filter(position => is_solved(position, goal, rules)) {
    found[solved] = 0
    waiting.push_back(solved)
  }

  while waiting.pop_front() is some(position) {
    distance = found.get(position) else panic("it was found before it was queued")
    for next in neighbors(position, rules) {
      if found.has(next) { continue }
      found[next] = distance + 1
      waiting.push_back(next)
    }
  }

  found
}

// The positions that are a move away and nearer the goal, where only this label has moved.
pub fn closer_by(position: Str, label: Str, fewest: Map<Text, Int>, rules: Rules) -> List<Text> {
  neighbors(position, rules).filter(next => {
    fewest[next] < fewest[position] and next.replace(label, ".") == position.replace(label, ".")
  })
}

// The same pieces between the same walls, in any order.
pub fn shuffled(position: Str, edit rng: random.Rng, rules: Rules = Rules {}) -> Text {
  if rules.sizes.size > 0 {
    return rng.choice(all_arrangements(position, rules)) else panic("the position is one of them")
  }

  var pieces = position.char_list().filter(char => char is not '/' | '#'), text = ""
  rng.shuffle(edit pieces)
  for char in position.chars {
    text.push_char(if char is '/' | '#' { char } else { pieces.remove(0) })
  }

  text
}

// The textbook count of some pieces' orders, n! / (a! b! …), or none past `limit`.
pub fn orders(pieces: [Char], limit: Int) -> Int? {
  var total = 1
  for placed, piece in pieces {
    total = total * (placed + 1) / pieces[..=placed].count(other => other == piece)
    if total > limit { return none }
  }

  total
}

// Draws a board of up to 64 squares with walls among them, and up to `limit` arrangements. It
// begins as nearly all gaps or nearly all look-alikes, and gets as many other pieces as fit.
pub fn drawn_goal(seed: Int, limit: Int) -> Text {
  var rng = random.new(seed)
  longest_side = [3, 4, 6, 10][rng.below(4)]
  (height, width) = (1 + rng.below(longest_side), 2 + rng.below(longest_side - 1))
  walls = rng.below(height * width / 3 + 1)
  var pieces = List.filled((height * width - walls).clamp(2, 64), ['.', 'A'][rng.below(2)])
  pieces[0] = if pieces[1] == '.' { 'A' } else { '.' }

  choices = "..ABCDEFGHIJK".first_bytes(4 + rng.below(10)).char_list()
  for at in 2..pieces.size {
    changed = pieces[..at] + [choices[rng.below(choices.size)]] + pieces[at + 1..]
    if orders(changed, limit) is not none { pieces = changed }
  }

  pieces.grow_to(height * width, '#')
  rng.shuffle(edit pieces)
  pieces.chunks(width).map(row => row.map(char => "{char}").join("")).join("/")
}

// Draws a board with walls, a few large tiles if they fit, and up to `limit` orders of its pieces.
fn drawn_with_sizes(edit rng: random.Rng, limit: Int) -> (Text, Rules) {
  loop {
    longest_side = [3, 4, 5, 8][rng.below(4)]
    (height, width) = (1 + rng.below(longest_side), 2 + rng.below(longest_side - 1))
    floor = List.filled_by(height * width, _ => if rng.below(10) == 0 { "#" } else { "?" })
    var goal = floor.chunks(width).map(row => row.join("")).join("/"), rules = Rules {}
    for label in "BKV".chars { rules.sizes[label] = (1 + rng.below(3), 1 + rng.below(3)) }
    large = List.filled_by(1 + rng.below(5), _ => Char("BKV"[rng.below(3)]))
    small = List.filled_by(rng.below(6), _ => Char("..AC"[rng.below(4)]))
    for piece in large + small {
      goal = rng.choice(placings(goal, piece, rules.size_of(piece))) else goal
    }

    goal = goal.replace("?", [".", ".", "A"][rng.below(3)])
    rules.sizes.retain((label, _) => goal.contains("{label}"))
    is_small = orders(pieces_in(goal, rules), limit) is not none
    if is_small and goal.has('.') and rules.sizes.size > 0 { return (goal, rules) }
  }
}

// Draws a board that has sizes, a goal line or both.
pub fn drawn_game(seed: Int, limit: Int) -> (Text, Rules) {
  var rng = random.new(seed)
  (has_sizes, has_goal_line) = [(true, true), (true, false), (false, true)][rng.below(3)]
  (goal, rules) = if has_sizes {
    drawn_with_sizes(edit rng, limit)
  } else {
    (drawn_goal(seed, limit), Rules {})
  }

  if not has_goal_line { return (goal, rules) }

  var labels = Set.of(pieces_in(goal, rules).filter(piece => piece != '.')).keys()
  rng.shuffle(edit labels)
  (goal, Rules { ..rules, goal_labels: labels.first_items(1 + rng.below(3)) })
}

// Draws a narrow board that's full of tiles of several sizes, with a goal line for one of them. Few
// can pass each other, so it falls into many games that no moves join. Its pieces have up to
// `limit` orders, and at least a quarter of that.
pub fn drawn_crowd(seed: Int, limit: Int) -> (Text, Rules) {
  var rng = random.new(seed)
  loop {
    (height, width) = [(1, 20), (1, 26), (2, 10), (2, 12), (3, 7)][rng.below(5)]
    var goal = List.filled(height, "?".repeat(width)).join("/")
    var rules = Rules { goal_labels: ['R'] }
    for label in "BKRV".chars {
      rules.sizes[label] = (1 + rng.below(min(height, 2)), 1 + rng.below(3))
    }

    for piece in ['R', '.'] + List.filled_by(20, _ => Char("BKV"[rng.below(3)])) {
      goal = rng.choice(placings(goal, piece, rules.size_of(piece))) else goal
    }

    goal = goal.replace("?", "A")
    rules.sizes.retain((label, _) => goal.contains("{label}"))
    if orders(pieces_in(goal, rules), limit) is some(orders) and 4 * orders >= limit {
      return (goal, rules)
    }
  }
}

// The ideal draw takes each sheet's puzzles from a hat that holds all those available, and puts
// them back afterward. This is how many different ones it gives, on average, among all that are
// drawn.
pub fn different_from_hat(available: Int, drawn: Int, sheets: Int) -> F64 {
  chance_per_sheet = F64(drawn) / F64(sheets * available)
  F64(available) * (1.0 - (1.0 - chance_per_sheet).powi(sheets))
}
