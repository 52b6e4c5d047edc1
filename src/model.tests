// A slow and obvious model of the game, which uses none of the program's code. A position is a text
// such as "12#/3.A", with a character for each square.
import random

pub table Square | text: Str {
  gap            | "."
  wall           | "#"
  a              | "A"
  b              | "B"
  c              | "C"
}

// A board of up to eight squares, of which at least one is a gap and one a tile.
pub data Sketch { squares: [Square; 6], shape: u8, gap_at: u8, tile_at: u8 }

pub fn Sketch.goal(self) -> Text {
  (height, width) = [(2, 3), (3, 2), (2, 4), (4, 2), (2, 2), (1, 5), (3, 1)][Int(@shape) % 7]
  var squares = @squares[..height * width - 2].map(square => "{square.text}")
  squares.insert(Int(@tile_at) % (squares.size + 1), "A")
  squares.insert(Int(@gap_at) % (squares.size + 1), ".")
  squares.chunks(width).map(row => row.join("")).join("/")
}

// What a board's file says besides its picture. With nothing in `placed`, it has no goal line.
pub data Rules { placed: List<Char> = [] }

// The text of a board's file.
pub fn board_file(goal: Str, rules: Rules = Rules {}) -> Text {
  var text = goal.char_list().map(char => if char == '/' { "\n" } else { "{char} " }).join("")
  if rules.placed.size > 0 {
    text.add("\ngoal: {rules.placed.map(label => "{label}").join(" ")}")
  }

  text
}

pub table Direction | rows: Int | columns: Int {
  up                | -1        | 0
  down              | 1         | 0
  left              | 0         | -1
  right             | 0         | 1
}

// Returns none off the board.
pub fn square_at(position: Str, row: Int, column: Int) -> Char? {
  width = position.find_or_end('/')
  if not (0 <= column < width) { return none }
  Char(try position.get(row * (width + 1) + column))
}

// Returns none unless there's a tile at this row and column, and a gap for it to slide into.
pub fn slide(position: Str, row: Int, column: Int, direction: Direction) -> Text? {
  (to_row, to_column) = (row + direction.rows, column + direction.columns)
  tile = try square_at(position, row, column)
  if tile is '.' | '#' or square_at(position, to_row, to_column) != '.' { return none }
  var grid = position.split('/').map(line => line.char_list())
  grid[to_row][to_column] = tile
  grid[row][column] = '.'
  grid.map(line => line.map(char => "{char}").join("")).join("/")
}

// The positions that are a move away.
pub fn neighbors(position: Str) -> List<Text> {
  var found = List<Text>()
  for row, line in position.split('/').list() {
    for column in 0..line.size {
      found.append(Direction.all.filter_map(direction => slide(position, row, column, direction)))
    }
  }

  found
}

// Every way to lay the goal's pieces between its walls. Each is tried on every square that's still
// free, which ? marks, and the commonest kind fills what's left.
pub fn all_arrangements(goal: Str) -> List<Text> {
  pieces = goal.char_list().filter(char => char is not '/' | '#')
  commonest = pieces.max_by(piece => goal.count("{piece}")) else panic("a board has a gap")
  var laid =
    Set.of([goal.char_list().map(char => if pieces.has(char) { "?" } else { "{char}" }).join("")])
  for piece in pieces.filter(piece => piece != commonest) {
    var next = Set<Text>()
    for partial in laid {
      for at, byte in partial.bytes {
        if byte == '?' { next.add("{partial[..at]}{piece}{partial[at + 1..]}") }
      }
    }

    laid = next
  }

  laid.keys().map(partial => partial.replace("?", "{commonest}"))
}

pub fn is_solved(position: Str, goal: Str, rules: Rules) -> Bool {
  if rules.placed.is_empty() { return position == goal }
  every at, byte in position.bytes { byte == goal[at] or not rules.placed.has(Char(byte)) }
}

// The fewest moves that solve each position that can be solved.
pub fn distances(goal: Str, rules: Rules = Rules {}) -> Map<Text, Int> {
  var found = Map<Text, Int>(), waiting = Deque<Text>()
  candidates: List<Text> = if rules.placed.is_empty() { [goal] } else { all_arrangements(goal) }
  for solved in candidates.filter(position => is_solved(position, goal, rules)) {
    found[solved] = 0
    waiting.push_back(solved)
  }

  while waiting.pop_front() is some(position) {
    distance = found.get(position) else panic("it was found before it was queued")
    for next in neighbors(position) {
      if found.has(next) { continue }
      found[next] = distance + 1
      waiting.push_back(next)
    }
  }

  found
}

// The same pieces between the same walls, in any order.
pub fn shuffled(position: Str, edit rng: random.Rng) -> Text {
  var pieces = position.char_list().filter(char => char is not '/' | '#'), text = ""
  rng.shuffle(edit pieces)
  for char in position.chars {
    text.push_char(if char is '/' | '#' { char } else { pieces.remove(0) })
  }

  text
}

// The textbook count of the ways to set out some pieces, n! / (a! b! …), or none past `limit`.
pub fn arrangements(pieces: [Char], limit: Int) -> Int? {
  var total = 1
  for placed, piece in pieces {
    total = total * (placed + 1) / pieces[..=placed].count(other => other == piece)
    if total > limit { return none }
  }

  total
}

// Draws a board of up to 64 squares with walls among them, and up to `limit` arrangements. It
// begins as nearly all gaps or nearly all look-alikes, and gets as many other pieces as fit.
pub fn drawn_goal(seed: Int, limit: Int) -> Text {
  var rng = random.new(seed)
  longest_side = [3, 4, 6, 10][rng.below(4)]
  (height, width) = (1 + rng.below(longest_side), 2 + rng.below(longest_side - 1))
  walls = rng.below(height * width / 3 + 1)
  var pieces = List.filled((height * width - walls).clamp(2, 64), ['.', 'A'][rng.below(2)])
  pieces[0] = if pieces[1] == '.' { 'A' } else { '.' }

  choices = "..ABCDEFGHIJK".first_bytes(4 + rng.below(10)).char_list()
  for at in 2..pieces.size {
    changed = pieces[..at] + [choices[rng.below(choices.size)]] + pieces[at + 1..]
    if arrangements(changed, limit) is not none { pieces = changed }
  }

  pieces.grow_to(height * width, '#')
  rng.shuffle(edit pieces)
  pieces.chunks(width).map(row => row.map(char => "{char}").join("")).join("/")
}

// Draws a board as `drawn_goal` does, and a goal line for it.
pub fn drawn_game(seed: Int, limit: Int) -> (Text, Rules) {
  var rng = random.new(seed)
  goal = drawn_goal(seed, limit)
  var labels = Set.of(goal.char_list().filter(char => char is not '/' | '#' | '.')).keys()
  rng.shuffle(edit labels)
  (goal, Rules { placed: labels.first_items(1 + rng.below(3)) })
}
