// A slow and obvious model of the game, which uses none of the program's code. A position is a text
// such as "12#/3.A", with a character for each square.
import random

pub table Square | text: Str {
  gap            | "."
  wall           | "#"
  a              | "A"
  b              | "B"
  c              | "C"
}

// A board of up to eight squares, of which at least one is a gap and one a tile.
pub data Sketch { squares: [Square; 6], shape: u8, gap_at: u8, tile_at: u8 }

pub fn Sketch.goal(self) -> Text {
  (height, width) = [(2, 3), (3, 2), (2, 4), (4, 2), (2, 2), (1, 5), (3, 1)][Int(@shape) % 7]
  var squares = @squares[..height * width - 2].map(square => "{square.text}")
  squares.insert(Int(@tile_at) % (squares.size + 1), "A")
  squares.insert(Int(@gap_at) % (squares.size + 1), ".")
  squares.chunks(width).map(row => row.join("")).join("/")
}

// The text of a board's file.
pub fn board_file(goal: Str) -> Text {
  goal.char_list().map(char => if char == '/' { "\n" } else { "{char} " }).join("")
}

pub table Direction | rows: Int | columns: Int {
  up                | -1        | 0
  down              | 1         | 0
  left              | 0         | -1
  right             | 0         | 1
}

// Returns none off the board.
pub fn square_at(position: Str, row: Int, column: Int) -> Char? {
  width = position.find_or_end('/')
  if not (0 <= column < width) { return none }
  Char(try position.get(row * (width + 1) + column))
}

// Returns none unless there's a tile at this row and column, and a gap for it to slide into.
pub fn slide(position: Str, row: Int, column: Int, direction: Direction) -> Text? {
  (to_row, to_column) = (row + direction.rows, column + direction.columns)
  tile = try square_at(position, row, column)
  if tile is '.' | '#' or square_at(position, to_row, to_column) != '.' { return none }
  var grid = position.split('/').map(line => line.char_list())
  grid[to_row][to_column] = tile
  grid[row][column] = '.'
  grid.map(line => line.map(char => "{char}").join("")).join("/")
}

// The positions that are a move away.
pub fn neighbors(position: Str) -> List<Text> {
  var found = List<Text>()
  for row, line in position.split('/').list() {
    for column in 0..line.size {
      found.append(Direction.all.filter_map(direction => slide(position, row, column, direction)))
    }
  }

  found
}

// The fewest moves between the goal and each position that can be reached.
pub fn distances(goal: Str) -> Map<Text, Int> {
  var found = Map<Text, Int>(), waiting = Deque<Text>()
  found[goal] = 0
  waiting.push_back(goal)
  while waiting.pop_front() is some(position) {
    distance = found.get(position) else panic("it was found before it was queued")
    for next in neighbors(position) {
      if found.has(next) { continue }
      found[next] = distance + 1
      waiting.push_back(next)
    }
  }

  found
}

// The same pieces between the same walls, in any order.
pub fn shuffled(position: Str, edit rng: random.Rng) -> Text {
  var pieces = position.char_list().filter(char => char is not '/' | '#'), text = ""
  rng.shuffle(edit pieces)
  for char in position.chars {
    text.push_char(if char is '/' | '#' { char } else { pieces.remove(0) })
  }

  text
}

// The textbook count of the ways to set out some pieces, n! / (a! b! …), or none past `limit`.
pub fn arrangements(pieces: [Char], limit: Int) -> Int? {
  var total = 1
  for placed, piece in pieces {
    total = total * (placed + 1) / pieces[..=placed].count(other => other == piece)
    if total > limit { return none }
  }

  total
}

// Draws a board of up to 64 squares with walls among them, and up to `limit` arrangements. It
// begins as nearly all gaps or nearly all look-alikes, and gets as many other pieces as fit.
pub fn drawn_goal(seed: Int, limit: Int) -> Text {
  var rng = random.new(seed)
  longest_side = [3, 4, 6, 10][rng.below(4)]
  (height, width) = (1 + rng.below(longest_side), 2 + rng.below(longest_side - 1))
  walls = rng.below(height * width / 3 + 1)
  var pieces = List.filled((height * width - walls).clamp(2, 64), ['.', 'A'][rng.below(2)])
  pieces[0] = if pieces[1] == '.' { 'A' } else { '.' }

  choices = "..ABCDEFGHIJK".first_bytes(4 + rng.below(10)).char_list()
  for at in 2..pieces.size {
    changed = pieces[..at] + [choices[rng.below(choices.size)]] + pieces[at + 1..]
    if arrangements(changed, limit) is not none { pieces = changed }
  }

  pieces.grow_to(height * width, '#')
  rng.shuffle(edit pieces)
  pieces.chunks(width).map(row => row.map(char => "{char}").join("")).join("/")
}
