// A board is written as a picture of its goal, with # for a wall, . for a gap and a label for each
// tile. Tiles that have the same label look alike.
import unicode
import ./counting { has_more_arrangements }
import ./numbering { Kind, Numbering, Position, max_arrangements, max_kinds, max_squares }

pub const gap: Kind = 0
const gap_label = "."
const wall_label = "#"

// Where a square is, counting from 0 at the top left.
pub data Spot { row: Size, column: Size }

// The squares that aren't walls are numbered in reading order.
pub type Board {
  pub readonly height: Size,
  pub readonly width: Size,
  pub readonly spots: List<Spot>,   // one for each square
  pub readonly labels: List<Text>,  // one for each kind
  pub readonly goal: Position,
  pub readonly numbering: Numbering,
}
  claim @numbering.covers(@goal) and @spots.size == @goal.size

pub type BadBoard =
  | not_text
  | uneven_row(line: Int, found: Int, expected: Int)
  | bad_label(line: Int, word: Text)
  | no_tile
  | no_gap
  | too_many_squares
  | too_many_arrangements

pub BadBoard is Shown {
  fn text(self) -> Text {
    match self {
      :not_text => "the board's file isn't plain text. Save it as UTF-8"
      :uneven_row(line, found, expected) =>
        "line {line} has {found.with_noun("square", "squares")}, but the first row has {expected}"
      :bad_label(line, word) =>
        "line {line}: '{word}' isn't #, . or a label of letters (A to Z) and digits. "
          + "Put spaces between the squares"
      :no_tile => "the board has no tiles"
      :no_gap => "the board has no gap to slide into. Mark one with a dot"
      :too_many_squares => "the board has more than {max_squares} squares that aren't walls"
      :too_many_arrangements =>
        "the board has more than {max_arrangements.with_commas()} arrangements. "
          + "Use fewer squares, or make more tiles look alike"
    }
  }
}

fn is_label(word: Str) -> Bool { word.bytes.all(byte => byte.is_letter() or byte.is_digit()) }

// Unicode's line ends, apart from LF. Any that wasn't here would pass for a space, and join two
// rows.
const other_line_ends: List<Text> = [
  "\r\n",
  "\r",
  "\u{b}",
  "\u{c}",
  "\u{85}",
  "\u{2028}",
  "\u{2029}",
]

fn with_line_feeds(text: Str) -> Text {
  var plain = "{text}"
  for line_end in other_line_ends { plain = plain.replace(line_end, "\n") }
  plain
}

// Splits the picture into rows of equal length, leaving out blank lines and comments.
fn picture_rows(text: Str) -> List<List<Str>> {
  var rows = List<List<Str>>()
  for index, line in text.trim_prefix("\u{feff}").lines() {
    row = unicode.words(line.cut_text("//").0)
    if row.is_empty() { continue }
    for word in row {
      if word != wall_label and word != gap_label and not is_label(word) {
        fail BadBoard.bad_label(index + 1, word)
      }
    }

    if rows.first() is some(first) and row.size != first.size {
      fail BadBoard.uneven_row(index + 1, row.size, first.size)
    }

    rows.push(row)
  }

  rows
}

// Labels are ASCII, so a byte that isn't UTF-8 is either in a comment or refused as a label.
pub fn Board.from_file(contents: [u8]) -> Board {
  if contents.has(0) { fail BadBoard.not_text }  // It may be a table, a document or UTF-16.
  Board.parse(contents.utf8_lossy())
}

pub fn Board.parse(text: Str) -> Board {
  plain = with_line_feeds(text)
  rows = picture_rows(plain)
  var spots = List<Spot>(), pieces = List<Text>()
  for row, words in rows {
    for column, word in words {
      if word == wall_label { continue }
      spots.push(Spot { row, column })
      pieces.push(word)
    }
  }

  Board.of(rows.size, rows.first()?.size else 0, spots, pieces)
}

// `pieces` has the label of what's on each of the spots, at the goal.
fn Board.of(height: Size, width: Size, take spots: List<Spot>, pieces: [Text]) -> Board {
  require spots.size == pieces.size

  // Every board within the limits is accepted, and no other.
  claim succeeds
    == (pieces.size <= 64
      and pieces.has(gap_label)
      and pieces.any(label => label != gap_label)
      and not has_more_arrangements(pieces, 500_000_000))

  if pieces.size > max_squares { fail BadBoard.too_many_squares }
  var labels: List<Text> = [gap_label]
  var goal = List<Kind>()
  for done, piece in pieces {
    invariant goal.size == done and 1 <= labels.size <= max_kinds and labels[0] == gap_label
    invariant every square in 0..done { labels.get(goal[square]) == pieces[square] }

    kind = labels.find(piece) else labels.size
    if kind == labels.size { labels.push(piece) }
    proof if kind == max_kinds and pieces.has(gap_label) {
      thirteen_labels_are_too_many(pieces, labels)
    }

    goal.push(Kind.of(kind) else fail BadBoard.too_many_arrangements)
  }

  proof counting.names_do_not_matter(goal, pieces)
  if labels.size == 1 { fail BadBoard.no_tile }
  if not goal.has(gap) { fail BadBoard.no_gap }
  places = Numbering.of(goal) else fail BadBoard.too_many_arrangements
  Board { height, width, spots, labels, goal, numbering: places }
}

proof fn thirteen_labels_are_too_many(pieces: [Text], labels: [Text]) {
  require labels.size == 13,
    labels.all_distinct(label => label),
    every label in labels { pieces.has(label) }
  claim has_more_arrangements(pieces, max_arrangements)

  counting.different_pieces_multiply(pieces, labels)
}

// Returns a line for each row. The lines are all as long as each other.
pub fn Board.picture(self, position: [Kind]) -> List<Text> {
  widest = @labels.map(label => label.size).max() else panic("the gap has a label")
  var rows = List.filled(@height, List.filled(@width, wall_label.pad_start(widest)))
  for square, spot in @spots {
    rows[spot.row][spot.column] = @labels[position[square]].pad_start(widest)
  }

  rows.map(row => row.join(" "))
}

// The board in a standard form, whatever spacing and comments its file had.
pub fn Board.description(self) -> Text { @picture(@goal).join("\n") }

pub type BadPosition =
  | wrong_shape(height: Int, width: Int)
  | misplaced_wall(Spot)
  | missing_wall(Spot)
  | unknown_label(Text)
  | wrong_count(label: Text, found: Int, expected: Int)

pub Spot is Shown {
  fn text(self) -> Text { "row {@row + 1}, column {@column + 1}" }
}

pub BadPosition is Shown {
  fn text(self) -> Text {
    match self {
      :wrong_shape(height, width) =>
        "the position needs {height.with_noun("row", "rows")} of {width} squares, "
          + "counting walls, with / between the rows"
      :misplaced_wall(spot) => "the board has no wall at {spot}"
      :missing_wall(spot) => "the board has a wall at {spot}"
      :unknown_label(word) => "the board has no tile called '{word}'"
      :wrong_count(label, found, expected) =>
        "the position has {found} of '{label}', but the board has {expected}"
    }
  }
}

// Spaces between squares are optional if every label is one character.
fn Board.split_row(self, row: Str) -> List<Text> {
  if @labels.all(label => label.size == 1) {
    row.char_list().filter(char => not char.is_space()).map(char => "{char}")
  } else {
    unicode.words(row).map(word => "{word}")
  }
}

// Reads a position such as "1 2 3/4 . 5", whose rows end at a slash or at the end of a line.
pub fn Board.parse_position(self, text: Str) -> Position {
  claim if succeeds { @numbering.covers(result) }

  slashed = with_line_feeds(text).replace("\n", "/")
  rows = slashed.split('/').map(row => @split_row(row)).filter(row => row.size > 0)
  if rows.size != @height or rows.any(row => row.size != @width) {
    fail BadPosition.wrong_shape(@height, @width)
  }

  var position = List<Kind>()
  for row, words in rows {
    for column, word in words {
      spot = Spot { row, column }
      if not @spots.has(spot) {
        if word != wall_label { fail BadPosition.missing_wall(spot) }
      } else if word == wall_label {
        fail BadPosition.misplaced_wall(spot)
      } else {
        position.push(@labels.find(word) else fail BadPosition.unknown_label(word))
      }
    }
  }

  for kind in 0..max_kinds {
    found = position.count(piece => piece == kind)
    expected = @goal.count(piece => piece == kind)
    if found != expected { fail BadPosition.wrong_count(@labels[kind], found, expected) }
  }

  position
}
