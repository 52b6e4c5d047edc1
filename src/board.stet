// A board is written as a picture of its goal, with # for a wall, . for a gap and a label for each
// tile. Tiles that have the same label look alike. Other lines may make some tiles larger, or say
// that only some have to be as pictured.
import unicode
import ./counting { has_more_orders }
import ./numbering { Kind, Numbering, max_orders, max_kinds, same_pieces }
import ./rules { Line, Rules }
import ./tiling { Position, Shape, Spot, Tiling, gap, max_squares, one_square }

const gap_label = "."
const wall_label = "#"

pub type Board {
  pub readonly height: Size,
  pub readonly width: Size,
  pub readonly tiling: Tiling,
  pub readonly labels: List<Text>,       // one for each kind
  pub readonly goal: Position,           // as it's pictured
  pub readonly goal_kinds: List<Kind>?,  // the kinds that the goal line lists, in order
  pub readonly numbering: Numbering,
}
  claim @tiling.allows(@goal) and @numbering.covers(@tiling.pieces(@goal))

// The position is a way to lay all of the board's tiles.
pub spec fn Board.is_arrangement(self, position: [Kind]) -> Bool {
  @tiling.allows(position) and @numbering.covers(@tiling.pieces(position))
}

// An arrangement's place in the table is that of its pieces.
pub spec fn Board.place(self, position: [Kind]) -> Int {
  @numbering.place(@tiling.pieces(position))
}

pub data BrokenTile { label: Text, shape: Shape }

pub BrokenTile is Shown {
  fn text(self) -> Text {
    "the squares of '{@label}' don't divide into whole tiles {@shape}"
  }
}

pub type BadBoard =
  | not_text
  | uneven_row(line: Int, found: Int, expected: Int)
  | bad_label(line: Int, word: Text)
  | broken_tile(BrokenTile)
  | no_tile
  | no_gap
  | too_many_squares
  | too_many_arrangements
  | too_many_orders

const how_to_shrink = "Use fewer squares, or make more tiles look alike"

pub BadBoard is Shown {
  fn text(self) -> Text {
    match self {
      :not_text => "the board's file isn't plain text. Save it as UTF-8"
      :uneven_row(line, found, expected) =>
        "line {line} has {found.with_noun("square", "squares")}, but the first row has {expected}"
      :bad_label(line, word) =>
        "line {line}: '{word}' isn't #, . or a label of letters (A to Z) and digits. "
          + "Put spaces between the squares"
      :broken_tile(broken) => "in the picture, {broken}"
      :no_tile => "the board has no tiles"
      :no_gap => "the board has no gap to slide into. Mark one with a dot"
      :too_many_squares => "the board has more than {max_squares} squares that aren't walls"
      :too_many_arrangements =>
        "the board has more than {max_orders.with_commas()} arrangements. {how_to_shrink}"
      :too_many_orders =>
        "the board's pieces have more than {max_orders.with_commas()} orders. {how_to_shrink}"
    }
  }
}

fn is_label(word: Str) -> Bool { word.bytes.all(byte => byte.is_letter() or byte.is_digit()) }

// Unicode's line ends, apart from LF. Any that wasn't here would pass for a space, and join two
// rows.
const other_line_ends: List<Text> = [
  "\r\n",
  "\r",
  "\u{b}",
  "\u{c}",
  "\u{85}",
  "\u{2028}",
  "\u{2029}",
]

fn with_line_feeds(text: Str) -> Text {
  var plain = "{text}"
  for line_end in other_line_ends { plain = plain.replace(line_end, "\n") }
  plain
}

// Splits the lines into words, leaving out blank lines and comments.
fn split_lines(text: Str) -> List<Line> {
  var lines = List<Line>()
  for index, line in text.trim_prefix("\u{feff}").lines() {
    words = unicode.words(line.cut_text("//").0)
    if not words.is_empty() { lines.push(Line { number: index + 1, words }) }
  }

  lines
}

// Returns the picture's rows, which are of equal length.
fn picture_rows(lines: [Line]) -> List<List<Str>> {
  var rows = List<List<Str>>()
  for line in lines {
    if line.is_rule() { continue }
    row = line.words
    for word in row {
      if word != wall_label and word != gap_label and not is_label(word) {
        fail BadBoard.bad_label(line.number, word)
      }
    }

    if rows.first() is some(first) and row.size != first.size {
      fail BadBoard.uneven_row(line.number, row.size, first.size)
    }

    rows.push(row)
  }

  rows
}

// Given the label on each spot, returns the pieces in reading order, with each large tile once. The
// first of a label's squares that's left can only be a corner, so there's one way to divide them.
fn divide(spots: [Spot], squares: [Text], shape_of: fn(Str) -> Shape) -> List<Text> {
  var left = Map<Spot, Text>(), pieces = List<Text>()
  for square, spot in spots { left[spot] = squares[square] }
  for square, corner in spots {
    if not left.has(corner) { continue }
    label = squares[square]
    shape = shape_of(label)
    for down in 0..shape.height {
      for across in 0..shape.width {
        spot = Spot { row: corner.row + down, column: corner.column + across }
        if left.swap_remove(spot) != label { fail BrokenTile { label, shape } }
      }
    }

    pieces.push(label)
  }

  pieces
}

// Labels are ASCII, so a byte that isn't UTF-8 is either in a comment or refused as a label.
pub fn Board.from_file(contents: [u8]) -> Board {
  if contents.has(0) { fail BadBoard.not_text }  // It may be a table, a document or UTF-16.
  Board.parse(contents.utf8_lossy())
}

pub fn Board.parse(text: Str) -> Board {
  plain = with_line_feeds(text)
  lines = split_lines(plain)
  rows = picture_rows(lines)
  var spots = List<Spot>(), squares = List<Text>()
  for row, words in rows {
    for column, word in words {
      if word == wall_label { continue }
      spots.push(Spot { row, column })
      squares.push(word)
    }
  }

  given =
    Rules.parse(lines.filter(line => line.is_rule()), squares.filter(word => word != gap_label))
  pieces = divide(spots, squares, label => given.shape_of(label)) catch broken {
    fail BadBoard.broken_tile(broken)
  }

  Board.of(rows.size, rows.first()?.size else 0, spots, pieces, given)
}

// `pieces` has the label of each tile and gap in the picture, in reading order.
fn Board.of(
  height: Size,
  width: Size,
  take spots: List<Spot>,
  pieces: [Text],
  given: Rules,
) -> Board {
  require pieces.size <= spots.size

  // Every board within the limits is accepted, and no other.
  claim succeeds
    == (spots.size <= 64
      and pieces.has(gap_label)
      and pieces.any(label => label != gap_label)
      and not has_more_orders(pieces, 500_000_000))

  if spots.size > max_squares { fail BadBoard.too_many_squares }
  var labels: List<Text> = [gap_label]
  var kinds = List<Kind>()
  for done, piece in pieces {
    invariant kinds.size == done and 1 <= labels.size <= max_kinds and labels[0] == gap_label

    kind = labels.find(piece) else labels.size
    if kind == labels.size { labels.push(piece) }
    proof if kind == max_kinds and pieces.has(gap_label) {
      thirteen_labels_are_too_many(pieces, labels)
    }

    kinds.push(Kind.of(kind) else fail over_limit(given))
  }

  proof counting.names_do_not_matter(kinds, pieces)
  if labels.size == 1 { fail BadBoard.no_tile }
  if not kinds.has(gap) { fail BadBoard.no_gap }
  places = Numbering.of(kinds) else fail over_limit(given)
  goal_kinds = given.goal_labels.map(listed => listed.map(label => kind_of(labels, label)).sorted())
  var shapes = [one_square; max_kinds]
  for label, shape in given.sizes { shapes[kind_of(labels, label)] = shape }
  tiles = Tiling.of(spots, shapes)
  goal = tiles.lay_out(kinds) else panic("the picture was divided into these pieces")
  Board { height, width, tiling: tiles, labels, goal, goal_kinds, numbering: places }
}

// With large tiles, some orders can't be laid, so the arrangements may be well within the limit.
// This asks the rules, since a board with too many labels can't have a Tiling.
fn over_limit(given: Rules) -> BadBoard {
  if tiling.any_is_large(given.sizes.values()) { :too_many_orders } else { :too_many_arrangements }
}

fn kind_of(labels: [Text], label: Str) -> Kind {
  labels.find(label) else panic("the label is known to be in the picture")
}

proof fn thirteen_labels_are_too_many(pieces: [Text], labels: [Text]) {
  require labels.size == 13,
    labels.all_distinct(label => label),
    every label in labels { pieces.has(label) }
  claim has_more_orders(pieces, max_orders)

  counting.different_pieces_multiply(pieces, labels)
}

pub fn Board.place_of(self, position: [Kind]) -> Int {
  proved require @is_arrangement(position)
  claim result == @place(position) and 0 <= result < @numbering.size()

  if @tiling.has_large_tiles { return @numbering.place_of(@tiling.pieces_of(position)) }
  proof tiling.single_squares_lie_anywhere(@tiling, position)
  @numbering.place_of(position)
}

// The place mustn't be a spare one.
pub fn Board.position_at(self, place: Int) -> Position {
  claim @is_arrangement(result) and @place(result) == place

  @tiling.lay_out(@numbering.order_at(place)) else panic("the place is an arrangement's")
}

// With the claims above, these say that each way to lay the tiles has a place of its own.
pub proof fn every_way_to_lay_is_arrangement(board: Board, position: [Kind]) {
  require board.tiling.allows(position), same_pieces(position, board.goal)
  claim board.is_arrangement(position)

  tiling.same_tiles_make_same_pieces(board.tiling, position, board.goal)
}

pub proof fn no_arrangements_share_a_place(board: Board, a: [Kind], b: [Kind]) {
  require board.is_arrangement(a), board.is_arrangement(b)
  claim if board.place(a) == board.place(b) { a == b }

  numbering.place_stands_for_order(board.numbering, board.tiling.pieces(a))
  tiling.pieces_decide_position(board.tiling, a)
}

// Every tile that has to be in place is as it's pictured.
pub spec fn Board.is_solved(self, position: [Kind]) -> Bool {
  goal_kinds = @goal_kinds else return position == @goal
  every square, kind in @goal {
    if goal_kinds.has(kind) { position.get(square) == kind }
  }
}

pub fn Board.meets_goal(self, position: [Kind]) -> Bool {
  claim result == @is_solved(position)

  goal_kinds = @goal_kinds else return position == @goal
  for square, kind in @goal {
    if position[square] != kind and goal_kinds.has(kind) { return false }
  }

  true
}

// Returns a line for each row. The lines are all as long as each other.
pub fn Board.picture(self, position: [Kind]) -> List<Text> {
  widest = @labels.map(label => label.size).max() else panic("the gap has a label")
  var rows = List.filled(@height, List.filled(@width, wall_label.pad_start(widest)))

  // A large tile's corner comes before its other squares, so going backward draws it over them.
  for square, corner in reverse @tiling.spots {
    (label, shape) = (@labels[position[square]].pad_start(widest), @tiling.shapes[position[square]])
    for row in corner.row..corner.row + shape.height {
      for column in corner.column..corner.column + shape.width { rows[row][column] = label }
    }
  }

  rows.map(row => row.join(" "))
}

pub fn Board.has_tile(self, label: Str) -> Bool { label != gap_label and @labels.has(label) }

// The labels whose tiles are larger than a square, in the order that the picture first has them.
pub fn Board.large_tiles(self) -> List<(Text, Shape)> {
  List
    .filled_by(@labels.size, kind => (copy @labels[kind], @tiling.shapes[kind]))
    .filter(((_, shape)) => shape != one_square)
}

// The board in a standard form, whatever spacing, comments and order its file had. A line that
// changes nothing is left out.
pub fn Board.description(self) -> Text {
  var lines = @picture(@goal)
  for (label, shape) in @large_tiles() { lines.push("{label} = {shape.height}x{shape.width}") }
  if @goal_kinds is some(kinds) and kinds.size < @labels.size - 1 {
    lines.push("goal: {kinds.map(kind => @labels[kind]).join(" ")}")
  }

  lines.join("\n")
}

pub type BadPosition =
  | wrong_shape(height: Int, width: Int)
  | misplaced_wall(Spot)
  | missing_wall(Spot)
  | unknown_label(Text)
  | broken_tile(BrokenTile)
  | wrong_count(label: Text, found: Int, expected: Int)

pub BadPosition is Shown {
  fn text(self) -> Text {
    match self {
      :wrong_shape(height, width) =>
        "the position needs {height.with_noun("row", "rows")} of {width} squares, "
          + "counting walls, with / between the rows"
      :misplaced_wall(spot) => "the board has no wall at {spot}"
      :missing_wall(spot) => "the board has a wall at {spot}"
      :unknown_label(word) => "the board has no tile called '{word}'"
      :broken_tile(broken) => "in the position, {broken}"
      :wrong_count(label, found, expected) =>
        "the position has {found} of '{label}', but the board has {expected}"
    }
  }
}

// Spaces between squares are optional if every label is one character.
fn Board.split_row(self, row: Str) -> List<Text> {
  if @labels.all(label => label.size == 1) {
    row.char_list().filter(char => not char.is_space()).map(char => "{char}")
  } else {
    unicode.words(row).map(word => "{word}")
  }
}

// Reads a position such as "1 2 3/4 . 5", whose rows end at a slash or at the end of a line.
pub fn Board.parse_position(self, text: Str) -> Position {
  claim if succeeds { @is_arrangement(result) }

  slashed = with_line_feeds(text).replace("\n", "/")
  rows = slashed.split('/').map(row => @split_row(row)).filter(row => row.size > 0)
  if rows.size != @height or rows.any(row => row.size != @width) {
    fail BadPosition.wrong_shape(@height, @width)
  }

  var squares = List<Text>()
  for row, words in rows {
    for column, word in words {
      spot = Spot { row, column }
      if not @tiling.spots.has(spot) {
        if word != wall_label { fail BadPosition.missing_wall(spot) }
      } else if word == wall_label {
        fail BadPosition.misplaced_wall(spot)
      } else if @labels.has(word) {
        squares.push(word)
      } else {
        fail BadPosition.unknown_label(word)
      }
    }
  }

  @arrangement_showing(squares)
}

// The arrangement that has these labels on its squares.
fn Board.arrangement_showing(self, squares: [Text]) -> Position {
  claim if succeeds { @is_arrangement(result) }

  divided = divide(
    @tiling.spots,
    squares,
    label => @tiling.shapes[kind_of(@labels, label)],
  ) catch broken {
    fail BadPosition.broken_tile(broken)
  }

  pieces = divided.map(label => kind_of(@labels, label))
  check_counts(pieces, @tiling.pieces_of(@goal), @labels)
  @tiling.lay_out(pieces) else panic("the position was divided into these pieces")
}

fn check_counts(pieces: [Kind], pictured: [Kind], labels: [Text]) {
  claim succeeds == same_pieces(pieces, pictured)

  for kind in 0..max_kinds {
    found = pieces.count(piece => piece == kind)
    expected = pictured.count(piece => piece == kind)
    prove found == pieces.count_of(kind) and expected == pictured.count_of(kind)
    if found != expected { fail BadPosition.wrong_count(labels[kind], found, expected) }
  }
}
