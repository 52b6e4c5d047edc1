// The lines of a board's file that aren't part of its picture, such as `V = 2x1` and `goal: K`.
import ./tiling { Shape, Side, one_square }

const goal_word = "goal:"

// A line of the file without its comment. Blank lines are left out, so it has a word.
pub data Line { number: Int, words: List<Str> }

pub data Rules {
  sizes: Map<Text, Shape> = Map(),

  // The labels that the goal line lists, if there is one.
  goal_labels: List<Text>? = none,
}

pub fn Rules.shape_of(self, label: Str) -> Shape { @sizes.get(label) else one_square }

pub type BadRule =
  | not_a_tile(line: Int, word: Text)
  | bad_size(line: Int, label: Text)
  | second_size(line: Int, label: Text)
  | second_goal(line: Int)
  | empty_goal(line: Int)
  | repeated_label(line: Int, label: Text)

pub BadRule is Shown {
  fn text(self) -> Text {
    match self {
      :not_a_tile(line, word) => "line {line}: the picture has no tile called '{word}'"
      :bad_size(line, label) =>
        "line {line}: the size of '{label}' needs two whole numbers of at least 1, as in 2x1"
      :second_size(line, label) => "line {line}: '{label}' already has a size"
      :second_goal(line) => "line {line}: the board already has a goal line"
      :empty_goal(line) => "line {line}: the goal needs at least one label"
      :repeated_label(line, label) => "line {line}: the goal lists '{label}' twice"
    }
  }
}

// No row of a picture can pass for a rule, since a label has only letters and digits.
pub fn Line.is_rule(self) -> Bool { @words[0] == goal_word or @words.get(1) == "=" }

// `tiles` has the labels of the picture's tiles.
pub fn Rules.parse(lines: [Line], tiles: [Text]) -> Rules {
  var rules = Rules {}
  for line in lines {
    if line.words[0] == goal_word {
      rules.add_goal(line, tiles)
    } else {
      rules.add_size(line, tiles)
    }
  }

  rules
}

fn Rules.add_size(edit self, line: Line, tiles: [Text]) {
  label = line.words[0]
  if not tiles.has(label) { fail BadRule.not_a_tile(line.number, label) }
  if @sizes.has(label) { fail BadRule.second_size(line.number, label) }
  @sizes[label] = parse_shape(line.words[2..]) else fail BadRule.bad_size(line.number, label)
}

fn parse_shape(words: [Str]) -> Shape? {
  [size] = words else return none
  (height, width) = size.cut('x')
  Shape { height: try parse_side(height), width: try parse_side(try width) }
}

fn parse_side(digits: Str) -> Side? { Side.of(try digits.parse_digits(10)) }

fn Rules.add_goal(edit self, line: Line, tiles: [Text]) {
  if @goal_labels is not none { fail BadRule.second_goal(line.number) }
  var labels = List<Text>()
  for word in line.words[1..] {
    if not tiles.has(word) { fail BadRule.not_a_tile(line.number, word) }
    if labels.has(word) { fail BadRule.repeated_label(line.number, word) }
    labels.push(word)
  }

  if labels.is_empty() { fail BadRule.empty_goal(line.number) }
  @goal_labels = labels
}
