// The lines of a board's file that aren't part of its picture.

const goal_word = "goal:"

// A line of the file without its comment. Blank lines are left out, so it has a word.
pub data Line { number: Int, words: List<Str> }

pub data Rules {
  // The labels that the goal line lists, if there is one.
  placed: List<Text>? = none,
}

pub type BadRule =
  | not_a_tile(line: Int, word: Text)
  | second_goal(line: Int)
  | empty_goal(line: Int)
  | repeated_label(line: Int, label: Text)

pub BadRule is Shown {
  fn text(self) -> Text {
    match self {
      :not_a_tile(line, word) => "line {line}: the picture has no tile called '{word}'"
      :second_goal(line) => "line {line}: the board already has a goal line"
      :empty_goal(line) => "line {line}: the goal needs at least one label"
      :repeated_label(line, label) => "line {line}: the goal lists '{label}' twice"
    }
  }
}

// No row of a picture can pass for a rule, since a label has only letters and digits.
pub fn Line.is_rule(self) -> Bool { @words[0] == goal_word }

// `tiles` has the labels of the picture's tiles.
pub fn Rules.parse(lines: [Line], tiles: [Text]) -> Rules {
  var rules = Rules {}
  for line in lines { rules.add_goal(line, tiles) }
  rules
}

fn Rules.add_goal(edit self, line: Line, tiles: [Text]) {
  if @placed is not none { fail BadRule.second_goal(line.number) }
  var labels = List<Text>()
  for word in line.words[1..] {
    if not tiles.has(word) { fail BadRule.not_a_tile(line.number, word) }
    if labels.has(word) { fail BadRule.repeated_label(line.number, word) }
    labels.push(word)
  }

  if labels.is_empty() { fail BadRule.empty_goal(line.number) }
  @placed = labels
}
