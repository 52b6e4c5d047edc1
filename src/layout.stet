// Lays out ASCII text for a printed page.

const page_width = 72
const gutter = "    "

// Lines that stay together, one above the other.
pub type Block = List<Text>

fn width_of(block: [Text]) -> Int { block.map(line => line.size).max() else 0 }

pub fn framed(block: [Text]) -> Block {
  width = width_of(block)
  edge: Block = ["+{"-".repeat(width + 2)}+"]
  edge + block.map(line => "| {line.pad_end(width)} |") + edge
}

// Sets blocks of one height side by side, as many as fit, with a blank line above each row of them.
pub fn grid(blocks: [Block]) -> Text {
  width = width_of(blocks.flatten())
  per_row = max((page_width + gutter.size) / (width + gutter.size), 1)
  var text = ""
  for row in blocks.chunks(per_row) {
    text.add("\n")
    for line in 0..row[0].size {
      text.add(row.map(block => block[line].pad_end(width)).join(gutter).trim_end())
      text.add("\n")
    }
  }

  text
}

// Lists items after a label, with commas between them. Lines break only between items.
pub fn wrapped_list(label: Str, items: [Text]) -> Text {
  var text = "", line = "{label}"
  for index, item in items {
    piece = if index + 1 < items.size { " {item}," } else { " {item}" }
    if index > 0 and line.size + piece.size > page_width {
      text.add("{line}\n")
      line = " ".repeat(label.size)
    }

    line.add(piece)
  }

  "{text}{line}\n"
}

test "blocks and items go on to a new row when the page is full" {
  (half, whole) = ("x".repeat(34), "x".repeat(80))
  expect grid([[half, "a"], ["b", "c"], ["d", "e"]])
    == "\n{half}    b\n{"a".pad_end(38)}c\n\nd\ne\n"
  expect grid([[whole], ["a"]]) == "\n{whole}\n\na\n"
  expect wrapped_list("1.", [half, "a", half]) == "1. {half}, a,\n   {half}\n"
}
