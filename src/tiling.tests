import ./numbering { Numbering }

const tall: Kind = 1
const wide: Kind = 2
const block: Kind = 3
const small: Kind = 4

// The floor has / between its rows, and # for a wall.
fn tiling_for(floor: Str) -> Tiling {
  var spots = List<Spot>(), shapes = [one_square; max_kinds]
  for row, line in floor.split('/').list() {
    for column, byte in line.bytes {
      if byte != '#' { spots.push(Spot { row, column }) }
    }
  }

  shapes[tall] = Shape { height: 2, width: 1 }
  shapes[wide] = Shape { height: 1, width: 2 }
  shapes[block] = Shape { height: 2, width: 2 }
  Tiling.of(spots, shapes)
}

test "each piece goes on the first free square" {
  tiles = tiling_for(".../...")
  position = [tall, wide, gap, gap, gap, small]
  expect tiles.lay_out([tall, wide, gap, small]) == position
  expect tiles.pieces_of(position) == [tall, wide, gap, small]
  expect tiles.covered_squares(position) == 0b101_111
}

test "no tile is laid over a wall, the edge or another tile" {
  expect tiling_for(each(".#..", "#./..")).lay_out([wide, gap]) is none
  expect tiling_for("../..").lay_out([gap, gap, tall]) is none
  expect tiling_for("../..").lay_out([gap, tall, wide]) is none
}

test "a tile has room only if every square that it enters is a gap" {
  tiles = tiling_for(".../...")
  (free, blocked) = ([block, gap, gap, gap, gap, gap], [block, gap, gap, gap, gap, small])
  expect tiles.has_room(free, tiles.covered_squares(free), 0, 1)
  expect not tiles.has_room(free, tiles.covered_squares(free), 0, 3)
  expect not tiles.has_room(blocked, tiles.covered_squares(blocked), 0, 1)
}

test "65,880 of the 415,800 orders of Klotski's pieces can be laid, each in its own way" {
  tiles = tiling_for("..../..../..../..../....")
  orders = Numbering.of([block, wide, tall, tall, tall, tall, small, small, small, small, gap, gap])
    else panic("Klotski is within the limit")
  var count = 0
  for place in 0..orders.size() {
    pieces = orders.order_at(place)
    position = tiles.lay_out(pieces) else continue
    expect tiles.pieces_of(position) == pieces
    count += 1
  }

  expect (count, orders.size()) == (65_880, 415_800)
}
