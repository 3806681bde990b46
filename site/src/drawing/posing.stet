// Arranges people for a group photograph, so that no face hides another.
import ../rules/page { childhood_years }
import ./marks { between }
import ./sitter { Sitter }

const shoulder_to_shoulder = 140.0
const row_to_row = 152.0
const side_margin = 98.0
const headroom = 140.0
const below_the_eyes = 165.0

// `x` and `y` are between the sitter's eyes.
pub data Spot { who: Sitter, x: F64, y: F64, scale: F64 }

// The rows run from back to front, and each from left to right.
pub data Group { rows: List<List<Spot>>, width: F64, height: F64 }

pub fn Group.spots(self) -> List<Spot> { @rows.flat_map(row => row) }

pub fn pose(sitters: [Sitter]) -> Group {
  require sitters.size > 0

  seating = rows_of(sitters)
  var rows = List<List<Spot>>()
  for depth, row in seating {
    // Each row stands in the gaps of the one behind it.
    stagger = if (row.size + seating[0].size + depth) % 2 == 1 { 0.5 } else { 0.0 }
    start = stagger - F64(row.size - 1) / 2.0
    rows.push(List.filled_by(row.size, i => spot(row[i], start + F64(i), depth)))
  }

  across = rows.flat_map(row => row.map(it => it.x)).sorted()
  for edit row in rows {
    for edit it in row { it.x += side_margin - across[0] }
  }

  Group {
    width: across[across.size - 1] - across[0] + 2.0 * side_margin,
    height: headroom + F64(rows.size - 1) * row_to_row + below_the_eyes,
    rows,
  }
}

fn spot(who: Sitter, place: F64, depth: Int) -> Spot {
  Spot {
    who,
    x: place * shoulder_to_shoulder,
    y: headroom + F64(depth) * row_to_row + between(44.0, 0.0, who.growth()),
    scale: between(0.74, 1.0, who.growth()),
  }
}

// The children go in front, and then the old. The oldest of each row is in its middle.
fn rows_of(sitters: [Sitter]) -> List<List<Sitter>> {
  count = if sitters.size <= 4 { 1 } else if sitters.size <= 12 { 2 } else { 3 }
  queue = sitters.sorted_by(it => (it.portrait.age >= childhood_years, -it.portrait.age))
  var rows = List<List<Sitter>>()
  for i in reverse 0..count {
    members = queue[(i * queue.size).ceil_div(count)..((i + 1) * queue.size).ceil_div(count)]
    var row = List<Sitter>()
    for turn, who in members.sorted_by(it => -it.portrait.age) {
      row.insert(if turn % 2 == 0 { 0 } else { row.size }, who)
    }

    rows.push(row)
  }

  rows
}
