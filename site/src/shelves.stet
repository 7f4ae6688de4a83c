// Stands a batch on as many shelves as let the dolls be drawn largest.
import random
import ./doll { Doll }
import ./vector { Vec }

const elbow_room = 320.0
const headroom = 260.0
pub const board_thickness = 400.0

// `boards` has the top of each shelf, and `spots` has where each doll's middle goes. They're whole
// numbers, as poses are.
pub data Shelves { size: Vec, boards: List<F64>, spots: List<Vec> }

// `aspect` is the width of the space that there is, divided by its height.
pub fn Shelves.new(dolls: [Doll], aspect: F64) -> Shelves {
  choices = List.filled_by(min(dolls.size, 4), i => deal(dolls.size, i + 1))
  rows = choices.min_by(it => frame(dolls, it, aspect).x) else panic("a batch has dolls")
  size = frame(dolls, rows, aspect)
  spare = (size.y - rows.sum(row => row_height(dolls, row))) / F64(rows.size + 1)

  var shelves = Shelves { size, boards: [], spots: List.filled(dolls.size, Vec {}) }, bottom = 0.0
  for row in rows {
    bottom += spare + row_height(dolls, row)
    shelves.add_row(dolls, row, bottom.round() - board_thickness)
  }

  shelves
}

fn Shelves.add_row(edit self, dolls: [Doll], row: [Int], board: F64) {
  spare = (@size.x - row_width(dolls, row)) / F64(row.size + 1)
  var left = 0.0
  for doll in row {
    bounds = dolls[doll].bounds()
    left += spare + elbow_room
    @spots[doll] = Vec { x: left.round() - bounds.low.x, y: board - bounds.high.y }
    left += bounds.size().x
  }

  @boards.push(board)
}

// The small dolls go at the top, where more of them fit. Each row is jumbled, always in the same
// way.
fn deal(doll_count: Int, row_count: Int) -> List<List<Int>> {
  var rng = random.new(doll_count), rows = List<List<Int>>()
  for level in reverse 0..row_count {
    (first, end) = (doll_count * level / row_count, doll_count * (level + 1) / row_count)
    var row = List.filled_by(end - first, i => first + i)
    rng.shuffle(edit row)
    rows.push(row)
  }

  rows
}

// The smallest frame of this shape that holds the rows.
fn frame(dolls: [Doll], rows: [List<Int>], aspect: F64) -> Vec {
  var width = (rows.sum(row => row_height(dolls, row)) + 2.0 * headroom) * aspect
  for row in rows { width = max(width, row_width(dolls, row) + elbow_room) }
  Vec { x: width, y: width / aspect }
}

fn row_width(dolls: [Doll], row: [Int]) -> F64 {
  elbow_room + row.sum(doll => dolls[doll].bounds().size().x + elbow_room)
}

fn row_height(dolls: [Doll], row: [Int]) -> F64 {
  var tallest = 0.0
  for doll in row { tallest = max(tallest, dolls[doll].bounds().size().y) }
  headroom + tallest + board_thickness
}
