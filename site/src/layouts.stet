// The page's layouts, and which one a window gets.
//
// CSS can't share a query between files, so these must change together:
// - the three sizes below, and the queries in app.css, prompt.css and slip.css, each of which names
//   the layouts that it's for
// - `slip_width`, and the columns of `.page` in app.css
// - `spent_height`, and the heights of the header and `main` in app.css and of the footer in
//   prompt.css
// - the sizes of window in windows.tests.
// layouts.tests fails if the style sheets change layout at other sizes than these. The dialogs have
// queries of their own, which have nothing to do with this.
import ./vector { Vec }

const widest_phone = 860
const tallest_low_window = 520
const narrowest_sideways_phone = 568

// A desk has the slip beside the shelves, and a phone has it below them. A low desk and a sideways
// phone have the bench's words and buttons beside the ring. The columns are roughly how many pixels
// the shelves don't get.
pub table WindowLayout | slip_width: Int | spent_height: Int {
  desk                 | 330             | 170
  low_desk             | 330             | 120
  phone                | 0               | 280
  low_phone            | 0               | 170
  sideways_phone       | 0               | 120
}

pub fn layout_for(width: Int, height: Int) -> WindowLayout {
  is_low = height <= tallest_low_window
  if width > widest_phone {
    return if is_low { :low_desk } else { :desk }
  }

  if not is_low { return :phone }
  if width >= narrowest_sideways_phone { :sideways_phone } else { :low_phone }
}

// However small the window is, the shelves are arranged for at least this many pixels each way.
const least_space = 200

// Roughly the pixels that are left for the shelves. It only chooses how they're arranged.
pub fn shelf_space(window: (Int, Int)) -> Vec {
  (width, height) = window
  layout = layout_for(width, height)
  Vec {
    x: F64(max(width - layout.slip_width, least_space)),
    y: F64(max(height - layout.spent_height, least_space)),
  }
}
