import test_tabs { css, wait }
import ./player { open_on_batch, try_entry }

test "each layout leaves the shelves its own share of the window" {
  expect shelf_space((1280, 800)) == Vec { x: 950.0, y: 630.0 }
  expect shelf_space((932, 430)) == Vec { x: 602.0, y: 310.0 }
  expect shelf_space((390, 800)) == Vec { x: 390.0, y: 520.0 }
  expect shelf_space((320, 430)) == Vec { x: 320.0, y: 260.0 }
  expect shelf_space((800, 390)) == Vec { x: 800.0, y: 270.0 }
  expect shelf_space((100, 100)) == Vec { x: 200.0, y: 200.0 }
}

test "the style sheets change layout at the same sizes" with test_tabs {
  set_time_limit(120s)
  tab = open_on_batch(2)
  try_entry(tab, "Juno", "Ines")
  widths = [narrowest_sideways_phone - 1, narrowest_sideways_phone, widest_phone, widest_phone + 1]
  for width in widths {
    for height in [tallest_low_window, tallest_low_window + 1] {
      tab.resize(width, height)
      wait(1s)
      layout = layout_for(width, height)
      (main, ring) = (tab.bounding_box(css("main")), tab.bounding_box(css("#bench")))
      expect main.width == F64(width - layout.slip_width)

      // Only a phone that isn't low leaves room for the slip's first row of tools.
      expect (main.height < F64(height)) == (layout == :phone)
      are_tools_first = tab.bounding_box(css(".tools")).y < tab.bounding_box(css(".nests")).y
      expect are_tools_first == (layout.slip_width == 0)
      are_words_beside = tab.bounding_box(css("#advice")).x >= ring.x + ring.width
      expect are_words_beside == (layout is :low_desk | :sideways_phone)
    }
  }
}
