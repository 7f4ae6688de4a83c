// Arranges the shelves to suit the window, and brings them into sight.
import ./shelves { Shelves }
import ./vector { Vec }
import ./workshop

var window_size = Window.size()

task follow_window {
  loop {
    await Window.wait_for(["resize"])
    @window_size = Window.size()
  }
}

// Roughly the pixels that app.css leaves for the shelves. It only chooses how they're arranged.
fn space_in(window: (Int, Int)) -> Vec {
  (width, height) = window
  beside = if width > 860 { 330 } else { 0 }
  around = if height <= 520 and width >= 568 {
    120
  } else if height <= 520 or width > 860 {
    170
  } else {
    280
  }

  Vec { x: F64(max(width - beside, 200)), y: F64(max(height - around, 200)) }
}

live space = space_in(@window_size)
pub live layout = Shelves(workshop.batch.dolls.value, @space.x / @space.y)
pub live pixel = @layout.size.x / @space.x

// On a phone, the page may have been scrolled down to the slip's buttons.
pub action scroll_to_workshop() {
  restart if running

  await next_draw()
  Window.scroll_into_view("workshop")
}

task show_each_batch {
  restart on workshop.batch.number

  scroll_to_workshop()
}
