// Arranges the shelves to suit the window, and brings them into sight.
import ./layouts { shelf_space }
import ./shelves { Shelves }
import ./workshop

var window_size = Window.size()

task follow_window {
  loop {
    await Window.wait_for(["resize"])
    @window_size = Window.size()
  }
}

live space = shelf_space(@window_size)
pub live layout = Shelves(workshop.batch.dolls.value, @space.x / @space.y)
pub live pixel = @layout.size.x / @space.x

// On a phone, the page may have been scrolled down to the slip's buttons.
pub action scroll_to_workshop() {
  restart if running

  // After a reload, the browser puts back its old place later than the page is first drawn.
  _ = await Window.next_frame()
  Window.scroll_into_view("workshop")
}

task show_each_batch {
  restart on workshop.batch.number

  scroll_to_workshop()
}
