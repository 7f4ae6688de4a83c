// The sheet of paper that every dialog is written on.
import widgets/dialog { Dialog }

pub view Paper(on.close, children: view(), opens_at_top: Bool = true, ...dialog) {
  // The browser scrolls to whatever has the first focus, which may be a button at the bottom.
  task open_at_top {
    run while opens_at_top

    await next_draw()
    Window.scroll("paper", 0, 0)
  }

  <Dialog id="paper" class="sheet-of-paper" on.close={on.close()} ...>children()</Dialog>
}
