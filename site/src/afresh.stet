// The notebook's button for starting the batch afresh, and the question that it asks first.
import icons { Icon }
import widgets/dialog
import ./workshop

pub view StartAfresh(on.done) {
  var is_asking = false
  live mark_count = workshop.mark_count()

  // Another tab may change the marks while the question is open, and then it's asked again.
  task ask {
    run while @is_asking
    restart on @mark_count

    count = copy @mark_count
    is_agreed = count > 0
      and await dialog.confirm(
        "Start batch {workshop.batch.number} afresh?",
        detail: "{count.with_noun("mark", "marks")} will go, and every doll will stand alone. "
          + "Your best score stays. This can't be undone.",
        accept: "Yes, start afresh",
        decline: "Keep my marks",
        is_destructive: true,
      )

    if is_agreed {
      if not workshop.start_afresh(count) { return }
      await on.done()
    }

    @is_asking = false
  }

  fn begin() {
    workshop.catch_up()
    @is_asking = true
  }

  <button disabled={@mark_count == 0} on.click={begin()}>
    <Icon name={icons.eraser}/>"Start afresh"
  </button>
}
