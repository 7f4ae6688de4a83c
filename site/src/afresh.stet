// The notebook's button for starting the batch afresh, and the question that it asks first.
import icons { Icon }
import widgets/dialog
import ./workshop

pub view StartAfresh(on.done) {
  var is_asking = false
  live mark_count = workshop.mark_count()

  task ask {
    run while @is_asking

    is_agreed = await dialog.confirm(
      "Start batch {workshop.batch.number} afresh?",
      detail: "{@mark_count.with_noun("mark", "marks")} will go, and every doll will stand alone. "
        + "Your best score stays. This can't be undone.",
      accept: "Yes, start afresh",
      decline: "Keep my marks",
      is_destructive: true,
    )

    if is_agreed {
      workshop.start_afresh()
      await on.done()
    }

    @is_asking = false
  }

  <button disabled={@mark_count == 0} on.click={@is_asking = true}>
    <Icon name={icons.eraser}/>"Start afresh"
  </button>
}
