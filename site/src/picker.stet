// The dialog that chooses a batch.
import ./batch { Batch, BatchNumber, last_batch }
import ./catalog { catalog }
import ./figures { Portrait }
import ./ledger { Progress }
import ./paper { Paper }
import ./workshop

pub view Picker(on.close) {
  var number: BatchNumber? = (workshop.batch.number + 1).clamp(catalog.size + 1, last_batch)
  live others = workshop.sent_from(catalog.size + 1)

  fn open(chosen: BatchNumber) {
    workshop.open(chosen)
    on.close()
  }

  <Paper aria-labelledby="picker-title" on.close={on.close()}>
    <h2 id="picker-title">"The order book"</h2>
    <div class="orders">
      for i in 0..catalog.size { <OrderCard number={i + 1} on.choose={open(i + 1)}/> }
    </div>
    <p>
      "Batches {catalog.size + 1} to {last_batch} are cast when you open them. "
      "A number always gives the same dolls, so you can pass one to a friend."
    </p>
    <form on.submit={if @number is some(chosen) { open(chosen) }}>
      <label>"Batch number" <input inputmode="numeric" value={edit @number}/></label>
      <button disabled={@number is none}>"Open"</button>
      <button type="button" class="end" on.click={on.close()}>"Close"</button>
    </form>
    // These come after the field, so that nobody has to tab through them to reach it.
    if not @others.is_empty() {
      <h3>"Other batches that you've sent"</h3>
      <div class="orders others">
        for other in @others { <SentCard number={other} on.choose={open(other)}/> }
      </div>
    }
  </Paper>
}

view OrderCard(number: BatchNumber, on.choose) {
  live batch = Batch(number)
  live progress = workshop.progress(number)

  <button class="plain order" aria-current={number == workshop.batch.number} on.click={on.choose()}>
    <Portrait batch={@batch} doll={0} blinks={true}/>
    <b>"{number}. {@batch.title}"</b>
    <small>
      "{@batch.size()} dolls"
      if @progress.best_sent is not none { ", " }
      <BestScore progress={@progress}/>
    </small>
  </button>
}

// It has no picture, since casting a batch takes about a second.
view SentCard(number: BatchNumber, on.choose) {
  <button class="plain order" aria-current={number == workshop.batch.number} on.click={on.choose()}>
    <b>"Batch {number}"</b>
    <small><BestScore progress={workshop.progress(number)}/></small>
  </button>
}

view BestScore(progress: Progress) {
  if progress.best_sent is some(best) {
    "sent in {best}"
    if best <= progress.fewest {
      <span class="star" role="img" aria-label="the fewest found">" ★"</span>
    }
  }
}
