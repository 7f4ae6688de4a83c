// The dialog that compares a batch that's been sent off with the target.
import ./batch { last_batch }
import ./crate { Crate }
import ./game { Game }
import ./journal
import ./paper { Paper }
import ./workshop

fn nests(count: Int) -> Text { count.with_noun("nest", "nests") }

pub view Receipt(sent: Game, on.close, on.show_fewest) {
  live yours = sent.packing.nest_count()
  live fewest = sent.target.nest_count()
  live is_best = sent.spare_nests() == 0

  action go_on() {
    skip if running

    // The score has only just been saved, and casting a batch can take seconds.
    await journal.wait_for_disk()
    workshop.open(workshop.batch.number % last_batch + 1)
    await on.close()
  }

  <Paper aria-labelledby="receipt-title" on.close={on.close()}>
    <header>
      <div>
        <h2 id="receipt-title">"{workshop.batch.size()} dolls sent in {nests(@yours)}"</h2>
        if @is_best {
          <p>"That's the fewest possible with the fits that have been found."</p>
        } else {
          <p>"They could have gone in {nests(@fewest)}, which is {@yours - @fewest} fewer."</p>
        }
      </div>
      <strong class="stamp" class.best={@is_best}>
        if @is_best { "Snugly packed" } else { "Rattles a bit" }
      </strong>
    </header>
    <Crate
      batch={workshop.batch}
      packing={sent.packing}
      mood={if @is_best { :happy } else { :calm }}
      has_lids={true}
    />
    <footer>
      if not @is_best { <button on.click={on.show_fewest()}>"Show me how"</button> }
      <button class.primary={not @is_best} autofocus={not @is_best} on.click={on.close()}>
        if @is_best { "Back to the shelves" } else { "Keep packing" }
      </button>
      <button class.primary={@is_best} autofocus={@is_best} on.click={go_on()}>"Next batch"</button>
    </footer>
  </Paper>
}
