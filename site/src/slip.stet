// The packing slip, which lists the nests.
import icons { Icon }
import ./handling
import ./room
import ./sheets
import ./sound
import ./workshop

pub view Slip() {
  <aside aria-label="Packing slip">
    <header>
      <div class="top">
        <p class="eyebrow">"Batch {workshop.batch.number} · {workshop.batch.size()} dolls"</p>
        <button class="small" on.click={sheets.show(:batches)}>"Batches"</button>
      </div>
      <h2>{workshop.batch.title}</h2>
      <p class="motto">{workshop.batch.motto}</p>
    </header>
    <ol class="nests" aria-label="Nests" tabindex="-1">
      for nest in workshop.packing.nests() key nest[0] { <NestRow nest={nest}/> }
    </ol>
    <Tools/>
    <footer>
      <button class="link" on.click={sheets.show(:help)}>"How to play"</button>
      <button class="link" on.click={sound.toggle()}>
        if sound.is_on { "Turn sound off" } else { "Turn sound on" }
      </button>
    </footer>
  </aside>
}

fn show_hint() {
  handling.ask_for_hint()
  room.scroll_to_workshop()
}

view Tools() {
  <div class="tools">
    <button disabled={not workshop.can_undo} on.click={workshop.make(:undo)}>
      <Icon name={icons.undo_2}/>"Undo"
    </button>
    <button disabled={workshop.packing.fits.is_empty()} on.click={workshop.make(:repack([]))}>
      <Icon name={icons.package_open}/>"Unpack all"
    </button>
    <button disabled={workshop.is_at_target} on.click={show_hint()}>
      <Icon name={icons.lightbulb}/>"Hint"
    </button>
    <button on.click={sheets.show(:solution)}><Icon name={icons.eye}/>"Show fewest"</button>
    <button class="notebook" on.click={sheets.show(:notebook(none))}>
      <Icon name={icons.notebook_pen}/>"Notebook"
    </button>
    <button class="send" class.primary={workshop.is_at_target} on.click={sheets.send_off()}>
      <Icon name={icons.truck}/>
      "Send off {workshop.packing.nest_count().with_noun("nest", "nests")}"
    </button>
  </div>
}

view NestRow(nest: [Int]) {
  <li>
    <div>
      <b>{workshop.batch.name(nest[0])}</b>
      if nest.size == 1 {
        <small>"an empty {workshop.batch.doll(nest[0]).mold.kind.name}"</small>
      }
      for doll in nest[1..] {
        name = workshop.batch.name(doll)
        <button
          class="plain held"
          aria-label="Take out {name}"
          on.click={workshop.make(:take_out(doll))}
        >
          {name}<Icon name={icons.x}/>
        </button>
      }
    </div>
  </li>
}
