// The notebook's dialog, which has a row for each doll and a column for each larger one.
import icons { Icon }
import widgets/list_keys
import ./afresh { StartAfresh }
import ./figures { Portrait }
import ./notebook { Mark }
import ./packing { Pair }
import ./paper { Paper }
import ./room
import ./workshop

fn name(doll: Int) -> Text { workshop.batch.name(doll) }

fn is_packed_now(pair: Pair) -> Bool { workshop.packing.fits.any(fit => fit.pair() == pair) }

// It opens at the entry that was just `tried`, if there is one.
pub view Chart(tried: Pair?, on.choose: Pair, on.close) {
  live allowed = workshop.nests_allowed()
  live doll_count = workshop.batch.size()

  fn show_fresh_start() {
    on.close()
    room.scroll_to_workshop()
  }

  <Paper aria-labelledby="chart-title" opens_at_top={tried is none} on.close={on.close()}>
    <header>
      <h2 id="chart-title" tabindex="-1" autofocus={tried is none}>"Notebook"</h2>
      <button on.click={on.close()}>"Close"</button>
    </header>
    <p id="allowed">
      "The pairs marked Fits would allow " <b>{@allowed.with_noun("nest", "nests")}</b> ". "
      {next_step(@allowed)}
    </p>
    <p>"Press an entry to try that pair, even if they're in nests."</p>
    <div class="tools">
      <ul class="key" aria-label="Key">
        for mark in Mark.all {
          <li><span class="mark {mark.name}"><Sign mark={mark}/></span>{mark.label}</li>
        }
        <li>
          <span class="mark fits packed"><Sign mark={:fits} is_packed={true}/></span>"Packed now"
        </li>
      </ul>
      <StartAfresh on.done={show_fresh_start()}/>
    </div>
    <table aria-label="Who fits in whom">
      <thead>
        <tr>
          <td>"Goes in →"</td>
          for outer in 0..@doll_count - 1 {
            <th scope="col">
              <div><Portrait batch={workshop.batch} doll={outer}/>{name(outer)}</div>
            </th>
          }
        </tr>
      </thead>
      <tbody>
        for inner in 1..@doll_count {
          <Row inner={inner} tried={tried} on.choose={on.choose(value)}/>
        }
      </tbody>
    </table>
  </Paper>
}

fn next_step(allowed: Int) -> Text {
  yours = workshop.packing.nest_count()
  if allowed < yours { return "You have {yours}, so rearranging them would help." }
  if workshop.is_at_target { return "You have that many, which matches the fewest found." }
  "You have that many, so try more pairs."
}

view Row(inner: Int, tried: Pair?, on.choose: Pair) {
  live marks = List.filled_by(inner, outer => workshop.mark(Pair { inner, outer }))

  <tr>
    <th scope="row">
      <Portrait batch={workshop.batch} doll={inner}/>
      <div>
        <b>{name(inner)}</b>
        <small class="homes">
          {@marks.count(mark => mark == :fits).with_noun("home", "homes")}
        </small>
        <small>"{@marks.count(mark => mark == :untried)} untried"</small>
      </div>
    </th>
    for outer, mark in @marks key outer {
      pair = Pair { inner, outer }
      <td><Entry pair={pair} mark={mark} autofocus={tried == pair} on.click={on.choose(pair)}/></td>
    }
  </tr>
}

view Entry(pair: Pair, mark: Mark, ...button) {
  live is_packed = is_packed_now(pair)
  live words = "{name(pair.inner)} in {name(pair.outer)}: {mark.label}"
    + if @is_packed { ", packed now" } else { "" }

  <button
    id="entry-{pair.inner}-{pair.outer}"
    class="plain mark entry {mark.name}"
    class.packed={@is_packed}
    aria-label={@words}
    disabled={@is_packed}
    on.keydown={walk(event, pair)}
    ...
  >
    // A phone has no room for the columns, so there each entry shows whose hollow it's for.
    <span class="host"><Portrait batch={workshop.batch} doll={pair.outer}/></span>
    <Sign mark={mark} is_packed={@is_packed}/>
    <span class="host-name">"in {name(pair.outer)}"</span>
  </button>
}

// Left and right go through all the entries in order, and up and down stay in one doll's column.
fn walk(event: KeyEvent, from: Pair) {
  if event.alt or event.ctrl or event.meta { return }
  axis: list_keys.Axis = if event.key is "ArrowUp" | "ArrowDown" { :column } else { :row }
  move = list_keys.move_for(event.key, axis) else return
  event.prevent_default()
  var line = List<Pair>()
  for inner in 1..workshop.batch.size() {
    for outer in 0..inner {
      if axis == :row or outer == from.outer { line.push(Pair { inner, outer }) }
    }
  }

  to = list_keys.item_after(
    move,
    line.find(from),
    line.size,
    :stop,
    i => not is_packed_now(line[i]),
  )
  if to is some(i) { Window.focus("entry-{line[i].inner}-{line[i].outer}") }
}

view Sign(mark: Mark, is_packed: Bool = false) {
  <span class="sign" aria-hidden="true">
    match mark {
      :untried => "?"
      :fits => <Icon name={if is_packed { icons.package_check } else { icons.check }}/>
      :no_way => <Icon name={icons.x}/>
    }
  </span>
}
