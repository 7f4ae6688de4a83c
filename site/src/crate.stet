// A packing's nests, cut open and laid in straw, all at one scale.
import ./batch { Batch }
import ./figures { Mood, Nest, PaintedDoll }
import ./packing { Packing }

// With `has_lids`, each nest closes after a moment, and opens again under the pointer.
pub view Crate(batch: Batch, packing: Packing, mood: Mood, has_lids: Bool = false) {
  live nests = packing.nests()
  live side = cell_side(batch)

  <ul class="crate" class.crowded={@nests.size > 4}>
    for nest in @nests key nest[0] {
      corner = batch.doll(nest[0]).bounds().center() - @side / 2.0
      <li>
        <svg viewBox="{corner.x} {corner.y} {@side} {@side}" aria-hidden="true">
          <Nest batch={batch} packing={packing} doll={nest[0]} mood={mood}/>
          if has_lids {
            <g class="lid"><PaintedDoll batch={batch} doll={nest[0]} mood={mood}/></g>
          }
        </svg>
        <span>{nest.map(doll => batch.name(doll)).join(" › ")}</span>
      </li>
    }
  </ul>
}

fn cell_side(batch: Batch) -> F64 {
  var longest = 0.0
  for doll in batch.dolls.value {
    size = doll.bounds().size()
    longest = max(longest, max(size.x, size.y))
  }

  longest * 1.04
}
