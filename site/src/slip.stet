// The packing slip, which lists the nests.
import ./workshop

pub view Slip() {
  <aside aria-label="Packing slip">
    <header>
      <p class="eyebrow">"Batch {workshop.batch.number} · {workshop.batch.size()} dolls"</p>
      <h2>{workshop.batch.title}</h2>
      <p class="motto">{workshop.batch.motto}</p>
    </header>
    <ol class="nests" aria-label="Nests" tabindex="-1">
      for nest in workshop.packing.nests() key nest[0] { <NestRow nest={nest}/> }
    </ol>
  </aside>
}

view NestRow(nest: [Int]) {
  <li>
    <div>
      <b>{workshop.batch.name(nest[0])}</b>
      if nest.size == 1 {
        <small>"an empty {workshop.batch.doll(nest[0]).mold.kind.name}"</small>
      }
    </div>
  </li>
}
