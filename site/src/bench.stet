// The close-up, where one doll is turned inside another.
import ./artwork { open_path }
import ./figures { Mood, Nest, OpenDoll, transform_of }
import ./fitting { Fitting }
import ./hand
import ./vector { Vec }
import ./workshop

// The dolls are scaled to turn in a circle of this radius, just inside the dial.
const doll_radius = 100.0

pub view Bench(fitting: Fitting) {
  <div
    id="bench"
    class.clear={fitting.is_clear()}
    role="slider"
    tabindex="0"
    autofocus
    aria-label="{workshop.batch.name(fitting.fit.inner)}'s angle"
    aria-valuemin="0"
    aria-valuemax="359"
    aria-valuenow={fitting.fit.pose.angle}
    on.keydown.enter.prevent={hand.close_up()}
  >
    <svg viewBox="-130 -130 260 260" aria-hidden="true">
      <Dial angle={fitting.fit.pose.angle}/>
      <g transform="scale({doll_radius / fitting.reach()})">
        <OpenDoll batch={workshop.batch} doll={fitting.fit.outer}/>
        <Guest fitting={fitting}/>
      </g>
    </svg>
  </div>
}

view Dial(angle: Int) {
  <circle class="felt" r="114"/>
  <g transform="rotate({angle})">
    <circle class="ring" r="114"/>
    <circle class="ticks" r="114" pathLength="72"/>
    <g class="knob" transform="translate(0 -114)">
      <circle r="12"/>
      <path d="M-7 1Q0 -2 7 1M-4.5 -3.5L-7 1L-2.5 3.5M4.5 -3.5L7 1L2.5 3.5"/>
    </g>
  </g>
}

// The doll who's being tried, with red wherever she doesn't clear the wall.
view Guest(fitting: Fitting) {
  live scrapes =
    fitting.scrapes().map(edge => open_path([Vec.at(edge.from), Vec.at(edge.to)])).join("")
  live mood: Mood = if @scrapes.is_empty() { :happy } else { :pinched }

  <g class="guest" transform={transform_of(fitting.fit.pose)}>
    <Nest batch={workshop.batch} packing={workshop.packing} doll={fitting.fit.inner} mood={@mood}/>
  </g>
  if not @scrapes.is_empty() {
    <path class="scrape-edging" d={@scrapes}/>
    <path class="scrape" d={@scrapes}/>
  }
}
