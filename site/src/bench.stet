// The close-up, where one doll is turned inside another.
import ./artwork { open_path }
import ./figures { Mood, Nest, OpenDoll, transform_of }
import ./fitting { Fitting }
import ./hand
import ./handling
import ./pointer
import ./room
import ./vector { Vec }
import ./workshop

// The dolls are scaled to turn in a circle of this radius, just inside the dial.
const doll_radius = 100.0
const frame = 260.0

// Each keeps what lay between the pointer and the doll when it went down, so that she doesn't jump.
type Grip = dial(degrees: F64) | doll(offset: Vec)

pub view Bench(fitting: Fitting) {
  var held: (Int, Grip)? = none
  live scale = doll_radius / fitting.reach()

  task come_into_sight { room.scroll_to_workshop() }

  fn spot_of(event: PointerEvent) -> Vec {
    pointer.from_middle(event, Vec { x: frame, y: frame }) / @scale
  }

  fn grab(event: PointerEvent) {
    if event.button != 0 or @held is not none { return }
    hand.begin_gesture()
    (spot, pose) = (spot_of(event), fitting.fit.pose)
    grip: Grip = if fitting.covers(spot) {
      :doll(pose.position() - spot)
    } else {
      :dial(F64(pose.angle) - spot.bearing())
    }

    @held = (event.id, grip)
  }

  fn pull(event: PointerEvent) {
    (id, grip) = @held else return
    if id != event.id { return }
    match grip {
      :dial(degrees) =>
        handling.turn_to((spot_of(event).bearing() + degrees).round().to_int_clamped())
      :doll(offset) => handling.move_to(spot_of(event) + offset)
    }
  }

  fn release(event: PointerEvent) {
    (id, _) = @held else return
    if id != event.id { return }
    @held = none
    handling.settle()
  }

  <div
    id="bench"
    class.clear={fitting.is_clear()}
    role="slider"
    tabindex="0"
    autofocus
    aria-label="{workshop.batch.name(fitting.fit.inner)}'s angle"
    aria-valuemin="0"
    aria-valuemax="359"
    aria-valuenow={fitting.fit.pose.angle}
    on.keydown.enter.prevent={handling.close_up()}
  >
    <svg
      viewBox="{-frame / 2.0} {-frame / 2.0} {frame} {frame}"
      aria-hidden="true"
      on.pointerdown={grab(event)}
      on.pointermove={pull(event)}
      on.pointerup={release(event)}
      on.pointercancel={release(event)}
      on.wheel.prevent={handling.turn_by(pointer.wheel_degrees(event))}
    >
      <Dial angle={fitting.fit.pose.angle}/>
      <g transform="scale({@scale})">
        <OpenDoll batch={workshop.batch} doll={fitting.fit.outer}/>
        <Guest fitting={fitting}/>
      </g>
    </svg>
  </div>
}

view Dial(angle: Int) {
  <circle class="felt" r="114"/>
  <g transform="rotate({angle})">
    <circle class="ring" r="114"/>
    <circle class="ticks" r="114" pathLength="72"/>
    <g class="knob" transform="translate(0 -114)">
      <circle r="12"/>
      <path d="M-7 1Q0 -2 7 1M-4.5 -3.5L-7 1L-2.5 3.5M4.5 -3.5L7 1L2.5 3.5"/>
    </g>
  </g>
}

// The doll who's being tried, with red wherever she doesn't clear the wall.
view Guest(fitting: Fitting) {
  live scrapes =
    fitting.scrapes().map(edge => open_path([Vec.at(edge.from), Vec.at(edge.to)])).join("")
  live mood: Mood = if @scrapes.is_empty() { :happy } else { :pinched }

  <g class="guest" transform={transform_of(fitting.fit.pose)}>
    <Nest batch={workshop.batch} packing={workshop.packing} doll={fitting.fit.inner} mood={@mood}/>
  </g>
  if not @scrapes.is_empty() {
    <path class="scrape-edging" d={@scrapes}/>
    <path class="scrape" d={@scrapes}/>
  }
}
