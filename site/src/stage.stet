// The shelves, with a nest standing wherever its outermost doll belongs.
import ./carry { nest_at }
import ./figures { Mood, Nest, transform_of }
import ./hand
import ./handling
import ./notebook { Mark }
import ./packing { Fit, Pair }
import ./pointer
import ./room
import ./shelves { Shelves, board_thickness }
import ./vector { Vec }
import ./workshop

// A pointer that went down on a nest. It's a tap until it has moved a few pixels. `offset` leads
// from the pointer to her middle, and holds even if the shelves are rearranged during the drag.
data Press { id: Int, start: Vec, shell: Int, offset: Vec }

var press: Press? = none
var was_dragged = false
var pointer_spot: Vec? = none

live landing: Fit? = if hand.carried is some(carry) {
  carry.landing(room.layout, workshop.packing)
} else {
  none
}

fn spot_of(event: PointerEvent) -> Vec {
  room.layout.size / 2 + pointer.from_middle(event, room.layout.size)
}

fn grab(event: PointerEvent) {
  // The pointer that's on a doll first keeps her until it's lifted.
  if @press is some(held) and held.id != event.id { return }
  if event.button != 0 or hand.carried is not none { return }
  @was_dragged = false
  start = spot_of(event)
  @press = nest_at(start, room.layout, workshop.packing).map(shell => {
    Press { id: event.id, start, shell, offset: room.layout.spots[shell] - start }
  })
}

fn pull(event: PointerEvent) {
  spot = spot_of(event)
  @pointer_spot = spot
  held = @press else return

  // A drag that was ended by Escape mustn't start again at the next move, and none may start if
  // she has been packed away since the press.
  is_dragging = if @was_dragged {
    hand.carried is not none
  } else {
    (spot - held.start).length() > 8.0 * room.pixel
      and nest_at(held.start, room.layout, workshop.packing) == held.shell
  }

  if held.id != event.id or not is_dragging { return }
  @was_dragged = true
  handling.carry_to(held.shell, spot + held.offset, spot)
}

fn release(event: PointerEvent, onto: Fit?) {
  if @press?.id != event.id { return }
  @press = none
  if hand.carried is not none { handling.drop(onto) }
}

// The whole page passes these on, since a press that was never ended would lock out other pointers.
// The shelves don't hear of one whose nest has gone, if it's lifted somewhere else.
pub fn abandon(event: PointerEvent) { release(event, none) }

fn spin(event: PointerEvent) {
  if hand.carried is none { return }
  event.prevent_default()
  handling.turn_by(pointer.wheel_degrees(event))
}

// The browser sends a click at the end of a drag too, and for a second pointer while the first is
// on a doll. One with no count is a screen reader's.
fn tap(event: PointerEvent, shell: Int) {
  if event.click_count == 0 or (not @was_dragged and @press is none) { handling.choose(shell) }
}

pub view Stage() {
  <svg
    id="shelves"
    viewBox="0 0 {room.layout.size.x} {room.layout.size.y}"
    role="group"
    aria-label="The shelves"
    font-size={min(17.0 * room.pixel, 320.0)}
    class.carrying={hand.carried is not none}
    on.pointerdown={grab(event)}
    on.pointermove={pull(event)}
    on.pointerup={release(event, @landing)}
    on.wheel={spin(event)}
  >
    for i, top in room.layout.boards key i { <Board top={top}/> }
    for nest in workshop.packing.nests() key nest[0] { <StandingNest nest={nest}/> }
    if hand.carried is some(carry) {
      <g class="carried" transform={transform_of(carry.pose)}>
        <Nest batch={workshop.batch} packing={workshop.packing} doll={carry.doll} mood={:curious}/>
      </g>
    }
  </svg>
}

// It runs on past both sides of the frame, in case the window is wider.
view Board(top: F64) {
  (left, width) = (-room.layout.size.x, room.layout.size.x * 3.0)

  <rect class="shade" x={left} y={top} width={width} height={board_thickness + 110.0}/>
  <rect class="board" x={left} y={top} width={width} height={board_thickness}/>
  <rect class="board-top" x={left} y={top - 70.0} width={width} height="110"/>
}

view StandingNest(nest: [Int]) {
  live shell = nest[0]
  live bounds = workshop.batch.doll(@shell).bounds()
  live mood: Mood = if workshop.is_at_target {
    :happy
  } else if hand.chosen == @shell {
    :curious
  } else {
    :calm
  }

  live spot = room.layout.spots[@shell]
  live gaze = (((@pointer_spot else @spot) - @spot) / 1500.0).at_most(1.0)
  live foot = Vec { x: @bounds.center().x, y: @bounds.high.y }

  live mark: Mark = match hand.chosen else hand.carried?.doll {
    some(inner) if inner != @shell => {
      workshop.mark(Pair { inner, outer: workshop.packing.innermost(@shell) })
    }
    else => :untried
  }

  <g transform="translate({@spot.x} {@spot.y})">
    <ellipse class="shade" cx={@foot.x} cy={@foot.y - 10.0} rx={@bounds.size().x * 0.38} ry="42"/>
    <text class="label" x={@foot.x} y={@foot.y + 220.0} aria-hidden="true">
      {workshop.batch.name(@shell)}
      if nest.size > 1 { " +{nest.size - 1}" }
    </text>
    <g
      id="nest-{@shell}"
      class="nest"
      role="button"
      tabindex="0"
      aria-label={nest.map(doll => workshop.batch.name(doll)).join(" holding ")}
      aria-describedby={if @mark == :untried { none } else { "tag-{@shell}" }}
      aria-pressed={hand.chosen == @shell}
      class.hinted={nest.any(doll => hand.hinted.has(doll))}
      class.away={hand.carried?.doll == @shell}
      // These two keep the pointer with the nest, or the <svg> would get its click.
      on.pointerdown={}
      on.pointermove={}
      on.click={tap(event, @shell)}
      on.keydown.enter.prevent={handling.choose(@shell)}
      on.keydown.space.prevent={handling.choose(@shell)}
    >
      <Nest
        batch={workshop.batch}
        packing={workshop.packing}
        doll={@shell}
        mood={@mood}
        gaze={@gaze}
        opened={@landing?.outer}
      />
    </g>
    if @mark != :untried { <Tag shell={@shell} mark={@mark} foot={@foot}/> }
  </g>
}

// The notebook's mark for whoever is in hand. It's drawn in pixels, so that a phone can read it.
view Tag(shell: Int, mark: Mark, foot: Vec) {
  <g class="tag {mark.name}" transform="translate({foot.x} {foot.y}) scale({room.pixel})">
    if mark == :fits {
      <rect x="-25" y="-24" width="50" height="21" rx="10"/>
      <path d="M-18 -13l3 3l6 -7"/>
      <text id="tag-{shell}" x="7" y="-13">"Fits"</text>
    } else {
      <rect x="-31" y="-32" width="62" height="29" rx="3"/>
      <path d="M-26 -21l7 7m0 -7l-7 7"/>
      <text id="tag-{shell}">
        <tspan x="7" y="-23">"No way "</tspan><tspan x="7" y="-12">"found"</tspan>
      </text>
    }
  </g>
}
