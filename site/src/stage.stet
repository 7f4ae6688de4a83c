// The shelves, with a nest standing wherever its outermost doll belongs.
import ./figures { Mood, Nest }
import ./hand
import ./shelves { Shelves, board_thickness }
import ./vector { Vec }
import ./workshop

var window_size = Window.size()

task follow_window {
  loop {
    await Window.wait_for(["resize"])
    @window_size = Window.size()
  }
}

// Roughly the pixels that app.css leaves for the shelves. It only chooses how they're arranged.
fn space_in(window: (Int, Int)) -> Vec {
  (width, height) = window
  (beside, around) = if width > 860 {
    (330, 170)
  } else if height > 520 {
    (0, 250)
  } else {
    (0, 120)
  }

  Vec { x: F64(max(width - beside, 200)), y: F64(max(height - around, 200)) }
}

live space = space_in(@window_size)
live layout = Shelves(workshop.batch.dolls.value, @space.x / @space.y)
live label_size = min(@layout.size.x / @space.x * 16.0, 290.0)

pub view Stage() {
  <svg
    id="shelves"
    viewBox="0 0 {@layout.size.x} {@layout.size.y}"
    role="group"
    aria-label="The shelves"
    font-size={@label_size}
  >
    for i, top in @layout.boards key i { <Board top={top}/> }
    for nest in workshop.packing.nests() key nest[0] { <StandingNest nest={nest}/> }
  </svg>
}

// It runs on past both sides of the frame, in case the window is wider.
view Board(top: F64) {
  (left, width) = (-@layout.size.x, @layout.size.x * 3.0)

  <rect class="shade" x={left} y={top} width={width} height={board_thickness + 110.0}/>
  <rect class="board" x={left} y={top} width={width} height={board_thickness}/>
  <rect class="board-top" x={left} y={top - 70.0} width={width} height="110"/>
}

view StandingNest(nest: [Int]) {
  live shell = nest[0]
  live bounds = workshop.batch.doll(@shell).bounds()
  live mood: Mood = if workshop.is_at_target {
    :happy
  } else if hand.chosen == @shell {
    :curious
  } else {
    :calm
  }

  live foot = Vec { x: @bounds.center().x, y: @bounds.high.y }

  <g transform="translate({@layout.spots[@shell].x} {@layout.spots[@shell].y})">
    <ellipse class="shade" cx={@foot.x} cy={@foot.y - 10.0} rx={@bounds.size().x * 0.38} ry="42"/>
    <text class="label" x={@foot.x} y={@foot.y + 220.0} aria-hidden="true">
      {workshop.batch.name(@shell)}
      if nest.size > 1 { " +{nest.size - 1}" }
    </text>
    <g
      id="nest-{@shell}"
      class="nest"
      role="button"
      tabindex="0"
      aria-label={nest.map(doll => workshop.batch.name(doll)).join(" holding ")}
      aria-pressed={hand.chosen == @shell}
      on.click={hand.choose(@shell)}
      on.keydown.enter.prevent={hand.choose(@shell)}
      on.keydown.space.prevent={hand.choose(@shell)}
    >
      <Nest batch={workshop.batch} packing={workshop.packing} doll={@shell} mood={@mood}/>
    </g>
  </g>
}
