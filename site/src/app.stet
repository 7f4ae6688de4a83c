import ./batch { Batch }
import ./figures { Nest }
import ./packing { Packing }
import ./shelves { Shelves, board_thickness }

var current = Batch(1)
live layout = Shelves(@current.dolls.value, 1.6)

view Page() {
  <svg viewBox="0 0 {@layout.size.x} {@layout.size.y}" role="img" aria-label="Shelves of dolls">
    for i, board in @layout.boards key i {
      <rect y={board} width={@layout.size.x} height={board_thickness} fill="tan"/>
    }
    for doll, spot in @layout.spots key doll {
      <g transform="translate({spot.x} {spot.y})">
        <Nest batch={@current} packing={Packing(@current.dolls)} doll={doll}/>
      </g>
    }
  </svg>
}
