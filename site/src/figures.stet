// Draws dolls, whole or cut open.
import ./artwork { Artwork }
import ./batch { Batch }
import ./doll { Pose }
import ./packing { Packing }
import ./vector { Vec }

pub table Mood | mouth: Str                                     | brows: Str {
  calm         | "M-17 52Q0 60 17 52Q0 76 -17 52Z"              | "M-56 -19Q-38 -31 -20 -21M20 -21Q38 -31 56 -19"
  curious      | "M-9 60a9 11 0 1 0 18 0a9 11 0 1 0 -18 0Z"     | "M-56 -24Q-38 -38 -20 -28M20 -28Q38 -38 56 -24"
  pinched      | "M-20 66Q0 44 20 66Q0 59 -20 66Z"              | "M-56 -15Q-36 -18 -20 -32M20 -32Q36 -18 56 -15"
  happy        | "M-26 47Q0 54 26 47Q22 78 0 78Q-22 78 -26 47Z" | "M-56 -22Q-38 -34 -20 -24M20 -24Q38 -34 56 -22"
}

pub fn transform_of(pose: Pose) -> Text { "translate({pose.x} {pose.y}) rotate({pose.angle})" }

// A doll and all that's inside her. Only the innermost is whole, since only she has room.
// If she's the one who's `opened`, she's cut open too.
pub view Nest(
  batch: Batch,
  packing: Packing,
  doll: Int,
  mood: Mood = :calm,
  gaze: Vec = Vec {},
  opened: Int? = none,
) {
  if packing.fit_inside(doll) is some(fit) {
    <OpenDoll batch={batch} doll={doll}/>
    <g class="held" transform={transform_of(fit.pose)}>
      <Nest
        batch={batch}
        packing={packing}
        doll={fit.inner}
        mood={mood}
        gaze={gaze.turned(-F64(fit.pose.angle))}
        opened={opened}
      />
    </g>
  } else if opened == doll {
    <OpenDoll batch={batch} doll={doll}/>
  } else {
    <PaintedDoll batch={batch} doll={doll} mood={mood} gaze={gaze}/>
  }
}

// Her hollow is one plain shade of her wall, so that whoever is in it stands out.
pub view OpenDoll(batch: Batch, doll: Int) {
  live art = Artwork(batch.doll(doll))

  <g class="doll open paint-{batch.paint(doll)}" data-name={batch.name(doll)}>
    <path class="hollow" d={@art.outline}/>
    <path class="wall" d={@art.outline + @art.hollow}/>
    <path class="beads" d={@art.rim}/>
  </g>
}

// `gaze` is the direction that she looks in, with a length of up to 1.
pub view PaintedDoll(batch: Batch, doll: Int, mood: Mood = :calm, gaze: Vec = Vec {}) {
  live art = Artwork(batch.doll(doll))

  <g class="doll paint-{batch.paint(doll)}" data-name={batch.name(doll)}>
    <path class="dress" d={@art.outline}/>
    <path class="lace" d={@art.apron} pathLength="26"/>
    <g transform={@art.flower}><Flower petals={5 + batch.paint(doll) % 3}/></g>
    <path class="scarf" d={@art.hem}/>
    <path class="scarf" d={@art.scarf}/>
    <path class="braid" d={@art.hemline}/>
    <path class="braid" d={@art.collar}/>
    <path class="shine" d={@art.shine}/>
    <g class="knot" transform={@art.knot}>
      <path d="M0 0Q-34 -16 -58 24Q-20 36 0 0Q20 36 58 24Q34 -16 0 0Z"/>
      <circle r="12"/>
    </g>
    <g transform={@art.face}><Face mood={mood} gaze={gaze}/></g>
    <path class="contour" d={@art.outline}/>
  </g>
}

// A small picture of a doll on her own, which is `--portrait` wide and high.
pub view Portrait(batch: Batch, doll: Int, blinks: Bool = false) {
  live bounds = batch.doll(doll).bounds()

  <svg
    class="portrait"
    class.still={not blinks}
    viewBox="{@bounds.low.x} {@bounds.low.y} {@bounds.size().x} {@bounds.size().y}"
    aria-hidden="true"
  >
    <PaintedDoll batch={batch} doll={doll}/>
  </svg>
}

view Flower(petals: Int) {
  <path class="leaf" d="M0 30Q-50 10 -88 48Q-40 84 0 30Q40 84 88 48Q50 10 0 30Z"/>
  for petal in 0..petals {
    <ellipse
      class="petal"
      cy="-46"
      rx={115 / petals}
      ry="32"
      transform="rotate({petal * 360 / petals} 0 -8)"
    />
  }
  <circle class="pollen" cy="-8" r="17"/>
}

view Face(mood: Mood, gaze: Vec) {
  <circle class="halo" r="106" pathLength="22"/>
  <circle class="skin" r="100"/>
  <path
    class="hair"
    d="M-100 0A100 100 0 0 1 100 0Q80 -46 34 -50Q10 -54 0 -72Q-10 -54 -34 -50Q-80 -46 -100 0Z"
  />
  <path class="pen" d={mood.brows}/>
  <path class="lips" d={mood.mouth}/>
  for side in [-1, 1] {
    <circle class="cheek" cx={side * 58} cy="46" r="18"/>
    // The eyes don't quite match, as if they were painted by hand.
    <g transform="translate({side * 37} 10) scale({1.0 + F64(side) * 0.07})">
      if mood == :happy {
        <path class="pen" d="M-19 5Q0 -20 19 5"/>
      } else {
        <g class="eye">
          <ellipse class="white" rx="21" ry="20"/>
          <g transform="translate({(gaze.x * 8.0).to_fixed(1)} {(gaze.y * 7.0).to_fixed(1)})">
            <circle class="pupil" r="12.5"/>
            <circle class="glint" cx="-4" cy="-5" r="4"/>
          </g>
        </g>
      }
    </g>
  }
}
