// Shows the placements that the target's number comes from.
import ./crate { Crate }
import ./doll { Angle }
import ./paper { Paper }
import ./workshop

fn describe(angle: Angle) -> Text {
  match angle {
    0 => "upright"
    1..=180 => "turned {angle}° right"
    else => "turned {360 - angle}° left"
  }
}

expect describe(0) == "upright"
expect describe(35) == "turned 35° right" and describe(270) == "turned 90° left"

pub view Solution(on.close) {
  live best = workshop.target.packing

  // Two tabs may each have found a pair, in different poses.
  live pair_count = Set.of(workshop.target.known.map(fit => fit.pair())).size

  <Paper aria-labelledby="solution-title" on.close={on.close()}>
    <h2 id="solution-title">"The fewest found: {@best.nest_count().with_noun("nest", "nests")}"</h2>
    <p>
      "No choice among the {@pair_count} pairs that are known to fit does better. "
      "If you find another pair, it will count too."
    </p>
    <Crate batch={workshop.batch} packing={@best} mood={:calm}/>
    <ul class="placements" aria-label="Placements">
      for fit in @best.fits key fit.inner {
        <li>
          <b>"{workshop.batch.name(fit.inner)} in {workshop.batch.name(fit.outer)}"</b>
          ", {describe(fit.pose.angle)}"
        </li>
      }
    </ul>
    <footer>
      <button
        on.click={
          workshop.make(:repack(@best.fits))
          on.close()
        }
      >
        "Pack them this way"
      </button>
      <button class="primary" autofocus on.click={on.close()}>"Back to the shelves"</button>
    </footer>
  </Paper>
}
