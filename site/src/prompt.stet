// The line under the shelves, which says what to do next, and the bench's buttons.
import icons { Icon }
import ./hand
import ./handling
import ./sheets
import ./workshop

fn name(doll: Int) -> Text { workshop.batch.name(doll) }

fn advice() -> Text {
  if hand.news is some(news) { return news }
  if hand.remark is some(remark) { return remark }
  if hand.on_bench is some(fitting) {
    (inner, outer) = (name(fitting.fit.inner), name(fitting.fit.outer))
    if fitting.is_clear() { return "{inner} clears {outer}'s wall all the way round!" }
    if workshop.mark(fitting.fit.pair()) == :no_way {
      return "{inner} is stuck. No way was found to fit her in {outer}."
    }

    return "{inner} is stuck where she's edged in red. Turn the ring."
  }

  if hand.carried is some(carry) { return "Drop {name(carry.doll)} on a larger doll." }
  if hand.chosen is some(doll) { return "Now choose a larger doll for {name(doll)} to go in." }
  if workshop.is_at_target { return "That matches the fewest nests found!" }
  "Drag a doll onto a larger one, or tap one and then the other."
}

fn turn(degrees: Int) {
  hand.begin_gesture()
  handling.turn_by(degrees)
}

pub view Prompt() {
  <footer class.at-bench={hand.on_bench is not none}>
    <p id="advice" role="status">
      {advice()}
      if hand.on_bench is some(fitting)
          and workshop.packing.fit_inside(fitting.fit.outer) is some(tenant) {
        <small>
          " {name(tenant.inner)} will come out if you close {name(fitting.fit.inner)} up."
        </small>
      }
    </p>
    if hand.on_bench is some(fitting) {
      <div>
        <button on.click={sheets.put_back()}>"Put back"</button>
        <button class="icon" aria-label="Turn left" on.click={turn(-15)}>
          <Icon name={icons.rotate_ccw}/>
        </button>
        <button class="icon" aria-label="Turn right" on.click={turn(15)}>
          <Icon name={icons.rotate_cw}/>
        </button>
        <button class="go" disabled={not fitting.is_clear()} on.click={handling.close_up()}>
          "Close her up"
        </button>
      </div>
    }
    if hand.chosen is some(shell) and workshop.packing.fit_inside(shell) is some(fit) {
      <button on.click={workshop.make(:take_out(fit.inner))}>
        "Or take {name(fit.inner)} out of her"
      </button>
    }
    if hand.is_empty and workshop.is_at_target {
      <button class="go" on.click={sheets.send_off()}>
        <Icon name={icons.truck}/>"Send them off"
      </button>
    }
  </footer>
}
