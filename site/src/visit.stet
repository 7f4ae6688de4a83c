// One visit to the bench, which keeps track of how much of the circle she has been turned through.
import ./doll { Angle }
import ./fitting { Fitting }

// She has passed every angle from `low` to `high`, and is now `at` one of them. They go on past 360
// and below 0, so that going back over the same angles adds nothing.
pub type Sweep { low: Int, high: Int, at: Int }
  claim @low <= @at <= @high

pub fn Sweep.new(angle: Angle) -> Sweep { Sweep { low: angle, high: angle, at: angle } }

// She got there the short way. If both ways are as short, it's the one that adds the least.
pub fn Sweep.go_to(edit self, angle: Angle) {
  claim @at.floor_mod(360) == angle and (@at - old @at).abs() <= 180
  claim @low == min(old @low, @at) and @high == max(old @high, @at)

  rightward = (angle - @at).floor_mod(360)
  is_leftward = rightward > 180 or (rightward == 180 and @at - @low > @high - @at)
  @at += if is_leftward { rightward - 360 } else { rightward }
  @low = min(@low, @at)
  @high = max(@high, @at)
}

pub fn Sweep.is_whole(self) -> Bool {
  // Each of the circle's angles comes before she'd have to go further than she has.
  claim result == every angle in 0..360 { @low + (angle - @low).floor_mod(360) <= @high }

  // The angle that's just short of `low` is the last to be reached.
  spec last = (@low - 1).floor_mod(360)
  prove (last - @low).floor_mod(360) == 359
  @high - @low >= 359
}

pub data Visit { fitting: Fitting, sweep: Sweep, is_from_notebook: Bool }

pub fn Visit.new(take fitting: Fitting, is_from_notebook: Bool) -> Visit {
  Visit { sweep: Sweep(fitting.fit.pose.angle), fitting, is_from_notebook }
}

// She has been let go. A fast drag of the ring can jump over her fit, so after a whole turn she
// drops into it. The count then starts again, which leaves her free to be turned away.
pub fn Visit.come_to_rest(edit self) {
  claim if (old @sweep).is_whole() and (old @fitting).is_known() { @fitting.is_clear() }

  // A fit isn't given away for less than a whole turn, and none of a turn is lost while she's
  // stuck.
  claim if not (old @sweep).is_whole() { identical(@fitting, old @fitting) }
  claim @fitting.is_clear() or @sweep == old @sweep

  if @sweep.is_whole() { @fitting.drop_in() }
  if @fitting.is_clear() { @sweep = Sweep(@fitting.fit.pose.angle) }
}
