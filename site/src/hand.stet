// What the player is in the middle of. None of it changes the nests until a doll is closed.
import ./carry { Carry }
import ./doll { Pose }
import ./fitting { Fitting }
import ./packing { Fit }
import ./sound
import ./vector { Vec }
import ./workshop

type Hand = empty | chosen(doll: Int) | carrying(Carry) | fitting(Fitting)

var hand = Hand.empty

// What the page has to say about the last thing that was done.
pub var remark: Text? = none

// That a find has lowered the target. It outlasts the rest of a drag, a scroll or a held key, which
// would wipe out a remark before anyone could read it.
pub var news: Text? = none

// The dolls that the remark points out.
pub var hinted: List<Int> = []

pub live is_empty = @hand is :empty
pub live chosen: Int? = if @hand is :chosen(doll) { doll } else { none }
pub live carried: Carry? = if @hand is :carrying(it) { it } else { none }
pub live on_bench: Fitting? = if @hand is :fitting(it) { it } else { none }

pub fn let_go() {
  @hand = :empty
  @remark = none
  @news = none
  @hinted = []
}

// A fresh press or drag ends the news.
pub fn begin_gesture() { @news = none }

// The first nest that's chosen is picked up, and is tried in the second.
pub fn choose(shell: Int) {
  earlier = @chosen
  let_go()
  match earlier {
    none => @hand = :chosen(shell)
    some(inner) if inner == shell => {}
    some(inner) => try_out(Fit { inner, outer: workshop.packing.innermost(shell), pose: Pose {} })
  }
}

pub fn carry_to(doll: Int, position: Vec, pointer: Vec) {
  angle = @carried?.pose.angle else 0
  let_go()
  @hand = :carrying(Carry { doll, pose: Pose(position, angle), pointer })
}

// A doll who fits just as she's dropped goes straight in.
pub fn drop(landing: Fit?) {
  let_go()
  if landing is some(fit) {
    try_out(fit)

    // Closing her up would clear news that has never been shown.
    unread = copy @news
    close_up()
    @news = unread
  }
}

fn try_out(fit: Fit) {
  if fit.outer < fit.inner {
    var fitting = Fitting(workshop.batch.dolls, fit, known_pose(fit))
    if workshop.mark(fit.pair()) == :fits { fitting.drop_in() }
    @hand = :fitting(fitting)
    count_if_clear()
  } else {
    @remark = refusal(fit)
  }
}

// A fit is found as soon as the bench shows it.
fn count_if_clear() {
  fitting = @on_bench else return
  if not fitting.is_clear() { return }
  if workshop.count_fit(fitting.fit) {
    (inner, outer) = names(fitting.fit)
    @news = "Nobody knew that {inner} fits in {outer}! You've lowered the fewest found."
  }

  // Catching up with another tab may have cleared the bench. She stays, unless her place is taken.
  if not workshop.packing.fits.any(made => made.rivals(fitting.fit)) { @hand = :fitting(fitting) }
}

fn known_pose(fit: Fit) -> Pose? { workshop.target.pose_for(fit.inner, fit.outer) }

fn refusal(fit: Fit) -> Text {
  (inner, outer) = names(fit)
  if workshop.packing.fits.any(made => made.inner == fit.outer) {
    "The only free hollow there is {outer}'s, and {inner} is larger than she is."
  } else {
    "{inner} is larger than {outer}, so she can't go inside."
  }
}

fn adjust(change: fn(edit Fitting)) {
  @remark = none
  var fitting = @on_bench else return
  was_clear = fitting.is_clear()

  // The pair may have been found since she came to the bench.
  fitting.known = known_pose(fitting.fit)
  change(edit fitting)
  @hand = :fitting(fitting)
  if fitting.is_clear() and not was_clear {
    sound.play(:clear)
    count_if_clear()
  }
}

pub fn turn_by(degrees: Int) {
  if edit @hand is :carrying(it) { it.pose = it.pose.turned(degrees) }
  adjust(it => it.turn_by(degrees))
}

pub fn turn_to(degrees: Int) { adjust(it => it.turn_to(degrees)) }
pub fn move_by(offset: Vec) { adjust(it => it.move_to(it.fit.pose.position() + offset)) }
pub fn move_to(position: Vec) { adjust(it => it.move_to(position)) }
pub fn settle() { adjust(it => it.settle()) }

pub fn close_up() {
  fit = @on_bench?.fit else return
  if not workshop.put(fit) { return }
  sound.play(if workshop.is_at_target { :best } else { :closed })
  (inner, outer) = names(fit)
  if not workshop.is_at_target { @remark = "{inner} is snug inside {outer}. Who's next?" }
}

pub fn ask_for_hint() {
  if @on_bench?.fit is some(fit) { show_the_way(fit) } else { suggest_a_move() }
}

fn show_the_way(tried: Fit) {
  let_go()
  try_out(Fit { ..tried, pose: known_pose(tried) else tried.pose })

  // The wall may have slid her into a fit that the search missed.
  if @on_bench is some(fitting) and not fitting.is_clear() {
    (inner, outer) = names(tried)
    @remark = "Nobody has found a way to fit {inner} in {outer}."
  }
}

fn suggest_a_move() {
  let_go()
  move = workshop.next_hint() else return
  match move {
    :put(fit) => {
      (inner, outer) = names(fit)
      @remark = "Try {inner} in {outer}."
      @hinted = [fit.inner, fit.outer]
    }
    :take_out(fit) => {
      (inner, outer) = names(fit)
      @remark = "Somebody is stranded. Take {inner} out of {outer}."
      @hinted = [fit.inner]
    }
  }
}

fn names(fit: Fit) -> (Text, Text) {
  (workshop.batch.name(fit.inner), workshop.batch.name(fit.outer))
}
