// What the player is in the middle of. None of it changes the nests until a doll is closed.
import ./carry { Carry }
import ./doll { Pose }
import ./fitting { Fitting }
import ./packing { Fit, Pair }
import ./sound
import ./vector { Vec }
import ./visit { Visit }
import ./workshop

type Hand = empty | chosen(doll: Int) | carrying(Carry) | fitting(Visit)

var hand = Hand.empty

// What the page has to say about the last thing that was done.
pub var remark: Text? = none

// That a find has lowered the target. It outlasts the rest of a drag, a scroll or a held key, which
// would wipe out a remark before anyone could read it.
pub var news: Text? = none

// The dolls that the remark points out.
pub var hinted: List<Int> = []

pub live is_empty = @hand is :empty
pub live chosen: Int? = if @hand is :chosen(doll) { doll } else { none }
pub live carried: Carry? = if @hand is :carrying(it) { it } else { none }
live on_visit: Visit? = if @hand is :fitting(it) { it } else { none }
pub live on_bench: Fitting? = @on_visit?.fitting
pub live is_from_notebook = @on_visit?.is_from_notebook == true

pub fn let_go() {
  @hand = :empty
  @remark = none
  @news = none
  @hinted = []
}

pub fn announce_fresh_start() {
  @remark = "Batch {workshop.batch.number} has been started afresh."
}

// A fresh press or drag ends the news.
pub fn begin_gesture() { @news = none }

// The first nest that's chosen is picked up, and is tried in the second.
pub fn choose(shell: Int) {
  earlier = @chosen
  let_go()
  match earlier {
    none => @hand = :chosen(shell)
    some(inner) if inner == shell => {}
    some(inner) => try_out(Fit { inner, outer: workshop.packing.innermost(shell), pose: Pose {} })
  }
}

pub fn carry_to(doll: Int, position: Vec, pointer: Vec) {
  angle = @carried?.pose.angle else 0
  let_go()
  @hand = :carrying(Carry { doll, pose: Pose(position, angle), pointer })
}

// A doll who fits just as she's dropped goes straight in.
pub fn drop(landing: Fit?) {
  let_go()
  if landing is some(fit) {
    try_out(fit)

    // Closing her up would clear news that has never been shown.
    unread = copy @news
    close_up()
    @news = unread
  }
}

// Either doll may be in a nest, and stays there until this one is closed up.
pub fn try_entry(pair: Pair) {
  let_go()
  try_out(Fit { inner: pair.inner, outer: pair.outer, pose: Pose {} }, from_notebook: true)
}

fn try_out(fit: Fit, from_notebook: Bool = false) {
  if fit.outer < fit.inner {
    var fitting = Fitting(workshop.batch.dolls, fit, known_pose(fit))
    if workshop.mark(fit.pair()) == :fits { fitting.drop_in() }
    @hand = :fitting(Visit(fitting, from_notebook))
    count_if_clear()
  } else {
    @remark = refusal(fit)
  }
}

// Saving catches up with other tabs, which may clear the bench. She stays, unless her place is
// taken or the batch has been started afresh.
fn keeping_the_bench(save: fn(Fit)) {
  visit = @on_visit else return
  fit = visit.fitting.fit
  shown = workshop.packing.in_the_way(fit)
  if workshop.missed_fresh_start() { return }
  save(fit)
  if workshop.packing.in_the_way(fit) == shown { @hand = :fitting(visit) }
}

// A fit is found as soon as the bench shows it.
fn count_if_clear() {
  if @on_bench?.is_clear() != true { return }
  keeping_the_bench(fit => {
    if workshop.count_fit(fit) {
      (inner, outer) = names(fit)
      @news = "Nobody knew that {inner} fits in {outer}! You've lowered the fewest found."
    }
  })
}

fn rule_out_if_stuck() {
  fitting = @on_bench else return
  if fitting.is_clear() or fitting.known is not none { return }
  keeping_the_bench(fit => workshop.rule_out(fit.pair()))
}

fn known_pose(fit: Fit) -> Pose? { workshop.target.pose_for(fit.inner, fit.outer) }

fn refusal(fit: Fit) -> Text {
  (inner, outer) = names(fit)
  if workshop.packing.fits.any(made => made.inner == fit.outer) {
    "The only free hollow there is {outer}'s, and {inner} is larger than she is."
  } else {
    "{inner} is larger than {outer}, so she can't go inside."
  }
}

fn change_visit(change: fn(edit Visit)) {
  var visit = @on_visit else return

  // The pair may have been found since she came to the bench.
  visit.fitting.known = known_pose(visit.fitting.fit)
  change(edit visit)
  @hand = :fitting(visit)
}

// She `is_held` in the middle of a drag.
fn adjust(change: fn(edit Fitting), is_held: Bool = false) {
  @remark = none
  was_clear = @on_bench?.is_clear() else return
  change_visit(visit => {
    change(edit visit.fitting)
    visit.sweep.go_to(visit.fitting.fit.pose.angle)
  })

  if @on_visit?.sweep.is_whole() == true { rule_out_if_stuck() }
  if not is_held { change_visit(it => it.come_to_rest()) }
  if not was_clear and @on_bench?.is_clear() == true {
    sound.play(:clear)
    count_if_clear()
  }
}

pub fn turn_by(degrees: Int) {
  if edit @hand is :carrying(it) { it.pose = it.pose.turned(degrees) }
  adjust(it => it.turn_by(degrees))
}

pub fn turn_to(degrees: Int) { adjust(it => it.turn_to(degrees), is_held: true) }
pub fn move_by(offset: Vec) { adjust(it => it.move_to(it.fit.pose.position() + offset)) }
pub fn move_to(position: Vec) { adjust(it => it.move_to(position), is_held: true) }
pub fn settle() { adjust(it => it.settle()) }

pub fn close_up() {
  fit = @on_bench?.fit else return
  if not workshop.put(fit) { return }
  sound.play(if workshop.is_at_target { :best } else { :closed })
  (inner, outer) = names(fit)
  if not workshop.is_at_target { @remark = "{inner} is snug inside {outer}. Who's next?" }
}

pub fn ask_for_hint() {
  if @on_bench?.fit is some(fit) { show_the_way(fit) } else { suggest_a_move() }
}

fn show_the_way(tried: Fit) {
  from_notebook = @is_from_notebook
  let_go()
  try_out(Fit { ..tried, pose: known_pose(tried) else tried.pose }, from_notebook: from_notebook)

  // The wall may have slid her into a fit that the search missed.
  rule_out_if_stuck()
  if @on_bench is none or @on_bench?.is_clear() == true { return }
  if known_pose(tried) is not none {
    // Another tab had found one.
    show_the_way(tried)
  } else {
    (inner, outer) = names(tried)
    @remark = "Nobody has found a way to fit {inner} in {outer}."
  }
}

fn suggest_a_move() {
  let_go()
  move = workshop.next_hint() else return
  match move {
    :put(fit) => {
      (inner, outer) = names(fit)
      @remark = "Try {inner} in {outer}."
      @hinted = [fit.inner, fit.outer]
    }
    :take_out(fit) => {
      (inner, outer) = names(fit)
      @remark = "Somebody is stranded. Take {inner} out of {outer}."
      @hinted = [fit.inner]
    }
  }
}

fn names(fit: Fit) -> (Text, Text) {
  (workshop.batch.name(fit.inner), workshop.batch.name(fit.outer))
}
