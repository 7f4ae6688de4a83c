// What a tap, a drag or a key does to the doll in hand. No nest changes until she's closed up.
import ./carry { Carry }
import ./doll { Pose }
import ./fitting { Fitting }
import ./hand
import ./packing { Fit, Pair }
import ./sound
import ./vector { Vec }
import ./visit { Visit }
import ./workshop

// The first nest that's chosen is picked up, and is tried in the second.
pub fn choose(shell: Int) {
  earlier = hand.chosen
  hand.let_go()
  match earlier {
    none => hand.hold(:chosen(shell))
    some(inner) if inner == shell => {}
    some(inner) => try_out(Fit { inner, outer: workshop.packing.innermost(shell), pose: Pose {} })
  }
}

pub fn carry_to(doll: Int, position: Vec, pointer: Vec) {
  angle = hand.carried?.pose.angle else 0
  hand.let_go()
  hand.hold(:carrying(Carry { doll, pose: Pose(position, angle), pointer }))
}

// A doll who fits just as she's dropped goes straight in.
pub fn drop(landing: Fit?) {
  hand.let_go()
  if landing is some(fit) {
    try_out(fit)

    // Closing her up would clear news that has never been shown.
    unread = copy hand.news
    close_up()
    hand.announce(unread)
  }
}

// Either doll may be in a nest, and stays there until this one is closed up.
pub fn try_entry(pair: Pair) {
  hand.let_go()
  try_out(Fit { inner: pair.inner, outer: pair.outer, pose: Pose {} }, from_notebook: true)
}

fn try_out(fit: Fit, from_notebook: Bool = false) {
  if fit.outer < fit.inner {
    var fitting = Fitting(workshop.batch.dolls, fit, known_pose(fit))
    if workshop.mark(fit.pair()) == :fits { fitting.drop_in() }
    hand.hold(:fitting(Visit(fitting, from_notebook)))
    count_if_clear()
  } else {
    hand.say(refusal(fit))
  }
}

// A fit is found as soon as the bench shows it.
fn count_if_clear() {
  fitting = hand.on_bench else return
  if not fitting.is_clear() { return }
  fit = fitting.fit
  if workshop.make(:mark_fit(fit)) == :lowered_target {
    (inner, outer) = names(fit)
    hand.announce("Nobody knew that {inner} fits in {outer}! You've lowered the fewest found.")
  }
}

fn rule_out_if_stuck() {
  fitting = hand.on_bench else return
  if fitting.is_clear() or fitting.known is not none { return }
  workshop.make(:mark_dead_end(fitting.fit))
}

fn known_pose(fit: Fit) -> Pose? { workshop.target.pose_for(fit.inner, fit.outer) }

fn refusal(fit: Fit) -> Text {
  (inner, outer) = names(fit)
  if workshop.packing.fits.any(made => made.inner == fit.outer) {
    "The only free hollow there is {outer}'s, and {inner} is larger than she is."
  } else {
    "{inner} is larger than {outer}, so she can't go inside."
  }
}

fn change_visit(change: fn(edit Visit)) {
  var visit = hand.on_visit else return

  // The pair may have been found since she came to the bench.
  visit.fitting.known = known_pose(visit.fitting.fit)
  change(edit visit)
  hand.hold(:fitting(visit))
}

// She `is_held` in the middle of a drag.
fn adjust(change: fn(edit Fitting), is_held: Bool = false) {
  hand.say(none)
  was_clear = hand.on_bench?.is_clear() else return
  change_visit(visit => {
    change(edit visit.fitting)
    visit.sweep.go_to(visit.fitting.fit.pose.angle)
  })

  if hand.on_visit?.sweep.is_whole() == true { rule_out_if_stuck() }
  if not is_held { change_visit(it => it.come_to_rest()) }
  if not was_clear and hand.on_bench?.is_clear() == true {
    sound.play(:clear)
    count_if_clear()
  }
}

pub fn turn_by(degrees: Int) {
  if hand.carried is some(carry) {
    hand.hold(:carrying(Carry { ..carry, pose: carry.pose.turned(degrees) }))
  }

  adjust(it => it.turn_by(degrees))
}

pub fn turn_to(degrees: Int) { adjust(it => it.turn_to(degrees), is_held: true) }
pub fn move_by(offset: Vec) { adjust(it => it.move_to(it.fit.pose.position() + offset)) }
pub fn move_to(position: Vec) { adjust(it => it.move_to(position), is_held: true) }
pub fn settle() { adjust(it => it.settle()) }

pub fn close_up() {
  fit = hand.on_bench?.fit else return
  if workshop.make(:put(fit)) != :repacked { return }
  sound.play(if workshop.is_at_target { :best } else { :closed })
  (inner, outer) = names(fit)
  if not workshop.is_at_target { hand.say("{inner} is snug inside {outer}. Who's next?") }
}

pub fn ask_for_hint() {
  if hand.on_bench?.fit is some(fit) { show_the_way(fit) } else { suggest_a_move() }
}

fn show_the_way(tried: Fit) {
  from_notebook = hand.is_from_notebook
  hand.let_go()
  try_out(Fit { ..tried, pose: known_pose(tried) else tried.pose }, from_notebook: from_notebook)

  // The wall may have slid her into a fit that the search missed.
  rule_out_if_stuck()
  if hand.on_bench is none or hand.on_bench?.is_clear() == true { return }
  if known_pose(tried) is not none {
    // Another tab had found one.
    show_the_way(tried)
  } else {
    (inner, outer) = names(tried)
    hand.say("Nobody has found a way to fit {inner} in {outer}.")
  }
}

fn suggest_a_move() {
  hand.let_go()
  move = workshop.next_hint() else return
  match move {
    :put(fit) => {
      (inner, outer) = names(fit)
      hand.say("Try {inner} in {outer}.", pointing_out: [fit.inner, fit.outer])
    }
    :take_out(fit) => {
      (inner, outer) = names(fit)
      hand.say("Somebody is stranded. Take {inner} out of {outer}.", pointing_out: [fit.inner])
    }
  }
}

fn names(fit: Fit) -> (Text, Text) {
  (workshop.batch.name(fit.inner), workshop.batch.name(fit.outer))
}
