// What the player is in the middle of. None of it changes the nests until a doll is closed.
import ./carry { Carry }
import ./doll { Pose }
import ./fitting { Fitting }
import ./packing { Fit }
import ./vector { Vec }
import ./workshop

type Hand = empty | chosen(doll: Int) | carrying(Carry) | fitting(Fitting)

var hand = Hand.empty

// What the page has to say about the last thing that was done.
pub var remark: Text? = none

pub live is_empty = @hand is :empty
pub live chosen: Int? = if @hand is :chosen(doll) { doll } else { none }
pub live carried: Carry? = if @hand is :carrying(it) { it } else { none }
pub live on_bench: Fitting? = if @hand is :fitting(it) { it } else { none }

pub fn let_go() {
  @hand = :empty
  @remark = none
}

// The first nest that's chosen is picked up, and is tried in the second.
pub fn choose(shell: Int) {
  earlier = @chosen
  let_go()
  match earlier {
    none => @hand = :chosen(shell)
    some(inner) if inner == shell => {}
    some(inner) => try_out(Fit { inner, outer: workshop.packing.innermost(shell), pose: Pose {} })
  }
}

pub fn carry_to(doll: Int, position: Vec, pointer: Vec) {
  angle = @carried?.pose.angle else 0
  @remark = none
  @hand = :carrying(Carry { doll, pose: Pose(position, angle), pointer })
}

// A doll who fits just as she's dropped goes straight in.
pub fn drop(landing: Fit?) {
  let_go()
  if landing is some(fit) {
    try_out(fit)
    close_up()
  }
}

fn try_out(fit: Fit) {
  if fit.outer < fit.inner {
    @hand = :fitting(Fitting(workshop.batch.dolls, fit))
  } else {
    @remark = refusal(fit)
  }
}

fn refusal(fit: Fit) -> Text {
  (inner, outer) = (workshop.batch.name(fit.inner), workshop.batch.name(fit.outer))
  if workshop.packing.fits.any(made => made.inner == fit.outer) {
    "The only free hollow there is {outer}'s, and {inner} is larger than she is."
  } else {
    "{inner} is larger than {outer}, so she can't go inside."
  }
}

pub fn turn_by(degrees: Int) {
  if edit @hand is :fitting(it) { it.turn_by(degrees) }
  if edit @hand is :carrying(it) { it.pose = it.pose.turned(degrees) }
}

pub fn move_by(offset: Vec) {
  if edit @hand is :fitting(it) { it.move_to(it.fit.pose.position() + offset) }
}

pub fn turn_to(degrees: Int) {
  if edit @hand is :fitting(it) { it.turn_to(degrees) }
}

pub fn move_to(position: Vec) {
  if edit @hand is :fitting(it) { it.move_to(position) }
}

pub fn settle() {
  if edit @hand is :fitting(it) { it.settle() }
}

pub fn close_up() {
  fit = @on_bench?.fit else return
  if not workshop.put(fit) or workshop.is_at_target { return }
  @remark =
    "{workshop.batch.name(fit.inner)} is snug inside {workshop.batch.name(fit.outer)}. Who's next?"
}
