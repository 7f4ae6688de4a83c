// Feels for ways into a hollow. This only proposes poses, and Doll.fits_in decides. It can miss a
// fit, which is why the target is the fewest nests under the fits that have been found.
// The foundry sizes its dolls with way_in, so a change to that gives other batches.
import ./depth_map { DepthMap }
import ./doll { Doll, Pose }
import ./packing { Fit }
import ./vector { Vec }

// The wall starts to push on an outline from this far away.
const cushion = 30.0

// How hard the wall presses on a doll. The deepest corners count for far the most. It stops
// counting once it's over `limit`, since most poses are only tried to see if they beat another.
fn squeeze(doll: Doll, room: DepthMap, pose: Pose, limit: F64 = F64.infinity()) -> F64 {
  (sine, cosine) = (F64(pose.angle).to_radians().sin(), F64(pose.angle).to_radians().cos())
  center = pose.position()
  var total = 0.0
  for corner in 0..doll.outline.size by 2 {
    (x, y) = (F64(doll.outline[corner].x), F64(doll.outline[corner].y))
    depth = room.at(center.x + x * cosine - y * sine, center.y + x * sine + y * cosine)
    press = max(cushion - depth, 0.0)
    total += press * press * press * press
    if total > limit { break }
  }

  total
}

// Takes ever smaller steps that ease the squeeze, until none does.
fn wriggle(doll: Doll, room: DepthMap, start: Pose, may_turn: Bool) -> Pose {
  var pose = start, least = squeeze(doll, room, start), step = 128
  while step >= 2 and least > 0.0 {
    before = least
    for next in neighbors(pose, step, may_turn) {
      pressure = squeeze(doll, room, next, limit: least)
      if pressure < least {
        pose = next
        least = pressure
      }
    }

    if least == before { step /= 2 }
  }

  pose
}

fn neighbors(pose: Pose, step: Int, may_turn: Bool) -> List<Pose> {
  slides: List<Pose> = [
    pose.moved(step, 0),
    pose.moved(-step, 0),
    pose.moved(0, step),
    pose.moved(0, -step),
  ]
  turn = step.ceil_div(16)
  if may_turn { slides + [pose.turned(turn), pose.turned(-turn)] } else { slides }
}

// Where the wall pushes a doll who's held at one angle.
pub fn slide(doll: Doll, room: DepthMap, pose: Pose) -> Pose {
  claim result.angle == pose.angle

  wriggle(doll, room, pose, false)
}

// `room` is the outer doll's. Upright poses are tried first, since they look best.
pub fn way_in(inner: Doll, outer: Doll, room: DepthMap) -> Pose? {
  claim if result is some(pose) { inner.fits_in(outer, pose) }

  for attempt in 0..18 {
    degrees = (attempt + 1) / 2 * if attempt % 2 == 0 { -20 } else { 20 }
    pose = wriggle(inner, room, Pose(Vec {}, degrees), true)
    if inner.fits_in(outer, pose) { return pose }
  }

  none
}

// One fit for each pair of dolls that has been found to have any.
pub fn find_fits(dolls: [Doll]) -> List<Fit> {
  claim every fit in result { fit.is_real(dolls) }

  var fits = List<Fit>()
  for outer in 0..dolls.size - 1 {
    room = DepthMap(dolls[outer].hollow)
    for inner in outer + 1..dolls.size {
      if way_in(dolls[inner], dolls[outer], room) is some(pose) {
        fits.push(Fit { inner, outer, pose })
      }
    }
  }

  fits
}
