// A nest that's being dragged along the shelves.
import ./doll { Pose }
import ./packing { Fit, Packing }
import ./shelves { Shelves }
import ./vector { Vec }

// The pose and the pointer are in the shelves' terms.
pub data Carry { doll: Int, pose: Pose, pointer: Vec }

// The outermost doll of the nest that stands at a spot.
pub fn nest_at(spot: Vec, shelves: Shelves, packing: Packing) -> Int? {
  packing.nests().map(nest => nest[0]).first_where(shell => {
    packing.dolls.value[shell].bounds().has(spot - shelves.spots[shell])
  })
}

// What would be tried if she were let go now. Some people aim with the doll and some with the
// pointer, so either will do.
pub fn Carry.landing(self, shelves: Shelves, packing: Packing) -> Fit? {
  for aim in [@pose.position(), @pointer] {
    shell = nest_at(aim, shelves, packing) else continue
    if shell == @doll { continue }
    pose = Pose(@pose.position() - shelves.spots[shell], @pose.angle)
    return passed_inward(Fit { inner: @doll, outer: shell, pose }, packing)
  }

  none
}

// Only a nest's innermost doll has room, so this restates the pose as she would see it.
fn passed_inward(fit: Fit, packing: Packing) -> Fit {
  tenant = packing.fit_inside(fit.outer) else return fit
  offset = (fit.pose.position() - tenant.pose.position()).turned(-F64(tenant.pose.angle))
  pose = Pose(offset, fit.pose.angle - tenant.pose.angle)
  passed_inward(Fit { inner: fit.inner, outer: tenant.inner, pose }, packing)
}
