// Lays out a doll's paintwork, which warps along with her mold.
import math { tau }
import ./doll { Doll }
import ./mold { Mold, corner_count }
import ./vector { Vec }

// The first group are SVG paths. The rest are transforms, for motifs that have a radius of 100.
pub data Artwork {
  outline: Text,
  hollow: Text,
  rim: Text,
  scarf: Text,
  collar: Text,
  hem: Text,
  hemline: Text,
  apron: Text,
  shine: Text,

  face: Text,
  knot: Text,
  flower: Text,
}

pub fn Artwork.new(doll: Doll) -> Artwork {
  mold = doll.mold
  (outline, hollow) = (doll.outline.map(Vec.at), doll.hollow.map(Vec.at))
  half_height = F64(mold.height) / 2.0
  face_radius = min(mold.girth(mold.kind.face) * 0.78, half_height * 0.4)
  chin = mold.kind.face + face_radius / half_height
  (neck, ankle) = (corner_at(chin - 0.02), corner_at(0.8))
  (belly, apron_reach) = ((chin + 1.0) / 2.0, (0.68 - chin) / 2.0)
  apron_girth = mold.girth(belly) * 0.68
  (collar, hemline) = (sash(doll, neck, 0.12), sash(doll, ankle, 0.08))

  Artwork {
    outline: closed_path(outline),
    hollow: closed_path(hollow),
    rim: closed_path(List.filled_by(corner_count, i => (outline[i] + hollow[i]) / 2)),
    scarf: closed_path(outline[corner_count - neck..] + outline[..neck] + collar),
    collar: open_path(collar),
    hem: closed_path(outline[ankle..corner_count - ankle] + hemline.reversed()),
    hemline: open_path(hemline),
    apron: closed_path(oval(mold, belly, apron_girth, apron_reach)),
    shine: open_path(shine(mold)),
    face: motif(mold, mold.kind.face, face_radius),
    knot: motif(mold, chin + 0.09, face_radius),
    flower: motif(mold, belly + 0.02, min(apron_girth, apron_reach * half_height) * 0.88),
  }
}

pub fn open_path(points: [Vec]) -> Text {
  "M" + points.map(point => "{point.rounded().x} {point.rounded().y}").join("L")
}

fn closed_path(points: [Vec]) -> Text { open_path(points) + "Z" }

// The corner on her right side that's nearest to a level.
fn corner_at(level: F64) -> Int {
  ((-level).acos() / tau * F64(corner_count)).round().to_int_clamped()
}

// A line that sags across her, from a corner on the right to its twin on the left.
fn sash(doll: Doll, corner: Int, sag: F64) -> List<Vec> {
  level = -(tau * F64(corner) / F64(corner_count)).cos()
  List.filled_by(17, step => {
    across = 1.0 - F64(step) / 8.0
    nearer = if across > 0.0 { corner } else { corner_count - corner }
    wall = Vec.at(doll.outline[nearer]) - Vec.at(doll.hollow[nearer])
    droop = sag * (1.0 - across * across)
    doll.mold.warp(across * doll.mold.girth(level), level + droop) + wall * across.abs()
  })
}

fn oval(mold: Mold, level: F64, girth: F64, reach: F64) -> List<Vec> {
  List.filled_by(45, step => {
    around = Vec.toward(F64(step * 8))
    mold.warp(around.x * girth * (1.0 + 0.12 * around.y), level + around.y * reach)
  })
}

fn shine(mold: Mold) -> List<Vec> {
  List.filled_by(9, step => {
    level = 0.16 + F64(step) * 0.05
    mold.warp(-0.9 * mold.girth(level), level)
  })
}

// Puts a motif on her spine, tilted as the spine is there.
fn motif(mold: Mold, level: F64, radius: F64) -> Text {
  at = mold.warp(0.0, level)
  tilt = (mold.warp(0.0, level - 0.01) - at).bearing()
  (x, y, scale) = (at.x.to_fixed(0), at.y.to_fixed(0), (radius / 100.0).to_fixed(2))
  "translate({x} {y}) rotate({tilt.to_fixed(1)}) scale({scale})"
}
