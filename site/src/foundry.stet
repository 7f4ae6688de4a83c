// Makes up batches. It builds a few nests from the outside in, so that a good packing exists, and
// tries to lay a trap in each layer.
//
// A seed has to give the same molds for good, since saved nests depend on them. They would change
// with any number here, and also with any change to what the search finds.
import random { Rng }
import ./depth_map { DepthMap }
import ./doll { Doll }
import ./mold { Kind, Mold }
import ./search { way_in }

// A mold's size is the side of a square with the area of its height times its width. A doll
// below the least would be hard to pick up.
const least_size = 520

// The least and most, in hundredths of the height.
table widths(kind: Kind) -> (Int, Int) {
  :pear     => (56, 84)
  :bean     => (34, 48)
  :teardrop => (52, 74)
  :peanut   => (46, 64)
  :dumpling => (85, 135)
}

// The least and most, in degrees to either side.
table bends(kind: Kind) -> (Int, Int) {
  :bean              => (70, 125)
  :peanut            => (25, 70)
  :pear or :teardrop => (10, 50)
  :dumpling          => (0, 20)
}

// A nest stops short of `depth` if there's no room left in it for a doll of the least size.
pub fn cast_molds(seed: Int, nest_count: Int, depth: Int) -> List<Mold> {
  var rng = random.new(seed), layer = List<Mold>()
  for kind in rng.sample(Kind.all, nest_count) {
    size = rng.between(1950, 2250)
    layer.push(resized(random_mold(edit rng, kind), size))
  }

  var molds = layer
  for _ in 1..depth {
    layer = next_layer(edit rng, layer.map(Host.new).sorted_by(host => -host.doll.area()))
    molds.extend(layer)
  }

  molds
}

data Host { doll: Doll, room: DepthMap }

fn Host.new(mold: Mold) -> Host {
  doll = Doll(mold)
  Host { room: DepthMap(doll.hollow), doll }
}

// The largest host gets a doll who can go nowhere else. Each other host's doll also fits the next
// larger host, which is the trap.
fn next_layer(edit rng: Rng, hosts: [Host]) -> List<Mold> {
  var layer = List<Mold>()
  for i in 0..hosts.size {
    made = if i == 0 {
      fussy_mold(edit rng, hosts)
    } else {
      tempting_mold(edit rng, hosts[i - 1..i + 1])
    }

    if made is some(mold) { layer.push(mold) }
  }

  layer
}

// Its doll fits the first host and, with luck, no other.
fn fussy_mold(edit rng: Rng, hosts: [Host]) -> Mold? {
  var chosen: Mold? = none
  for kind in rng.sample(Kind.all, Kind.all.size) {
    mold = snug(random_mold(edit rng, kind), hosts[..1]) else continue
    chosen = mold
    if not hosts[1..].any(host => host.takes(mold)) { break }
  }

  chosen
}

// The larger a doll is, the more obvious a choice she looks.
fn tempting_mold(edit rng: Rng, hosts: [Host]) -> Mold? {
  var made = List<Mold>()
  for kind in rng.sample(Kind.all, 3) {
    if snug(random_mold(edit rng, kind), hosts) is some(mold) { made.push(mold) }
  }

  made.max_by(size_of)
}

fn Host.takes(self, mold: Mold) -> Bool { way_in(Doll(mold), @doll, @room) is not none }

// Makes a mold as large as all of the hosts allow, less a little room for the player.
fn snug(mold: Mold, hosts: [Host]) -> Mold? {
  var fitting = 0, too_large = size_of(hosts[0].doll.mold)
  for _ in 0..5 {
    size = (fitting + too_large) / 2
    if hosts.all(host => host.takes(resized(mold, size))) {
      fitting = size
    } else {
      too_large = size
    }
  }

  size = fitting * 97 / 100
  if size < least_size { none } else { resized(mold, size) }
}

fn random_mold(edit rng: Rng, kind: Kind) -> Mold {
  width = rng.between(widths(kind).0, widths(kind).1)
  direction = if rng.chance(0.5) { 1 } else { -1 }
  bend = direction * rng.between(bends(kind).0, bends(kind).1)
  Mold { kind, height: 100, width, bend, lean: direction * rng.between(4, 22) }
}

fn size_of(mold: Mold) -> Int {
  F64(mold.height * mold.width).sqrt().round().to_int_clamped()
}

fn resized(mold: Mold, size: Int) -> Mold {
  Mold {
    ..mold,
    height: mold.height * size / size_of(mold),
    width: mold.width * size / size_of(mold),
  }
}
