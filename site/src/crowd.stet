// Marbles knocking into one another. Each tick files them in a grid of cells that are one marble
// wide, so that a marble only has to look in the nine cells around it.
import gpu
import shading { Vec2, direction }
import ./bodies { Body, tick_seconds }

// Cells share a table of bins. Only a crush can fill one, and then a marble that's left out isn't
// felt by its neighbors in that tick.
const bin_size = 8
const fewest_bins = 64

// Each tick undoes this share of an overlap, and this share of a slip. Every contact pushes at
// once, so with much more, a deep pile would shake itself apart.
const stiffness: F32 = 0.33
const traction: F32 = 0.35

// Marbles grip each other far less than they grip a track, or a crowd would grind to a halt.
const polish: F32 = 0.125

// A contact stops pushing at this speed, so that a crush can't shoot marbles across the room.
const fastest_parting: F32 = 260

// What a marble's neighbors do to it in one tick.
pub data Knock { velocity: Vec2 = Vec2.zero(), spin: F32 = 0 }

// `ranks` has each marble's position in its bin.
pub type Crowd {
  radius: F32,
  counts: gpu.Buffer<u32>,
  members: gpu.Buffer<u32>,
  ranks: gpu.Buffer<u32?>,
  pub readonly knocks: gpu.Buffer<Knock>,
}

pub fn Crowd.new(count: Size, radius: F32) -> Crowd {
  var bins = fewest_bins
  while bins < 2 * count { bins *= 2 }
  Crowd {
    radius,
    counts: gpu.Buffer.filled(bins, u32(0)),
    members: gpu.Buffer.filled(bins * bin_size, u32(0)),
    ranks: gpu.Buffer<u32?>.filled(count, none),
    knocks: gpu.Buffer.filled(count, Knock {}),
  }
}

// The limit lets a GPU work out its indexes in 32 bits.
type BinMask = u32 where it <= 0xfffff

data Grid { cell_size: F32, last_bin: BinMask, row_stride: u32 }

// Each row starts a golden section of the table after the last, which spreads a heap evenly over
// the bins, and keeps neighboring cells out of the same one.
fn Grid.new(radius: F32, bins: Size) -> Grid {
  Grid {
    cell_size: 2 * radius,
    last_bin: u32(bins - 1),
    row_stride: u32(bins * 381_966 / 1_000_000) | 1,
  }
}

// `around` picks one of the nine cells about the point, and 4 is the point's own.
fn Grid.bin(self, point: Vec2, around: u32 = 4) -> Int {
  cell = point / @cell_size
  column = u32(cell.x.to_int_clamped(0, 9999)) + around % 3
  row = u32(cell.y.to_int_clamped(0, 9999)) + around / 3
  (row *% @row_stride +% column) & @last_bin
}

pub fn Crowd.jostle(edit self, all: gpu.Buffer<Body>) {
  grid = Grid(@radius, @counts.size)
  @empty_bins()
  @counts.scatter_and_fetch_into(
    edit @ranks,
    (a, b) => a +% b,
    k => {
      body = all.items()[k]
      if body.marble.place == :lift { none } else { (grid.bin(body.position()), 1) }
    },
  )
  @members.scatter(
    all.size,
    (a, b) => max(a, b),
    k => {
      rank = try @ranks.items()[k]
      if rank >= bin_size { return none }
      (grid.bin(all.items()[k].position()) * bin_size + rank, u32.wrap(k))
    },
  )
  @knocks.each((k, edit knock) => {
    knock = from_neighbors(k, all.items(), grid, @counts.items(), @members.items())
  })
}

fn Crowd.empty_bins(edit self) {
  @counts.edit_items((edit counts) => @members.edit_items((edit members) => {
    gpu.each_index(counts.size, bin => {
      if counts[bin] == 0 { return }
      counts[bin] = 0
      members.chunk(bin, bin_size).fill(0)
    })
  }))
}

fn from_neighbors(number: Size, all: [Body], grid: Grid, counts: [u32], members: [u32]) -> Knock {
  body = all[number]
  var total = Knock {}
  if body.marble.place == :lift { return total }

  position = body.position()
  for around in 0..9 {
    bin = grid.bin(position, u32(around))
    for rank in 0..Int(min(counts[bin], bin_size)) {
      other = members[bin * bin_size + rank]
      apart = position - all[other].position()
      if other == number or apart.length() >= grid.cell_size { continue }
      if pass_each_other(body, all[other]) { continue }

      // Two marbles at the very same point part in whichever directions their numbers give.
      normal = apart.normalize() else direction(F32(number % 64))
      knock = from_one(body, all[other], normal, grid.cell_size - apart.length())
      total = Knock { velocity: total.velocity + knock.velocity, spin: total.spin + knock.spin }
    }
  }

  total
}

fn pass_each_other(a: Body, b: Body) -> Bool {
  (a.crossings | b.crossings) & (a.marble.fronts ^ b.marble.fronts) != 0
}

// A contact is a stiff, damped spring with friction. The other marble works out the same impulse
// from its own side, so momentum is kept.
fn from_one(body: Body, other: Body, normal: Vec2, overlap: F32) -> Knock {
  relative = body.velocity - other.velocity
  parting = relative.dot(normal)
  damping = 0.52 - 0.34 * body.material.bounce * other.material.bounce
  spring = stiffness * overlap / tick_seconds - damping * parting
  push = max(min(spring, (fastest_parting - parting) / 2), 0)

  along = normal.perpendicular()
  slip = relative.dot(along) - body.spin - other.spin
  rub = bodies.friction(slip * traction, push * body.material.grip * other.material.grip * polish)
  share = other.material.mass / (body.material.mass + other.material.mass)
  Knock {
    velocity: (normal * push + along * rub) * share,
    spin: -rub * bodies.spin_per_speed * share,
  }
}
