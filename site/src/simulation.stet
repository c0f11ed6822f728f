// A bag of marbles on a run. The marbles stay on the GPU, and each loop here runs there.
import gpu
import ./bags { Bag, Material }
import ./bodies { Body, spot_at }
import ./contacts
import ./crowd { Crowd }
import ./fittings { Fitting }
import ./layout { Layout }
import ./tracks { Rail, Track }
import ./wires { Wire }

pub type Simulation {
  pub readonly bag: Bag,
  pub readonly bodies: gpu.Buffer<Body>,
  crowd: Crowd,
  fittings: gpu.Buffer<Fitting>,
  tracks: gpu.Buffer<Track>,
}

pub fn Simulation.new(wall: Layout, bag: Bag, material: Material?) -> Simulation {
  fitted = fittings.for_layout(wall)
  Simulation {
    bag,
    bodies: gpu.Buffer.of(List.filled_by(bag.count, k => Body {
      material: bag.material_of(k, material),
    })),
    crowd: Crowd(bag.count, bag.radius),
    fittings: gpu.Buffer.of(fitted),
    tracks: gpu.Buffer.of(fitted.map(track_of)),
  }
}

fn track_of(fitting: Fitting) -> Track {
  var track = Track()
  for chord in fitting.chords[..fitting.chord_count] {
    wire = Wire {
      from: spot_at(fitting.home.to_wall(chord.from)),
      to: spot_at(fitting.home.to_wall(chord.to)),
    }

    track.add(Rail { wire, plan: wire, depth: chord.depth })
  }

  track
}

// Moves everything on by a sixtieth of a second.
pub fn Simulation.step(edit self) {
  radius = @bag.radius
  @bodies.each((_, edit body) => contacts.follow_loops(edit body, radius, @fittings.items()))
  for _ in 0..bodies.ticks_per_step { @tick() }
}

fn Simulation.tick(edit self) {
  radius = @bag.radius
  @crowd.jostle(@bodies)
  @bodies.each((k, edit body) => {
    if body.marble.place == :lift { return }
    knock = @crowd.knocks.items()[k]
    body.velocity += knock.velocity
    body.spin += knock.spin
    body.fall()
    contacts.roll(edit body, radius, @fittings.items(), @tracks.items())
  })
}
