import random
import ./pieces { Kind }

// The top left and bottom right corners of a label, as labels.css places it.
fn box_of(label: Placard, width: F32, picture: Vec2) -> (Vec2, Vec2) {
  (gap, height) = (F32(21), F32(26))
  left = shading.clamp(label.at.x - width / 2, 0, picture.x - width)
  top = if label.is_over {
    label.at.y - gap - height
  } else {
    min(label.at.y + gap, picture.y - height - 1)
  }

  (vec2(left, top), vec2(left + width, top + height))
}

fn random_piece(edit rng: random.Rng, near: Vec2, spread: Int) -> Piece {
  Piece {
    ..Piece.fresh(Kind.all[rng.below(Kind.all.size)]),
    angle: rng.below(361) - 180,
    size: 70 + rng.below(91),
  }.moved_to(near + vec2(F32(rng.below(spread)), F32(rng.below(spread))))
}

test "the two labels are in view and apart, for any two pieces or the same one, in any view" (
  seed: u32,
) {
  var rng = random.new(seed)
  for _ in 0..100 {
    var eye = Viewpoint {
      canvas: [vec2(320, 256), vec2(390, 312), vec2(800, 640), vec2(1600, 200)][rng.below(4)],
    }

    eye.follow(
      Vec2.zero(),
      vec2(F32(rng.below(2000) - 1000), F32(rng.below(2000) - 1000)),
      F32([1, 1, 2, 12][rng.below(4)]),
    )
    near = vec2(F32(rng.below(1600)), F32(rng.below(1000) - 100))
    worst = random_piece(edit rng, near, 200)
    stickiest = if rng.below(3) == 0 { worst } else { random_piece(edit rng, near, 400) }

    red = Placard.under(worst, eye)
    (a, b) =
      (box_of(red, 240, eye.canvas), box_of(Placard.avoiding(red, stickiest, eye), 130, eye.canvas))
    expect b.0.y >= 0 and b.1.y <= eye.canvas.y

    // The red one jabs down by 6 pixels, and each has a tip of 11.
    expect a.1.x <= b.0.x or b.1.x <= a.0.x or a.1.y + 17 <= b.0.y or b.1.y + 17 <= a.0.y
  }
}

test "a label moves to its piece's top only if the other is in its way" {
  (bowl, eye) = (Piece { kind: :bowl, x: 800, y: 400 }, Viewpoint {})
  far = Placard.under(Piece { ..bowl, y: 600 }, eye)
  expect Placard.avoiding(far, bowl, eye) == Placard.under(bowl, eye)

  moved = Placard.avoiding(Placard.under(bowl, eye), bowl, eye)
  lip = eye.to_wall(moved.at) - vec2(800, 400)
  expect moved.is_over and lip.x.abs().is_near(75, 0.1) and lip.y.is_near(0, 0.1)
}
