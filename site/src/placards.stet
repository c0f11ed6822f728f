// Where the labels that point at pieces go, in the picture's pixels.
import shading { Vec2, vec2 }
import ./pieces { Piece }
import ./viewpoint { Viewpoint }

// A label's tip stays this far inside the picture, so that it isn't cut off.
const half_tip: F32 = 7

// A label takes up this much under or over the point that it's at.
const depth: F32 = 48

// Two labels whose tips are this far apart across the picture can't meet.
const breadth: F32 = 360

// A label hangs under the point that it's `at`, unless it `is_over` it. If its piece is out of
// view, it `is_adrift`, and waits at the nearest edge with no tip.
pub data Placard { at: Vec2, is_adrift: Bool, is_over: Bool = false }

fn Placard.toward(point: Vec2, eye: Viewpoint) -> Placard {
  target = eye.to_page(point)
  at = target.max(vec2(half_tip, 0)).min(eye.canvas - vec2(half_tip, 0))
  Placard { at, is_adrift: (at - target).length() > half_tip }
}

pub fn Placard.under(piece: Piece, eye: Viewpoint) -> Placard {
  Placard.toward(piece.underside(), eye)
}

// Points at a piece, and keeps out of the way of a label that's there already.
pub fn Placard.avoiding(other: Placard, piece: Piece, eye: Viewpoint) -> Placard {
  (under, top) = (Placard.under(piece, eye), Placard.toward(piece.topside(), eye))

  // Any lower than this, a label rides up to stay in view.
  lowest = eye.canvas.y - depth
  (own, taken) = (min(under.at.y, lowest), min(other.at.y, lowest))
  if (under.at.x - other.at.x).abs() > breadth or (own - taken).abs() >= depth { return under }

  if own <= taken and top.at.y >= depth {
    Placard { ..top, at: vec2(top.at.x, min(top.at.y, taken)), is_over: true }
  } else if taken + depth <= lowest {
    Placard { ..under, at: vec2(under.at.x, taken + depth) }
  } else {
    Placard { ..under, at: vec2(under.at.x, taken), is_over: true }
  }
}
