// Runs that are ready-made.
import ./layout { Layout }
import ./pieces { Piece }

pub fn grand_tour() -> Layout {
  Layout.of([
    Piece { kind: :spoon, x: 330, y: 360, angle: 24, size: 120 },
    Piece { kind: :loop_the_loop, x: 700, y: 400, angle: 8 },
    Piece { kind: :tube, x: 1000, y: 480, angle: 5 },
    Piece { kind: :spatula, x: 1000, y: 280 },
    Piece { kind: :funnel, x: 1400, y: 470 },
    Piece { kind: :cup, x: 1420, y: 620, is_flipped: true },
    Piece { kind: :ramp, x: 1200, y: 730, angle: -8, size: 150 },
    Piece { kind: :bend, x: 400, y: 640, is_flipped: true },
    Piece { kind: :orange, x: 700, y: 660 },
  ])
}
