// Runs that are ready-made. Each brings a lone marble home, but a crowd is another matter.
import ./layout { Layout }
import ./pieces { Piece }

pub table Run | label: Str {
  grand_tour  | "Grand tour"
  fruit_salad | "Fruit salad"
  switchback  | "Switchback"
  bare_wall   | "Bare wall"
}

pub fn Run.layout(self) -> Layout {
  match self {
    :grand_tour => Layout.of(grand_tour)
    :fruit_salad => Layout.of(fruit_salad)
    :switchback => Layout.of(switchback)
    :bare_wall => Layout.of([])
  }
}

const grand_tour: List<Piece> = [
  Piece { kind: :spoon, x: 312, y: 355, angle: 38, size: 120 },
  Piece { kind: :loop_the_loop, x: 532, y: 397, angle: 2, size: 90 },
  Piece { kind: :spatula, x: 796, y: 543, angle: -14, size: 110 },
  Piece { kind: :funnel, x: 1252, y: 505, size: 120 },
  Piece { kind: :ramp, x: 1236, y: 619, angle: -13, size: 80 },
  Piece { kind: :tube, x: 990, y: 633, angle: -8, is_flipped: true },
  Piece { kind: :cup, x: 822, y: 724, size: 90, is_flipped: true },
  Piece { kind: :ramp, x: 770, y: 816, angle: -6, size: 130 },
  Piece { kind: :ramp, x: 478, y: 846, angle: -3, size: 70 },
  Piece { kind: :orange, x: 650, y: 722, size: 80 },
  Piece { kind: :bowl, x: 1450, y: 770, angle: -40, size: 110 },
]

const fruit_salad: List<Piece> = [
  Piece { kind: :spoon, x: 312, y: 355, angle: 38, size: 120 },
  Piece { kind: :spoon, x: 570, y: 484, angle: -12, size: 130 },
  Piece { kind: :orange, x: 1095, y: 455, size: 80 },
  Piece { kind: :orange, x: 1225, y: 455, size: 80 },
  Piece { kind: :orange, x: 1030, y: 545, size: 80 },
  Piece { kind: :orange, x: 1160, y: 545, size: 80 },
  Piece { kind: :orange, x: 1290, y: 545, size: 80 },
  Piece { kind: :orange, x: 965, y: 635, size: 80 },
  Piece { kind: :orange, x: 1095, y: 635, size: 80 },
  Piece { kind: :orange, x: 1225, y: 635, size: 80 },
  Piece { kind: :spatula, x: 1520, y: 560, angle: -55, is_flipped: true },
  Piece { kind: :ramp, x: 1170, y: 731, angle: -7, size: 140 },
  Piece { kind: :ramp, x: 725, y: 792, angle: -7, size: 160 },
  Piece { kind: :ramp, x: 400, y: 838, angle: -5, size: 70 },
]

const switchback: List<Piece> = [
  Piece { kind: :spoon, x: 300, y: 300, angle: 30, size: 80 },
  Piece { kind: :tube, x: 580, y: 345, angle: 3, size: 140 },
  Piece { kind: :ramp, x: 990, y: 388, angle: 1, size: 160 },
  Piece { kind: :bowl, x: 1400, y: 460, angle: -82, size: 110 },
  Piece { kind: :ramp, x: 1250, y: 550, angle: -3 },
  Piece { kind: :cup, x: 1020, y: 650, is_flipped: true },
  Piece { kind: :ramp, x: 885, y: 759, angle: -6, size: 150 },
  Piece { kind: :spoon, x: 580, y: 815, angle: 12, size: 70, is_flipped: true },
  Piece { kind: :ramp, x: 440, y: 855, angle: -3, size: 70 },
]
