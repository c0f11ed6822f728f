import shading { vec2 }
import ./bags { Material }
import ./layout { Layout }
import ./pieces { Piece }
import ./simulation { Simulation, launched, lone_marble, report_after }

// How far the first piece has swung after each step.
fn swing_angles(take run: Simulation, steps: Size) -> List<F32> {
  List.filled_by(steps, _ => {
    run.step()
    run.rig.mounts.items()[0].stance.swing
  })
}

test "a spatula dips under a marble, and springs back past its rest" {
  is_flipped = each(false, true)
  spatula = Piece { kind: :spatula, x: if is_flipped { 940 } else { 660 }, y: 600, is_flipped }
  angles = swing_angles(launched([spatula], vec2(800, 390)), 90)
  expect angles[50] == 0 and angles[65] > 0.04 and angles[78] < -0.02
}

test "a cup holds its first marbles, tips once it has filled, and rights itself" {
  cup = Piece { kind: :cup, x: 255, y: 300, size: each(70, 100) }
  angles =
    swing_angles(Simulation(Layout.of([cup]), :handful, each(Material.wood, Material.steel)), 720)
  tipped = angles.find_where(angle => angle > 1.8) else panic("it never tipped")
  expect tipped > 80 and angles[tipped..].any(angle => angle < 0.1)
}

test "a lone marble isn't stranded in a cup" {
  cup = Piece { kind: :cup, x: 255, y: 300, size: each(70, 160) }
  var run = lone_marble([cup], material: :wood)
  report = await report_after(edit run, 10)
  expect report.finishes + report.spills.sum() > 0
}
