import shading { vec2 }
import ./bodies
import ./layout { Layout }
import ./pieces { Piece }
import ./referee { Referee }
import ./simulation {
  Simulation, Start, alter_each, astray, launch_each, launched, lone_marble, part_of, report_after,
  scattering,
}
import ./tally { Census }

// ## The worst piece

test "only a piece on the wall can be the worst" {
  var blame = Ledger()
  blame.charge(each(touched_no_piece, taken_down), 9)
  expect blame.worst_piece() is none
  blame.charge(4, 1)
  expect blame.worst_piece() == 4
}

test "the worst piece's share is out of all the spills, even those that touched no piece" {
  var blame = Ledger()
  blame.charge(4, 1)
  expect blame.describe_share(4) == "1 of 1 spill"
  blame.charge(4, 1)
  blame.charge(touched_no_piece, 5)
  expect blame.worst_piece() == 4 and blame.describe_share(4) == "2 of 7 spills"
  blame.charge(4, 3_757)
  blame.charge(taken_down, 20_351)
  expect blame.describe_share(4) == "3,759 of 24,115 spills"
}

// ## Which piece is charged

test "a spill is charged to the last piece touched, and is only returned when the tray is open" {
  var run = lone_marble(astray, is_tray_open: false)
  spilled = await report_after(edit run, 30)
  expect spilled.census == Census { in_tray: 1 }
    and spilled.spills[1] == 1
    and spilled.spills.sum() == 1

  run.is_tray_open = true
  returned = await report_after(edit run, 3)
  expect returned.census == Census { in_lift: 1 } and returned.finishes == 0
}

test "a marble that spills without touching a piece is charged to none" {
  var run = launched([], vec2(1500, 300), velocity: vec2(400, 0))
  expect (await report_after(edit run, 3)).spills[touched_no_piece] == 1
}

test "a bounce off the room's wall doesn't take the blame from a piece" {
  var run =
    launched([Piece { kind: :ramp, x: 1380, y: 400 }], vec2(1500, 387), velocity: vec2(400, 0))
  expect (await report_after(edit run, 3)).spills[0] == 1
}

test "a marble that's wedged between two pieces, and then dropped, is charged to just one" {
  left = Piece { kind: :ramp, x: 680, y: 400, angle: 45 }
  hung: List<Piece> =
    each([left, Piece { ..left.flipped(), x: 900 }], [Piece { ..left.flipped(), x: 900 }, left])
  var referee = Referee(launched(hung, vec2(790, 485)))
  referee.play(60)
  expect (referee.run.bodies.items()[0].position() - vec2(790, 491.6)).length() < 0.2

  // It's moved clear of both at once, as it would be if they let go together.
  alter_each(
    edit referee.run,
    (_, edit body) => _ = body.marble.roll_to(bodies.spot_at(vec2(790, 600)), []),
  )
  referee.play(120)
  referee.audit()
  expect referee.blame[1] == 1 and referee.blame.sum() == 1
}

test "a marble that leaves two pieces in turn is charged to the one that it left last" {
  // It rolls along the floor and under the tip of the other piece, which brushes its top.
  floor = Piece { kind: :ramp, x: 800, y: 400 }
  is_floor_last = each(true, false)
  brush = Piece { kind: :ramp, x: if is_floor_last { 700 } else { 810 }, y: 375, size: 100 }
  hung: List<Piece> = each([floor, brush], [brush, floor])
  var referee = Referee(launched(hung, vec2(820, 387.5), velocity: vec2(500, 0)))
  referee.play(150)
  referee.audit()
  culprit = hung.find(if is_floor_last { floor } else { brush }) else panic("it's on the wall")
  expect referee.blame[culprit] == 1 and referee.blame.sum() == 1
}

// ## The blame adds up to the spills

test "while the tray is shut, the blame adds up to the marbles in it" {
  var run = Simulation(Layout.of(astray), :handful, none), blame = 0
  run.is_tray_open = false
  for _ in 0..10 {
    report = await report_after(edit run, 1)
    blame += report.spills.sum()
    expect blame == report.census.in_tray == 100 - report.census.on_run - report.census.in_lift
  }

  expect blame > 20
}

test "a crowd that spills and drains, lap after lap, is charged each time to the last piece touched" {
  set_time_limit(120s)
  var referee = Referee(part_of(:bucket, 150, scattering))
  for _ in 0..25 {
    referee.play(60)
    referee.audit()
  }

  expect referee.drained > 100 and referee.blame.sum() > 150
  expect referee.blame.sum() == referee.drained + referee.count(:tray)
  expect referee.blame.count(spills => spills > 0) >= 3
}

// ## Pieces that are gone

test "a new piece isn't blamed for a marble that left the one it replaced" {
  var run = launched([Piece { kind: :ramp, x: 800, y: 400, angle: 30 }], vec2(800, 380))
  for _ in 0..30 { run.step() }
  run.rearrange(Layout.of([Piece { kind: :cup, x: 300, y: 300 }]))
  expect (await report_after(edit run, 3)).spills[taken_down] == 1
}

test "a piece of another run isn't blamed for what its like did in the old one" {
  hung = [Piece { kind: :ramp, x: 800, y: 400, angle: 30 }, Piece { kind: :cup, x: 300, y: 300 }]
  var run = launched(hung, vec2(800, 380))

  // It has to be clear of the ramp, or it would be sent back.
  while run.bodies.items()[0].position().y < 550 { run.step() }

  // A hand changes one piece at a time, and then it's still the same ramp.
  is_another_run = each(true, false)
  moved = Piece { kind: :ramp, x: 1300, y: 200 }
  run.rearrange(Layout.of(if is_another_run { [moved] } else { [moved, hung[1]] }))
  spills = (await report_after(edit run, 3)).spills
  expect spills[if is_another_run { taken_down } else { 0 }] == 1 and spills.sum() == 1
}

// ## Pieces across the tray's rim

test "a marble that dips below the rim has spilled, whatever it hits there and however soon" {
  // The spatula is so close under the rim that it could bounce a marble out within a step.
  above = Piece { kind: :ramp, x: 600, y: 300, angle: 90, size: 70 }
  below = Piece { kind: :spatula, x: 560, y: 890, angle: 16 }
  height = F32(each(0..8))
  var referee = Referee(launched([above, below], vec2(612.5, 390 + height), velocity: vec2(0, 400)))
  referee.run.is_tray_open = false
  referee.play(90)
  referee.audit()
  expect referee.blame[0] == 1 and referee.blame.sum() == 1 and referee.count(:tray) == 1
}

test "a bowl across the rim keeps its spills in the tray, until it's taken down or lifted away" {
  set_time_limit(120s)
  bowl = Piece { kind: :bowl, x: 420, y: 880 }
  var run = part_of(:jar, 40, [bowl])
  launch_each(edit run, k => Start { at: vec2(F32(390 + k % 8 * 9), F32(840 + k / 8 * 9)) })
  var referee = Referee(run)
  referee.play(180)
  referee.audit()
  expect referee.count(:tray) == 40 and referee.blame.sum() == 40 and referee.drained == 0

  // They can't be lifted back over the rim, so they jam the bowl, which comes off the wall.
  is_lifted = each(true, false)
  var has_come_off = false
  for step in 0..120 {
    referee.rearrange(Layout.of(if is_lifted { [Piece { ..bowl, y: 880 - step }] } else { [] }))
    referee.play(1)
    has_come_off = has_come_off or not referee.run.rig.mounts.items()[0].is_on_wall()
  }

  // They're kept in the lift, or some would be poured and spill again before the last had drained.
  for _ in 0..30 {
    referee.play(60)
    alter_each(edit referee.run, (_, edit body) => body.seat.ahead = 1_000)
  }

  referee.audit()
  expect has_come_off == is_lifted and referee.blame.sum() == 40 and referee.finishes == 0
  expect (referee.sent_back, referee.drained) == (if is_lifted { (40, 0) } else { (0, 40) })
}
