import ./bags { Material }
import ./simulation { Simulation }

test "every ready-made run brings a lone marble of any material home" {
  set_time_limit(120s)
  var run = Simulation(Run.all[each(0..Run.all.size)].layout(), :single, Material.all[each(0..3)])
  for _ in 0..40 * 60 { run.step() }
  report = await run.take_tally().read()
  expect report.finishes >= 2 and report.spills.sum() == 0
}

test "the grand tour overflows with a crowd, though most get home" {
  set_time_limit(120s)
  var run = Simulation(Run.grand_tour.layout(), :jar, none)
  for _ in 0..20 * 60 { run.step() }
  report = await run.take_tally().read()
  expect 0 < report.spills.sum() < report.finishes / 2
}
