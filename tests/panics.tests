// A caller's mistakes that panic. Each test also makes the nearest call that doesn't.

import sim
import spanning { Graph, Sampler }
import tasks
import ./model { ring }

fn panics(call: concurrent fn()) -> Bool {
  sim.allow_panics(1)
  tasks.isolated(f: call) catch tasks.StopReport(report) { return report.reason is :panic }
  false
}

test "a negative budget panics" {
  budget = each(-1, 0)
  expect (budget < 0) == panics(() => {
    var sampler = Sampler.new(ring())
    _ = sampler.run(budget, _ => 0)
  })
}

test "a negative max_nodes panics" {
  max_nodes = each(-1, 0)
  expect (max_nodes < 0) == panics(() => {
    _ = spanning.edge_chances(ring(), max_nodes) catch _ { return }
  })
}

test "asking for the settled edges after a negative count panics" {
  after = each(-1, 0)
  expect (after < 0) == panics(() => { _ = Sampler.new(ring()).settled(after) })
}

test "a path to a node that isn't in the forest panics" {
  to = each(4, 3)
  expect (to == 4) == panics(() => { _ = spanning.sample(ring(), _ => 0).path(0, to) })
}
