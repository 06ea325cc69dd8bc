test "the most specific switching time applies, and staying is free" {
  var costs = Costs { run: 1s, any_switch: 5m }
  costs.switches[Route { from: none, to: 1 }] = 20m
  costs.switches[Route { from: 0, to: 1 }] = 10s

  expect costs.switch_time(none, 0) == 5m
  expect costs.switch_time(1, 0) == 5m
  expect costs.switch_time(none, 1) == 20m
  expect costs.switch_time(2, 1) == 20m
  expect costs.switch_time(0, 1) == 10s
  expect costs.switch_time(1, 1) == 0s
}
