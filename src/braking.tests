import ./samples { sample_table }

test "a listed speed and gradient give their own entry" {
  expect sample_table().look_up(72, 0) == Entry { speed: 72, gradient: 0, distance: 500 }
  expect sample_table().look_up(36, 10)?.distance == 100
  expect sample_table().look_up(144, -20)?.distance == 3000
}

test "between entries, the speed rounds up and the gradient rounds downhill" {
  expect sample_table().look_up(72.001, 0) == Entry { speed: 144, gradient: 0, distance: 2000 }
  expect sample_table().look_up(72, -0.001) == Entry { speed: 72, gradient: -10, distance: 600 }
  expect sample_table().look_up(72, 9.999) == Entry { speed: 72, gradient: 0, distance: 500 }
}

test "nothing is found outside the table, on any side" {
  expect sample_table().look_up(144.001, 0) is none
  expect sample_table().look_up(35.999, 0) is none
  expect sample_table().look_up(72, -20.001) is none
  expect sample_table().look_up(72, 10.001) is none
  expect Table.new([0]).look_up(72, 0) is none
}

test "gradients have to rise" {
  expect Table.new([]) fails :no_gradients
  expect Table.new([0, 0]) fails :gradient_order
  expect Table.new([0, 10, -10]) fails :gradient_order
}

test "a row that contradicts the table is refused" {
  var braking = Table.new([-10, 0])
  braking.add(Row { speed: 40, distances: [200, 150] })
  expect braking.add(Row { speed: 80, distances: [600] }) fails :wrong_width
  expect braking.add(Row { speed: 40, distances: [600, 500] }) fails :speed_order
  expect braking.add(Row { speed: 80, distances: [500, 600] }) fails :shorter_downhill
  expect braking.add(Row { speed: 80, distances: [600, 149] }) fails :shorter_when_fast

  braking.add(Row { speed: 80, distances: [200, 200] })
  expect braking.rows.size == 2
}
