test "an actuator moves by the gain times its error" {
  var mirror = Mirror.flat(3.0, [false, false])
  mirror.correct(0.5, [1.0, -2.0])
  mirror.correct(0.25, [1.0, 0.0])
  expect mirror.positions == [0.75, -1.0]
}

test "a dead actuator stays flat, and the others stop at the end of their travel" {
  var mirror = Mirror.flat(3.0, [false, true, false])
  mirror.correct(1.0, [10.0, 1.0, -F64.infinity()])
  expect mirror.positions == [3.0, 0.0, -3.0]
}

test "an actuator at the end of its travel comes back at once" {
  var mirror = Mirror.flat(1.0, [false])
  for _ in 0..100 { mirror.correct(1.0, [5.0]) }
  mirror.correct(1.0, [-0.5])
  expect mirror.positions == [0.5]
}
