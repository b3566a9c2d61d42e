fn Patch.hold(edit self, ducks: Int, ticks: Int) {
  for _ in 0..ticks { @endure(ducks) }
}

test "three ducks can stay for as long as they like" {
  var patch = Patch()
  patch.hold(3, 6000)
  expect patch.standing == 4 and not patch.is_warning()
}

test "a crowd is warned, and then flattens a plant every half second" {
  var patch = Patch()
  patch.hold(4, 36)
  expect not patch.is_warning()
  patch.hold(4, 1)
  expect patch.is_warning()
  patch.hold(4, 119)
  expect patch.is_warning_over() and patch.standing == 4
  patch.hold(4, 29)
  expect patch.standing == 4
  patch.hold(4, 1)
  expect patch.standing == 3
  patch.hold(4, 30)
  expect patch.standing == 2
}

test "a crowd that leaves in time does no harm, and the warning drains away" {
  var patch = Patch()
  patch.hold(20, 150)
  patch.hold(0, 20)
  expect patch.warned_ticks() == 54
  patch.hold(0, 18)
  expect not patch.is_warning() and patch.standing == 4
}

test "a patch with nothing left to lose stops warning" {
  var patch = Patch()
  patch.hold(9, 600)
  expect patch.standing == 0 and not patch.is_warning()
}
