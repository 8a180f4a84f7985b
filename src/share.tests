test "a share prints as a fraction" {
  expect "{Share.nothing()}, {Share.one_in(1)}, {Share.one_in(6)}" == "0, 1, 1/6"
}

test "a difference is exact, and in lowest terms" {
  expect "{Share.one_in(1).minus(Share.one_in(3))}" == "2/3"
  expect Share.one_in(2).minus(Share.one_in(6)) == Share.one_in(3)
  expect Share.one_in(7).minus(Share.nothing()) == Share.one_in(7)
  expect Share.one_in(7).minus(Share.one_in(7)) == Share.nothing()
}
