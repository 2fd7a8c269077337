import ./game { Game }

test "the choices among older signs come before any that needs a newer one" {
  expect benches(Game(1).stock).map(bench => bench.hooks)
    == [[], [0], [1], [0, 1], [2], [0, 2], [1, 2], [0, 1, 2]]
}
