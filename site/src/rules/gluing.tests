test "there are twelve different worlds" {
  expect worlds.size == 12 and Set.of(worlds).size == 12
  expect worlds.all(world => world.is_world())
}

test "a new seam keeps the other one only if they share no edge" {
  band = Gluing { pairing: :top_bottom, first: :twisted }
  expect band.joining(:right, :left) == Gluing { ..band, second: :plain }
  expect band.joining(:left, :bottom) == Gluing { pairing: :top_right, second: :plain }
}

test "one seam leaves two worlds, and no seam leaves them all" {
  cone = Gluing { pairing: :top_left, second: :plain }
  expect worlds.filter(world => cone.can_become(world))
    == [Gluing { ..cone, first: :plain }, Gluing { ..cone, first: :twisted }]
  expect worlds.all(world => Gluing {}.can_become(world))
}
