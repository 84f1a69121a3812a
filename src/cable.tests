test "an offset on a boundary is in the range that begins there" {
  cable = Cable { middle_from: 2000, far_from: 4000 }
  expect cable.range_at(0) == :near and cable.range_at(1999.999) == :near
  expect cable.range_at(2000) == :middle and cable.range_at(3999.999) == :middle
  expect cable.range_at(4000) == :far and cable.range_at(100_000) == :far
}

test "a surplus of near readings doesn't make up for missing far ones" {
  required = Mix { near: 2, middle: 2, far: 2 }
  lacks = required.shortfall(Tally { near: 1_000_000, middle: 2, far: 1 })
  expect lacks == Mix { near: 0, middle: 0, far: 1 }
}
