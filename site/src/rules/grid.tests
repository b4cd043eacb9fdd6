import ./helpers { at, gap }

expect spot_name(0) == "A1" and spot_name(87) == "K8"
expect gap("C4", "C3").name() == "C3–C4"
expect gap("C3", "C4").is_level() and not gap("C3", "D3").is_level()

test "the square doesn't wrap round at its edges" {
  expect neighbor(at("K1"), :right) is none and neighbor(at("A2"), :left) is none
  expect neighbor(at("C1"), :up) is none and neighbor(at("C8"), :down) is none
  expect not are_neighbors(at("K1"), at("A2"))
}

test "a stone in the middle has four neighbors" {
  found = Direction.all.filter_map(direction => neighbor(at("C3"), direction))
  expect found.map(spot_name) == ["C4", "B3", "D3", "C2"]
}
