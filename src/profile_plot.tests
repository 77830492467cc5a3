fn drawn(warmups: [Point], suggested: Point?) -> List<Text> {
  var frame = Frame.new((20, 4))
  draw(edit frame, warmups, suggested)
  frame.text().lines().map(line => line.trim_end())
}

test "the line runs through the warm-ups to the suggestion" {
  warmups = [Point { load: 20, speed: 1.3 }, Point { load: 60, speed: 0.9 }]
  expect drawn(warmups, Point { load: 100, speed: 0.5 })
    == ["1.30│●⠢⠤⣀", "    │    ⠉⠑⠒●⣀⡀", "0.50│         ⠈⠉⠒⠤⢄◆", " m/s└20 ───── 100 kg"]
}

test "any points can be plotted" (warmups: List<(weight.Weight, u16)>) {
  _ = drawn(warmups.map(((load, speed)) => Point { load, speed: motion.Speed.units(speed) }), none)
}
