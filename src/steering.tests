import ./steady { rise }

test "only whole steps count, and exactly 0.06 m/s is one" {
  (mm, steps) =
    each((500, 0), (559, 0), (560, 1), (620, 2), (800, 5), (441, 0), (440, -1), (350, -2))
  expect steps_from(rise(mm, 1000), 0.5) == steps
}

test "a speed isn't rounded into a step" {
  // These are 0.4405 and 0.5595 m/s.
  expect steps_from(rise(each(881, 1119), 2000), 0.5) == 0
}

test "each step is 5%, to the nearest 2.5 kg, and a tie goes to the larger" {
  (load, steps, change) = each<(Weight, Int, Kg)>(
    (100, 0, 0),
    (100, 1, 5),
    (100, 5, 25),
    (74.99, 1, 2.5),
    (75, 1, 5),
    (90, 3, 12.5),
  )

  expect change_for(load, steps) == change and change_for(load, -steps) == -change
}

test "a step changes even a light load by 2.5 kg" {
  load = each<Weight>(22.5, 0.01)
  expect change_for(load, 1) == 2.5 and change_for(load, -1) == -2.5
}

test "the most extreme lifts don't overflow" {
  expect change_for(1000, steps_from(rise(10_000, 1), 0.001)) == 8_333_300
  expect change_for(1000, steps_from(rise(1, 10_000_000_000_000), 10)) == -8300
}
