// Today's relationship between load and speed: a straight line through the warm-ups.
import ./lift_set { LiftSet }
import ./motion { Speed }
import ./weight { Kg, Weight }

pub data Point { load: Weight, speed: Speed }

// The fastest warm-up repetition at each load. A lifter can move slowly by choice but not quickly,
// so the fastest says the most.
pub fn warmup_points(sets: [LiftSet]) -> List<Point> {
  var fastest = Map<Weight, Point>()
  for set in sets {
    if set.plan.kind is not :warmup { continue }
    load = set.plan.load else continue
    speed = set.best().speed()
    edit point = fastest.get_or_insert(load, Point { load, speed })
    point.speed = max(point.speed, speed)
  }

  fastest.values()
}

// A least-squares line that slopes down. It's kept as exact sums, since with floats a line that
// meets the target at 100 kg could give 99.999, and lose a pair of plates.
pub type Profile {
  count: i128,
  load_sum: i128,
  speed_sum: i128,
  // The slope is -fall / spread.
  fall: i128,
  spread: i128,
} where count > 0 and fall > 0 and spread > 0

// Returns none unless the bar gets slower as it gets heavier, which takes two loads to show.
pub fn fit(points: [Point]) -> Profile? {
  count = i128(points.size)
  load_sum = points.sum(point => i128(point.load.units))
  speed_sum = points.sum(point => i128(point.speed.units))
  squares = points.sum(point => i128(point.load.units) * point.load.units)
  products = points.sum(point => i128(point.load.units) * point.speed.units)
  fall = load_sum * speed_sum - count * products
  if fall <= 0 { return none }

  Profile { count, load_sum, speed_sum, fall, spread: count * squares - load_sum * load_sum }
}

// It's negative for a load that's past where the line reaches zero.
pub fn Profile.speed_at(self, load: Kg) -> Speed {
  above_mean = @count * load.units - @load_sum
  Speed.units(Int((@speed_sum * @spread - @fall * above_mean) / (@count * @spread)))
}

// The heaviest load up to `most` that should still move at `target`, or 0 if there's none.
pub fn Profile.heaviest_at(self, target: Speed, most: Weight) -> Kg {
  speed_to_spare = @speed_sum - @count * target.units
  units = (@load_sum * @fall + speed_to_spare * @spread) / (@count * @fall)
  Kg.units(Int(max(min(units, i128(most.units)), 0)))
}
