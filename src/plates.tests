fn rack_of(text: Str) -> Rack {
  Rack.new(20, parse_stock(text) else panic("it's a list of plates"))
}

fn side_for(text: Str, limit: Kg) -> List<Weight>? { rack_of(text).heaviest_up_to(limit)?.side }

test "a weight is rounded down to what the plates allow" {
  expect rack_of("20x4,5x2,1.25x2").heaviest_up_to(109.99)
    == Loading { total: 102.5, side: [20, 20, 1.25] }
}

test "the empty bar is the lightest load" {
  expect rack_of("20x2").heaviest_up_to(20) == Loading { total: 20, side: [] }
  expect rack_of("20x2").heaviest_up_to(19.99) is none
}

test "an odd plate is never used" {
  expect rack_of("20x3,10x1").heaviest_up_to(1000) == Loading { total: 60, side: [20] }
}

test "it finds a total that the heaviest plate would spoil" {
  expect side_for("25x2,20x2,15x2", 90) == [20, 15]
}

test "it uses few plates, heaviest first" { expect side_for("5x8,10x4,20x2", 70) == [20, 5] }

test "a bad list of plates is refused" {
  expect parse_stock(each("", "20", "20x", "x2", "0x2", "20x-2", "20x2,", "20x2.5", "20x256"))
    is none
}

// Tries every choice of pairs.
fn all_totals(so_far: Kg, stock: [Plates]) -> List<Kg> {
  plates = stock.first() else return [so_far]
  var totals = List<Kg>()
  for used in 0..=Int(plates.count) by 2 {
    totals.append(all_totals(so_far + plates.weight * used, stock[1..]))
  }

  totals
}

type Quarters = Int where 1 <= it <= 100
type Few = u8 where it <= 7
type Limit = Int where 0 <= it <= 400

test "no even loading is missed" (kinds: [(Quarters, Few); 4], limit: Limit) {
  stock = kinds.map(((quarters, count)) => Plates { weight: Kg.units(25 * quarters), count })
  most = Kg.units(100 * limit)
  expected = all_totals(20, stock).filter(total => total <= most).max()
  expect Rack.new(20, stock).heaviest_up_to(most)?.total == expected
}
