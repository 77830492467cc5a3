// The weights that can be put on the bar, with the same plates on each side.
import ./weight { Kg, Weight }

// How many plates of one weight the gym has. These are single plates, and not pairs.
pub data Plates { weight: Weight, count: u8 }

// `side` is the plates for one end of the bar, heaviest first.
pub data Loading { total: Weight, side: List<Weight> }

// Putting `side` on both ends gives the total, and takes no more of any plate than there are.
pub spec fn is_even(loading: Loading, bar: Weight, stock: [Plates]) -> Bool {
  loading.total.units == bar.units + 2 * loading.side.sum(plate => plate.units)
    and every plate: Weight {
      2 * loading.side.count(each => each == plate) <= owned(stock, plate)
    }
}

spec fn owned(stock: [Plates], plate: Weight) -> Int {
  claim result >= 0

  stock.sum(plates => if plates.weight == plate { Int(plates.count) } else { 0 })
}

pub type Rack {
  pub readonly bar: Weight,
  pub readonly stock: List<Plates>,
  // One way to load each total that can be reached.
  pub readonly loadings: List<Loading>,
}
  claim every loading in @loadings { is_even(loading, @bar, @stock) }

pub fn Rack.new(bar: Weight, stock: [Plates]) -> Rack {
  claim result.bar == bar and result.stock == stock

  // Taking the heaviest plate that fits would miss some totals, so every total is tried.
  var by_total = Map<Weight, Loading>()
  by_total[bar] = Loading { total: bar, side: [] }
  for at, plates in stock {
    invariant every _, loading in by_total { is_even(loading, bar, stock[..at]) }

    prove every plate: Weight {
      owned(stock[..at + 1], plate)
        == owned(stock[..at], plate) + if plates.weight == plate { Int(plates.count) } else { 0 }
    }

    for base in by_total.values() {
      invariant every _, loading in by_total { is_even(loading, bar, stock[..at + 1]) }

      for pairs in 1..Int(plates.count) / 2 + 1 {
        loading = with_pairs(base, plates.weight, pairs) else break
        if by_total.get(loading.total) is some(known) and known.side.size <= loading.side.size {
          continue
        }

        by_total[loading.total] = loading
      }
    }
  }

  Rack { bar, stock, loadings: by_total.values() }
}

// Returns none if that would be more than any bar holds.
fn with_pairs(base: Loading, plate: Weight, pairs: Size) -> Loading? {
  claim if result is some(loading) {
    loading.total.units - 2 * loading.side.sum(each => each.units)
      == base.total.units - 2 * base.side.sum(each => each.units)
  }

  claim if result is some(loading) {
    every kind: Weight {
      loading.side.count(each => each == kind)
        == base.side.count(each => each == kind) + if kind == plate { pairs } else { 0 }
    }
  }

  total = try Weight.of(base.total + plate * (2 * pairs))
  Loading { total, side: base.side + List.filled(pairs, plate) }
}

pub fn Rack.heaviest_up_to(self, limit: Kg) -> Loading? {
  claim if result is some(chosen) { chosen.total <= limit and is_even(chosen, @bar, @stock) }
  claim every loading in @loadings {
    if loading.total <= limit { result is some(chosen) and chosen.total >= loading.total }
  }

  @loadings.filter(loading => loading.total <= limit).max_by(loading => loading.total)
}

// Reads a list such as "20x4,10x2,2.5x2", which is four plates of 20 kg and two of each of the
// rest.
pub fn parse_stock(text: Str) -> List<Plates>? {
  var stock = List<Plates>()
  for item in text.split(',') {
    (kilograms, count) = item.trim().cut('x')
    stock.push(Plates {
      weight: try weight.parse(kilograms),
      count: try u8.of(try (try count).to_int()),
    })
  }

  stock.sort_by(plates => -plates.weight.units)
  stock
}
