import ./lift_set { Plan }
import ./log_line { Kind }
import ./steady

// Speeds are in millimeters per second.
fn lifted(load: Weight?, speeds: [Int], kind: Kind = :warmup) -> LiftSet {
  reps = speeds.map(steady.rep)
  LiftSet { lifter: 0, plan: Plan { kind, load }, stop_percent: 20, reps }
}

// These are on a line that reaches 0.5 m/s at 100 kg.
fn warmups() -> List<LiftSet> { [lifted(20, [1200, 1300]), lifted(60, [900, 850])] }

fn gym() -> Rack {
  Rack.new(20, plates.parse_stock("20x4,10x2,5x2,2.5x2") else panic("it's valid"))
}

fn outcome(
  sets: [LiftSet],
  target: Target = 0.5,
  cap: Weight = 200,
  jump: Weight = 100,
) -> (Kg, Limit)? {
  :load(next) = advise(sets, gym(), Goal { target, cap, jump }) else return none
  :line(_, limit) = next.basis else return none
  (next.loading.total, limit)
}

test "it suggests the load that should move at the target" {
  expect advise(warmups(), gym(), Goal { target: 0.5, cap: 200, jump: 100 }) == :load(Suggestion {
    loading: Loading { total: 100, side: [20, 20] },
    basis: :line(0.5, :target),
  })
}

test "it rounds down to the plates" { expect outcome(warmups(), target: 0.501) == (95, :target) }

test "it stops at the cap, or below it if that can't be loaded" {
  expect outcome(warmups(), cap: 90) == (90, :cap)
  expect outcome(warmups(), cap: 89.99) == (85, :cap)
}

test "it stays under the cap even if more has been lifted" {
  expect outcome(warmups(), cap: 40) == (40, :cap)
}

test "it adds no more than the jump to the heaviest set" {
  expect outcome(warmups(), jump: 20) == (80, :jump)
  expect outcome(warmups() + [lifted(70, [800])], jump: 20) == (90, :jump)
}

test "lazy sets and sets with no load don't bend the line" {
  other = each(lifted(20, [600]), lifted(none, [200]), lifted(none, [200], :work))
  expect outcome(warmups() + [other]) == (100, :target)
}

test "nor do work sets" {
  expect profile.warmup_points(warmups() + [lifted(90, [200], :work)])
    == profile.warmup_points(warmups())
}

test "it says why there's no suggestion" {
  goal = Goal { target: 0.5, cap: 200, jump: 20 }
  expect advise(warmups(), gym(), Goal { ..goal, cap: none }) == :needs_cap
  expect advise([lifted(20, [900]), lifted(20, [800])], gym(), goal) == :needs_warmups
  expect advise([lifted(20, [900]), lifted(40, [950])], gym(), goal) == :no_slowing
  expect advise(warmups(), gym(), Goal { ..goal, cap: 15 }) == :bar_is_too_heavy(:cap)
  expect advise(warmups(), gym(), Goal { ..goal, target: 1.4 }) == :bar_is_too_heavy(:target)
}

type Pace = Int where 1 <= it <= 3000

test "a suggestion is never expected to be slower than the target" (
  lifts: [(Weight, Pace)],
  goal: Goal,
) {
  sets = lifts.map(((load, speed)) => lifted(load, [speed]))
  if advise(sets, gym(), goal) is :load(next) {
    expect next.basis is :line(speed, _) and speed >= goal.target
  }
}

const usual = Goal { target: 0.5, cap: 200, jump: 20 }

fn after_work(load: Weight, speed: Int, goal: Goal = usual) -> Advice {
  advise([lifted(load, [speed], :work)], gym(), goal)
}

fn Advice.total(self) -> Weight? {
  if self is :load(next) { next.loading.total } else { none }
}

test "the best repetition of the latest work set with a load steers it" {
  earlier = warmups() + [lifted(60, [900], :work)]
  later = [lifted(40, [950]), lifted(none, [900], :work)]
  expect advise(earlier + [lifted(100, [330, 350, 310], :work)] + later, gym(), usual)
    == :load(Suggestion {
      loading: Loading { total: 90, side: [20, 10, 5] },
      basis: :work_set(3, 100, 0.35),
    })
}

test "after a work set, it's still rounded down to the plates" {
  // These plates make the multiples of 5 kg, up to 135.
  (load, speed, total) =
    each<(Weight, Int, Weight)>((70, 560, 70), (70, 440, 65), (72.5, 500, 70), (130, 800, 135))
  expect after_work(load, speed).total() == total
}

test "after a work set, it still needs a cap and stays under it" {
  expect after_work(100, 500, Goal { ..usual, cap: none }) == :needs_cap
  expect after_work(100, each(440, 500, 800), Goal { ..usual, cap: 94 }).total() == 90
}

test "the jump is from the work set, even if an earlier set was heavier" {
  sets = [lifted(120, [300], :work), lifted(100, [800], :work)]
  expect advise(sets, gym(), Goal { ..usual, jump: 5 }).total() == 105
  expect advise(sets, gym(), Goal { ..usual, jump: 1 }).total() == 100
}

test "there's no suggestion if a work set calls for less than the bar" {
  expect after_work(20, 440) == :bar_is_too_heavy(:target)
  expect after_work(100, 100, Goal { ..usual, target: 2 }) == :bar_is_too_heavy(:target)
  expect after_work(100, 500, Goal { ..usual, cap: 15 }) == :bar_is_too_heavy(:cap)
  expect after_work(15, 2000, Goal { ..usual, jump: 2 }) == :bar_is_too_heavy(:jump)
}
