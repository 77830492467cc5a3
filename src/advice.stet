// Chooses the next weight.
import ./lift_set { LiftSet }
import ./motion { Speed }
import ./plates { Loading, Rack }
import ./profile
import ./steering
import ./weight { Kg, Weight }

pub type Target = Speed where 0 < it <= 10

pub data Goal {
  // How fast the best repetition of a work set should be.
  target: Target,
  cap: Weight?,
  // The most to add to the last work set, or until then to the heaviest load so far. A line
  // through light warm-ups can be far out.
  jump: Weight,
}

// What keeps the suggestion from being heavier.
pub type Limit = target | cap | jump | plates

// What a suggestion was worked out from. Here and below, `at` is the place of the set that steers,
// among those that `advise` was given.
pub type Basis = line(predicted: Speed, Limit) | work_set(at: Size, load: Weight, best: Speed)

pub data Suggestion { loading: Loading, basis: Basis }

pub type Advice =
  | load(Suggestion)
  | needs_cap
  | needs_warmups
  | no_slowing
  | no_full_lift(at: Size)
  | bar_is_too_heavy(Limit)

// It comes from the latest work set that has a load, or from the line until there's one.
pub fn advise(sets: [LiftSet], rack: Rack, goal: Goal) -> Advice {
  claim if result is :load(next) { plates.is_even(next.loading, rack.bar, rack.stock) }
  claim if result is :load(next) { goal.cap is some(most) and next.loading.total <= most }

  // After a work set that was a step or more too slow, I'm never told to lift as much again. I'm
  // only told to go heavier if a repetition of it that wasn't short was a step or more too fast,
  // and by one jump at most.
  spec latest = sets.find_last_where(set => set.is_work_with_load())
  claim if latest is some(at) and sets[at].plan.load is some(load) and result is :load(next) {
    if sets[at].reps.all(
      rep => rep.is_short() or steering.is_too_slow_by(rep.timed, goal.target, 1)
    ) {
      next.loading.total < load
    }
  }

  claim if latest is some(at) and sets[at].plan.load is some(load) and result is :load(next) {
    if next.loading.total > load {
      sets[at].reps.any(
        rep => not rep.is_short() and steering.is_too_fast_by(rep.timed, goal.target, 1)
      ) and next.loading.total <= load + goal.jump
    }
  }

  // If all of its repetitions were short, nothing is suggested, whatever came before it.
  claim (result is :no_full_lift(_))
    == (goal.cap is not none and latest is some(at) and sets[at].reps.all(rep => rep.is_short()))

  claim if result is :no_full_lift(at) { latest == at }

  // With a cap and a full lift, it's the heaviest of the rack's loadings that the set's steps, the
  // jump and the cap allow. There's none only if they allow none.
  claim if goal.cap is some(most)
      and latest is some(at)
      and sets[at].plan.load is some(load)
      and sets[at].best_full() is some(best) {
    change = steering.change_for(load, steering.steps_from(best, goal.target))
    allowed = min(load.units + min(change.units, goal.jump.units), most.units)
    if result is :load(next) {
      next.basis == :work_set(at, load, best.speed())
        and next.loading.total.units <= allowed
        and every other in rack.loadings {
          other.total.units > allowed or other.total <= next.loading.total
        }
    } else {
      every loading in rack.loadings { loading.total.units > allowed }
    }
  }

  claim if latest is none and result is :load(next) { next.basis is :line(_, _) }

  // With a cap, a line and no work set, it's the heaviest of the rack's loadings that's within all
  // three limits. There's none only if they all break one.
  spec warmups = profile.warmup_points(sets)
  claim if goal.cap is some(most)
      and latest is none
      and warmups.size >= 2
      and profile.fit(warmups) is some(line) {
    every loading in rack.loadings {
      if loading.total <= line.heaviest_at(goal.target, most)
          and is_within_jump(loading.total, sets, goal.jump) {
        result is :load(next) and next.loading.total >= loading.total
      }
    }
  }

  claim if result is :load(next) { is_within_jump(next.loading.total, sets, goal.jump) }

  // A setting is only given as the reason if the plates could have made more.
  claim if result is :load(next) and next.basis is :line(_, :target | :cap | :jump) {
    any loading in rack.loadings { loading.total > next.loading.total }
  }

  cap = goal.cap else return :needs_cap
  if sets.find_last_where(set => set.is_work_with_load()) is some(at) {
    from_work_set(sets, at, rack, goal, cap)
  } else {
    from_warmups(sets, rack, goal, cap)
  }
}

// The weight is rounded down to the plates, so they can never undo a drop or add to a rise.
fn from_work_set(sets: [LiftSet], at: Size, rack: Rack, goal: Goal, cap: Weight) -> Advice {
  set = sets[at]
  load = set.plan.load else panic("only a set with a load steers")
  best = set.best_full() else return :no_full_lift(at)
  at_target: Kg = load + steering.change_for(load, steering.steps_from(best, goal.target))
  allowed: Kg = min(min(at_target, load + goal.jump), cap)
  loading =
    rack.heaviest_up_to(allowed) else return :bar_is_too_heavy(limit_for(allowed, cap, at_target))
  :load(Suggestion { loading, basis: :work_set(at, load, best.speed()) })
}

fn from_warmups(sets: [LiftSet], rack: Rack, goal: Goal, cap: Weight) -> Advice {
  points = profile.warmup_points(sets)
  if points.size < 2 { return :needs_warmups }
  line = profile.fit(points) else return :no_slowing

  heaviest = sets.filter_map(set => set.plan.load).max() else panic("the warm-ups have loads")
  at_target = line.heaviest_at(goal.target, cap)
  allowed: Kg = min(at_target, heaviest + goal.jump)
  limit = limit_for(allowed, cap, at_target)
  loading = rack.heaviest_up_to(allowed) else return :bar_is_too_heavy(limit)
  has_more = rack.loadings.any(other => other.total > loading.total)
  :load(Suggestion {
    loading,
    basis: :line(line.speed_at(loading.total), if has_more { limit } else { :plates }),
  })
}

fn limit_for(allowed: Kg, cap: Weight, at_target: Kg) -> Limit {
  if allowed == cap { :cap } else if allowed == at_target { :target } else { :jump }
}

spec fn is_within_jump(total: Weight, sets: [LiftSet], jump: Weight) -> Bool {
  any set in sets {
    set.plan.load is some(load) and total.units <= load.units + jump.units
  }
}
