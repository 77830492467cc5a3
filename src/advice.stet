// Chooses the next weight.
import ./motion { Speed }
import ./plates { Loading, Rack }
import ./profile
import ./weight { Kg, Weight }
import ./workout { LiftSet }

pub type Target = Speed where 0 < it <= 10

pub data Goal {
  // How fast the best repetition of a work set should be.
  target: Target,
  cap: Weight?,
  // The most to add to the heaviest load so far. A line through light warm-ups can be far out.
  jump: Weight,
}

// What keeps the suggestion from being heavier.
pub type Limit = target | cap | jump | plates

pub data Suggestion { loading: Loading, speed: Speed, limit: Limit }

pub type Advice =
  | load(Suggestion)
  | needs_cap
  | needs_warmups
  | no_slowing
  | bar_is_too_heavy(Limit)

pub fn advise(sets: [LiftSet], rack: Rack, goal: Goal) -> Advice {
  claim if result is :load(next) { plates.is_even(next.loading, rack.bar, rack.stock) }
  claim if result is :load(next) { goal.cap is some(most) and next.loading.total <= most }

  // With a cap and a line, it's the heaviest of the rack's loadings that's within all three limits.
  // There's none only if they all break one.
  spec warmups = profile.warmup_points(sets)
  claim if goal.cap is some(most) and warmups.size >= 2 and profile.fit(warmups) is some(line) {
    every loading in rack.loadings {
      if loading.total <= line.heaviest_at(goal.target, most)
          and is_within_jump(loading.total, sets, goal.jump) {
        result is :load(next) and next.loading.total >= loading.total
      }
    }
  }

  claim if result is :load(next) { is_within_jump(next.loading.total, sets, goal.jump) }

  // A setting is only given as the reason if the plates could have made more.
  claim if result is :load(next) and next.limit is :target | :cap | :jump {
    any loading in rack.loadings { loading.total > next.loading.total }
  }

  cap = goal.cap else return :needs_cap
  points = profile.warmup_points(sets)
  if points.size < 2 { return :needs_warmups }
  line = profile.fit(points) else return :no_slowing

  heaviest = sets.filter_map(set => set.plan.load).max() else panic("the warm-ups have loads")
  at_target = line.heaviest_at(goal.target, cap)
  allowed: Kg = min(at_target, heaviest + goal.jump)
  limit: Limit = if allowed == cap { :cap } else if allowed == at_target { :target } else { :jump }
  loading = rack.heaviest_up_to(allowed) else return :bar_is_too_heavy(limit)
  has_more = rack.loadings.any(other => other.total > loading.total)
  :load(Suggestion {
    loading,
    speed: line.speed_at(loading.total),
    limit: if has_more { limit } else { :plates },
  })
}

spec fn is_within_jump(total: Weight, sets: [LiftSet], jump: Weight) -> Bool {
  any set in sets {
    set.plan.load is some(load) and total.units <= load.units + jump.units
  }
}
