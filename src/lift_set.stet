// One set: whose it is, what was on the bar, and its repetitions.
import ./log_line { Kind }
import ./motion { Rep, Rise, Time }
import ./roster { Who }
import ./slowdown { Percent }
import ./weight { Weight }

// What's on the bar. The load is none until the coach or the log gives one.
pub data Plan { kind: Kind = :warmup, load: Weight? = none }

pub fn Plan.load_text(self) -> Text {
  if @load is some(load) { "{weight.format(load)} kg" } else { "? kg" }
}

pub data LiftSet {
  lifter: Who,
  plan: Plan,
  stop_percent: Percent,
  reps: List<Rep>,
  // It's from an earlier day, whatever the clock says now. day.stet decides that.
  is_past: Bool = false,
} where reps.size > 0

// What was timed of each repetition.
pub fn LiftSet.timed(self) -> List<Rise> { @reps.map(rep => rep.timed) }

pub fn LiftSet.stop_call(self) -> Size? { slowdown.stop_call(@timed(), @stop_percent) }

pub fn LiftSet.best(self) -> Rise {
  claim @timed().has(result) and every rise in @timed() { slowdown.is_slower_by(rise, result, 0) }

  slowdown.running_best(@timed())[@reps.size - 1]
}

// The best of the repetitions that aren't short.
pub fn LiftSet.best_full(self) -> Rise? {
  claim if result is some(best) {
    (any rep in @reps { not rep.is_short() and rep.timed == best })
      and every rep in @reps { rep.is_short() or slowdown.is_slower_by(rep.timed, best, 0) }
  } else {
    every rep in @reps { rep.is_short() }
  }

  full = @reps.filter(rep => not rep.is_short())
  slowdown.running_best(full.map(rep => rep.timed)).last()
}

pub fn LiftSet.last_rep(self) -> Rep { @reps[@reps.size - 1] }

pub fn LiftSet.ended_at(self) -> Time { @last_rep().whole.end.time }

pub fn LiftSet.is_work_with_load(self) -> Bool { @plan.kind is :work and @plan.load is not none }
