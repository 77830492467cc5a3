// A bar for each repetition of a set, as tall as its share of the set's best speed.
import extra/tui { Color, Frame, Style }
import ./lift_set { LiftSet }
import ./motion { Rise }
import ./slowdown { Percent }

const eighths = [" ", "▁", "▂", "▃", "▄", "▅", "▆", "▇", "█"]

// A slot holds a bar and the gap after it. The narrowest has room for a label such as "0.62".
const narrowest_slot = 5

// Leaving room for a usual set stops the bars from moving at each repetition.
const fewest_slots = 6

const label_rows = 2

pub fn color_for(percent_lost: Int, stop_percent: Percent) -> Color {
  if percent_lost >= stop_percent {
    :red
  } else if 2 * percent_lost >= stop_percent {
    :yellow
  } else {
    :green
  }
}

// If they don't all fit, it draws the latest.
pub fn draw(edit frame: Frame, set: LiftSet) {
  rows = frame.rows - label_rows
  if rows < 1 { return }

  slot = max(frame.columns / max(set.reps.size, fewest_slots), narrowest_slot)
  first = max(set.reps.size - frame.columns / slot, 0)
  timed = set.timed()
  bests = slowdown.running_best(timed)
  best = set.best()

  // The line steps up with each new best, since a repetition is judged by those before it.
  for column in 0..frame.columns {
    best_then = bests[min(first + column / slot, bests.size - 1)]
    level = share(best_then, best, 8 * rows * (100 - set.stop_percent)) / 100
    mark = match level % 8 {
      0..=2 => "▁"
      3..=5 => "─"
      else => "▔"
    }

    frame.put(column, rows - 1 - level / 8, mark, Style { color: :red })
  }

  for at in first..set.reps.size {
    (rise, left, width) = (timed[at], (at - first) * slot, slot - 1 - slot / 10)
    lost = slowdown.percent_lost(rise, bests[at])
    style = Style { color: color_for(lost, set.stop_percent) }
    level = max(share(rise, best, 8 * rows), 1)
    for row in 0..level.ceil_div(8) {
      frame.put(left, rows - 1 - row, eighths[min(level - 8 * row, 8)].repeat(width), style)
    }

    loss = if rise == best { "best" } else if lost > 0 { "-{lost}%" } else { "" }
    indent = left + (width - 4) / 2
    frame.put(indent, rows, motion.format(rise.speed()), Style { bold: true })
    frame.put(indent, rows + 1, loss.pad_start(4), style)
  }
}

// Scales `whole` by the speed of `rise` over that of `best`.
fn share(rise: Rise, best: Rise, whole: Int) -> Int {
  Int(i128(rise.distance() * best.duration()) * whole / (best.distance() * rise.duration()))
}
