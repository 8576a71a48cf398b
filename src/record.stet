// What a county remembers, whatever is undone or restarted: its hints and its best win.
import ./plan { Trade }

// `hints` counts all those that had been taken in the county by then.
pub data Win { trades: List<Trade>, hints: Size }

pub data Record { hints: Size, best: Win? }

pub const blank_record = Record { hints: 0, best: none }

// Whether `a` took fewer hints than `b`, or as many hints and fewer trades.
pub spec fn is_better(a: Win, b: Win) -> Bool {
  a.hints < b.hints or (a.hints == b.hints and a.trades.size < b.trades.size)
}

// Whether no hint has been forgotten, and any best win is still there or has been bettered.
pub spec fn keeps_record(before: Record, after: Record) -> Bool {
  after.hints >= before.hints
    and if before.best is some(was) {
      after.best is some(now) and (now == was or is_better(now, was))
    }
}

// Between equal wins, the earlier one stays.
pub fn Record.add_win(edit self, trades: [Trade]) {
  claim @hints == old @hints
  claim if old @best is some(was) and not is_better(Win { trades, hints: @hints }, was) {
    @best == was
  } else {
    @best == Win { trades, hints: @hints }
  }

  if @best is some(best) and (best.hints, best.trades.size) <= (@hints, trades.size) { return }
  @best = Win { trades, hints: @hints }
}
