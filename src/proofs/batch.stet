// What each stage of batch.stet holds, in the terms of column.stet.
part of batch

spec fn team_in(slots: [Batters], k: Column) -> Team {
  opaque

  require slots.size == lineup_size
  claim every slot in 0..lineup_size { identical(result[slot], batter_in(slots[slot], k)) }

  var team = [[0.0; Outcome.all.size]; lineup_size]
  for slot in 0..lineup_size { team[slot] = batter_in(slots[slot], k) }
  team
}

spec fn has_swaps(slots: Slots, team: Team, swaps: [Swap]) -> Bool {
  every k in 0..width {
    every slot in 0..lineup_size {
      every outcome in 0..Outcome.all.size {
        identical(slots[slot][outcome][k], team_for(team, swaps, k)[slot][outcome])
      }
    }
  }
}

spec fn is_safe_of(slots: Slots, safe: BySlot) -> Bool {
  every k in 0..width {
    every slot in 0..lineup_size {
      identical(safe[slot][k], column.safe(team_in(slots, k)[slot]))
    }
  }
}

spec fn are_outs_by(slots: Slots, batters: Int, by_outs: ByOuts) -> Bool {
  0 <= batters <= lineup_size and every k in 0..width {
    every outs in 0..=lineup_size {
      identical(by_outs[outs][k], column.outs_by(team_in(slots, k), batters, outs))
    }
  }
}

// This slot's turn is counted in the items above `outs`, and in that one only if he's safe.
spec fn is_partway(slots: Slots, slot: Slot, outs: Int, by_outs: ByOuts) -> Bool {
  every k in 0..width {
    every n in 0..=lineup_size {
      team = team_in(slots, k)
      before = column.outs_by(team, slot, n)
      if n > outs {
        identical(by_outs[n][k], column.outs_by(team, slot + 1, n))
      } else if n == outs and n <= slot {
        identical(by_outs[n][k], before * column.safe(team[slot]))
      } else {
        identical(by_outs[n][k], before)
      }
    }
  }
}

// The items from `first` on are right for a game of this many outs.
spec fn is_first_up(slots: Slots, last_out: Int, first_up: FirstUp, first: Int) -> Bool {
  every k in 0..width {
    every n in 0..first_up.size {
      n < first or identical(first_up[n][k], column.first_up(team_in(slots, k), last_out - n))
    }
  }
}

// The first `moved` items are for the next slot. Those that no later slot needs are left out.
spec fn is_up(slots: Slots, innings: Innings, slot: Int, up: BySlot, moved: Int) -> Bool {
  slot >= 0 and every k in 0..width {
    every n in 0..lineup_size - slot {
      batter = slot + Int(n < moved and n + slot < lineup_size - 1)
      identical(up[n][k], column.up(team_in(slots, k), batter, outs_per_inning * (innings - 1) - n))
    }
  }
}

spec fn are_leadoffs(slots: [Batters], innings: Innings, leadoffs: BySlot) -> Bool {
  slots.size == lineup_size and every k in 0..width {
    every slot in 0..lineup_size {
      identical(leadoffs[slot][k], column.leadoffs(team_in(slots, k), innings, slot))
    }
  }
}

spec fn are_turns_of(slots: [Batters], innings: Innings, turns: Turns) -> Bool {
  are_leadoffs(slots, innings, turns.leadoffs) and every k in 0..width {
    every outs in 0..outs_per_inning {
      due = outs_per_inning * (innings - 1) + outs + 1
      identical(turns.first_up[outs][k], column.first_up(team_in(slots, k), due))
    }
  }
}

spec fn is_progress(
  slots: [Batters],
  innings: Innings,
  batters: Int,
  situations: wide.Situations,
  going: Wide,
  runs: Wide,
) -> Bool {
  slots.size == lineup_size and every k in 0..width {
    progress = column.progress(team_in(slots, k), innings, batters)
    identical(situations_in(situations, k), progress.situations)
      and identical(going[k], progress.going)
      and identical(runs[k], progress.runs)
  }
}
