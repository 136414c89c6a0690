// Which spots WORST and FIXED list, and in what order.
import ./history { History, Minimums }
import ./spots { SpotId, Spots }

pub data Rank { id: SpotId, severity: F64 }

// FIXED has the spots that are fixed, even if they're closed. WORST has those that are neither.
spec fn belongs(history: History, minimums: Minimums, is_fixed: Bool) -> Bool {
  (history.status(minimums) is :fixed) == is_fixed and (is_fixed or history.closed_as_of is none)
}

// Lists the spots that are fixed, or those that are neither fixed nor closed, from the worst down.
pub fn worst_first(spots: Spots, minimums: Minimums, is_fixed: Bool) -> List<Rank> {
  // **WORST and FIXED.** Each has only the spots that belong in it, and has all of them.
  claim every rank in result {
    spots.histories.row(rank.id) is some(history)
      and belongs(history, minimums, is_fixed)
      and rank.severity == history.severity()
  }

  claim every id: SpotId {
    if spots.histories.row(id) is some(history) and belongs(history, minimums, is_fixed) {
      any rank in result { rank.id == id }
    }
  }

  // The worse of two comes first, or the older if they're as bad, and so none comes twice.
  claim every j in 0..result.size {
    every i in 0..j {
      result[i].severity > result[j].severity
        or (result[i].severity == result[j].severity and result[i].id < result[j].id)
    }
  }

  var ranks = List<Rank>()
  for row in spots.histories.all() {
    invariant every rank in ranks {
      not _rest.rows_left().has(rank.id) and not rank.severity.is_nan()
    }

    invariant every id: SpotId {
      if spots.histories.row(id) is some(seen)
          and not _rest.rows_left().has(id)
          and belongs(seen, minimums, is_fixed) {
        any rank in ranks { rank.id == id }
      }
    }

    invariant every j in 0..ranks.size {
      every i in 0..j { ranks[i].id != ranks[j].id }
    }

    history = row.value()
    if history.is_closed() and not is_fixed { continue }
    if (history.status(minimums) is :fixed) == is_fixed {
      ranks.push(Rank { id: row.key(), severity: history.severity() })
    }
  }

  ranks.sort_by(rank => (-rank.severity, rank.id))
  ranks
}
