// Which spots WORST and FIXED list, and in what order.
import ./history { Minimums }
import ./spots { SpotId, Spots }

pub data Rank { id: SpotId, severity: F64 }

// Lists the spots that are fixed, or those that aren't, from the worst down.
pub fn worst_first(spots: Spots, minimums: Minimums, is_fixed: Bool) -> List<Rank> {
  // **WORST and FIXED.** Each has only the spots with its status, and has all of them.
  claim every rank in result {
    spots.histories.row(rank.id) is some(history)
      and (history.status(minimums) is :fixed) == is_fixed
      and rank.severity == history.severity()
  }

  claim every id: SpotId {
    if spots.histories.row(id) is some(history)
        and (history.status(minimums) is :fixed) == is_fixed {
      any rank in result { rank.id == id }
    }
  }

  // The worse of two comes first, or the older if they're as bad, and so none comes twice.
  claim every j in 0..result.size {
    every i in 0..j {
      result[i].severity > result[j].severity
        or (result[i].severity == result[j].severity and result[i].id < result[j].id)
    }
  }

  var ranks = List<Rank>()
  for row in spots.histories.all() {
    invariant every rank in ranks {
      not _rest.rows_left().has(rank.id) and not rank.severity.is_nan()
    }

    invariant every id: SpotId {
      if spots.histories.row(id) is some(seen)
          and not _rest.rows_left().has(id)
          and (seen.status(minimums) is :fixed) == is_fixed {
        any rank in ranks { rank.id == id }
      }
    }

    invariant every j in 0..ranks.size {
      every i in 0..j { ranks[i].id != ranks[j].id }
    }

    history = row.value()
    if (history.status(minimums) is :fixed) == is_fixed {
      ranks.push(Rank { id: row.key(), severity: history.severity() })
    }
  }

  ranks.sort_by(rank => (-rank.severity, rank.id))
  ranks
}
