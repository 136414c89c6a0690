// Which spots WORST and FIXED list, and in what order.
import ./history { History, Minimums }
import ./spots { SpotId, Spots }

pub type Listing =
  | worst  // the spots that are neither fixed nor closed
  | fixed  // those that are fixed, even if they're closed

pub data Rank { id: SpotId, severity: F64 }

spec fn belongs(history: History, minimums: Minimums, listing: Listing) -> Bool {
  (history.status(minimums) is :fixed) == (listing is :fixed)
    and (listing is :fixed or history.closed_as_of is none)
}

fn Listing.has(self, history: History, minimums: Minimums) -> Bool {
  match self {
    :worst => not history.is_closed() and history.status(minimums) is not :fixed
    :fixed => history.status(minimums) is :fixed
  }
}

pub fn worst_first(spots: Spots, listing: Listing, minimums: Minimums) -> List<Rank> {
  // **WORST and FIXED.** Each has only the spots that belong in it, and has all of them.
  claim every rank in result {
    spots.histories.row(rank.id) is some(history)
      and belongs(history, minimums, listing)
      and rank.severity == history.severity()
  }

  claim every id: SpotId {
    if spots.histories.row(id) is some(history) and belongs(history, minimums, listing) {
      any rank in result { rank.id == id }
    }
  }

  // The worse of two comes first, or the older if they're as bad, and so none comes twice.
  claim every j in 0..result.size {
    every i in 0..j {
      result[i].severity > result[j].severity
        or (result[i].severity == result[j].severity and result[i].id < result[j].id)
    }
  }

  var ranks = List<Rank>()
  for row in spots.histories.all() {
    invariant every rank in ranks {
      not _rest.rows_left().has(rank.id) and not rank.severity.is_nan()
    }

    invariant every id: SpotId {
      if spots.histories.row(id) is some(seen)
          and not _rest.rows_left().has(id)
          and belongs(seen, minimums, listing) {
        any rank in ranks { rank.id == id }
      }
    }

    invariant every j in 0..ranks.size {
      every i in 0..j { ranks[i].id != ranks[j].id }
    }

    history = row.value()
    if listing.has(history, minimums) {
      ranks.push(Rank { id: row.key(), severity: history.severity() })
    }
  }

  ranks.sort_by(rank => (-rank.severity, rank.id))
  ranks
}
