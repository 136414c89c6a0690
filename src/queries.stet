// Answers the requests that only read.
import ./history { Minimums }
import ./ranking { Listing }
import ./replies { area_line, closed_line, retest_line }
import ./request { Query, Rejection }
import ./retests
import ./spots { Spots }
import ./state { State }

pub fn answer(state: State, query: Query, minimums: Minimums, now: Moment) -> List<Text>
    fails Rejection {
  // WORST and FIXED have a line for each spot at the top of their ranking, in its order.
  claim if query is :worst(count) | :fixed(count) {
    spec listing: Listing = if query is :fixed(_) { :fixed } else { :worst }
    spec ranks = ranking.worst_first(state.spots, listing, minimums)
    succeeds
      and result.size == min(count, ranks.size)
      and every i, line in result { line.starts_with("spot {ranks[i].id} ") }
  }

  match query {
    :worst(count) => summaries(state.spots, :worst, count, minimums)
    :fixed(count) => summaries(state.spots, :fixed, count, minimums)
    :spot(id) => {
      history = state.spots.histories.get(id) else fail :missing
      replies.details(state.spots, id, history, minimums)
    }
    :untested(region, since) => state.coverage.untested(region, since, state.radius).map(area_line)
    :retests(build, count) => retests.due(state, build, count, minimums, now).map(retest_line)
    :closed => closed_spots(state.spots)
  }
}

fn summaries(spots: Spots, listing: Listing, count: Int, minimums: Minimums) -> List<Text> {
  ranking.worst_first(spots, listing, minimums).first_items(count).map(rank => {
    history = spots.histories.get(rank.id) else panic("it was just ranked")
    replies.summary(spots, rank.id, history, minimums)
  })
}

fn closed_spots(spots: Spots) -> List<Text> {
  var lines = List<Text>()
  for row in spots.histories.all() {
    if row.value().closed_as_of is some(build) { lines.push(closed_line(row.key(), build)) }
  }

  lines
}
