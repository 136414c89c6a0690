// The trouble spots, which are numbered as they're found and last from one build to the next.
import server/store
import ./approach { Approach, Symptoms }
import ./datagram { Build }
import ./history { History, Tally }
import ./place { Place }
import ./replay
import ./space { Point, Radius }
import ./stride { Stride }

pub type SpotId = Int

// Spots are indexed by the cube that their center is in.
const bucket_radii = 16

type Bucket = (Int, Int, Int)

fn bucket_of(coordinate: Int, radius: Radius) -> Int { coordinate.floor_div(bucket_radii * radius) }

data PlaceIndexes { bucket: store.Index<Bucket> }

PlaceIndexes is store.Indexes<SpotId, Place> {
  fn add_keys(edit self, _id: SpotId, place: Place) {
    Point { x, y, z } = place.center
    radius = place.radius
    @bucket.add((bucket_of(x, radius), bucket_of(y, radius), bucket_of(z, radius)))
  }
}

pub type Spots {
  pub readonly places: store.Table<SpotId, Place, store.InMemory, PlaceIndexes> = store.Table(),
  pub readonly histories: store.Table<SpotId, History> = store.Table(),
  pub readonly symptoms: store.Table<SpotId, Symptoms> = store.Table(),
}

pub Spots is store.Tables

pub fn Spots.new() -> Spots { Spots {} }

pub spec fn Spots.tally(self, id: SpotId, build: Build) -> Tally {
  @histories.row(id)?.in_build(build) else Tally {}
}

spec fn Spots.has_same_other_tallies(self, before: Spots, id: SpotId, build: Build) -> Bool {
  @histories.differs_only_at(before.histories, id) and every other: Build {
    other == build or @tally(id, other) == before.tally(id, other)
  }
}

pub fn Spots.keeps_places_of(self, before: Spots) -> Bool {
  @places.all_changes(before.places, (_, earlier, later) => {
    old_place = earlier else return true
    new_place = later else return false
    new_place.center == old_place.center
      and new_place.radius == old_place.radius
      and new_place.lowest <= old_place.lowest
      and new_place.highest >= old_place.highest
  })
}

pub fn Spots.keeps_histories_of(self, before: Spots) -> Bool {
  @histories.all_changes(before.histories, (_, earlier, later) => {
    old_history = earlier else return true
    later is some(history) and history.keeps_counts_of(old_history)
  })
}

// Returns the buckets along one axis that are within a radius of the range between two coordinates.
fn buckets_around(a: Int, b: Int, radius: Radius) -> (Int, Int) {
  (bucket_of(min(a, b) - radius, radius), bucket_of(max(a, b) + radius, radius))
}

// Returns every spot that could cover a point between these two, and perhaps some others.
fn Spots.around(self, a: Point, b: Point, radius: Radius) -> List<(SpotId, Place)> {
  claim every (id, place) in result { @places.row(id) == place }

  (first_x, last_x) = buckets_around(a.x, b.x, radius)
  (first_y, last_y) = buckets_around(a.y, b.y, radius)
  (first_z, last_z) = buckets_around(a.z, b.z, radius)
  var found = List<(SpotId, Place)>()
  for x in first_x..=last_x {
    for y in first_y..=last_y {
      for z in first_z..=last_z {
        found.append(@places.all_with_key(it => it.bucket, (x, y, z)).to_list())
      }
    }
  }

  found
}

// The spot that an incident went to, and whether it's the first there.
pub data Placement { spot: SpotId, is_new: Bool }

// Adds an incident to the nearest spot that covers it, which is the older one in a tie, or else to
// a new spot. `earlier` is the number of crossings that a new one begins with.
pub fn Spots.add_incident(
  edit self,
  point: Point,
  build: Build,
  radius: Radius,
  earlier: Size = 0,
) -> Placement {
  spec before = (old self).tally(result.spot, build)

  // One spot gains one incident, in this build.
  claim @tally(result.spot, build).incidents == before.incidents + 1
    and @tally(result.spot, build).clean == before.clean
    and @tally(result.spot, build).replays == before.replays
    and @has_same_other_tallies(old self, result.spot, build)

  claim result.is_new == ((old @places).row(result.spot) is none)

  // **Floors.** That spot is near it, and the heights that the claim on Place limits now span it.
  claim @places.row(result.spot) is some(place)
    and place.covers(point)
    and place.lowest <= point.z <= place.highest
    and place.radius == ((old @places).row(result.spot)?.radius else radius)

  covering = @around(point, point, radius).filter(((_, place)) => place.covers(point))
  nearest = covering.min_by(((id, place)) => (space.squared_distance(place.center, point), id))
  if nearest is some((id, _)) {
    _ = @places.update(id, place => place.admit(point))
    @edit_history(id, history => history.add_incident(build))
    return Placement { spot: id, is_new: false }
  }

  id = @places.size() + 1
  @places.insert(id, Place(point, radius))
  @histories.insert(id, History(build, earlier))
  Placement { spot: id, is_new: true }
}

pub fn Spots.add_approach(edit self, id: SpotId, approach: Approach) {
  if @symptoms.update(id, symptoms => symptoms.add(approach)) { return }
  @symptoms.insert(id, Symptoms { kinds: [approach.kind], approach })
}

// Lends a spot's symptoms, since a copy would have all the steps of its approach.
pub fn Spots.read_symptoms<R: Owned>(self, id: SpotId, look: fn(Symptoms) -> R) -> R {
  @symptoms.read(id, look) else panic("every spot has symptoms")
}

// Returns the spots that a stride enters from outside, even if it also leaves them.
pub fn Spots.entered_by(self, stride: Stride, radius: Radius) -> List<(SpotId, Place)> {
  // **Floors.** A stride that stays over a radius above or below any of a spot's incidents doesn't
  // enter it.
  claim every (id, place) in result {
    @places.row(id) == place
      and not place.covers(stride.from)
      and min(stride.from.z, stride.to.z) - place.lowest <= place.radius
      and place.highest - max(stride.from.z, stride.to.z) <= place.radius
  }

  @around(stride.from, stride.to, radius)
    .filter(((_, place)) => { not place.covers(stride.from) and reaches(stride, place) })
}

fn reaches(stride: Stride, place: Place) -> Bool {
  claim if result {
    min(stride.from.z, stride.to.z) - place.lowest <= place.radius
      and place.highest - max(stride.from.z, stride.to.z) <= place.radius
  }

  nearest = stride.nearest_to(place.center)
  if place.covers(stride.to) or place.covers(nearest) { return true }

  // On a slope, the nearest point can be too high or low for the spot, and another be inside it.
  height = nearest.z.clamp(place.highest - place.radius, place.lowest + place.radius)
  stride.at_height(height) is some(point) and place.covers(point)
}

// Claims use this in place of is_replayed_by, whose panic a proof would have to rule out.
pub spec fn Spots.has_approach_along(self, id: SpotId, path: Stride, radius: Radius) -> Bool {
  @symptoms.row(id) is some(symptoms) and replay.repeats(path, symptoms.approach, radius)
}

pub fn Spots.is_replayed_by(self, id: SpotId, path: Stride, radius: Radius) -> Bool {
  claim result == @has_approach_along(id, path, radius)

  @read_symptoms(id, symptoms => replay.repeats(path, symptoms.approach, radius))
}

pub fn Spots.add_clean_crossing(edit self, id: SpotId, build: Build, is_replay: Bool = false) {
  spec before = (old self).tally(id, build)
  spec replays = before.replays + if is_replay { 1 } else { 0 }

  claim @tally(id, build) == Tally { ..before, clean: before.clean + 1, replays }
    and @has_same_other_tallies(old self, id, build)

  @edit_history(id, history => history.add_clean_crossing(build, is_replay))
}

pub fn Spots.add_earlier_crossings(edit self, id: SpotId, build: Build, count: Size) {
  spec before = (old self).tally(id, build)

  claim @tally(id, build) == Tally { ..before, earlier: before.earlier + count }
    and @has_same_other_tallies(old self, id, build)

  @edit_history(id, history => history.add_earlier_crossings(build, count))
}

pub fn Spots.add_cut_short_crossing(edit self, id: SpotId, build: Build) {
  spec before = (old self).tally(id, build)

  claim @tally(id, build) == Tally { ..before, cut_short: before.cut_short + 1 }
    and @has_same_other_tallies(old self, id, build)

  @edit_history(id, history => history.add_cut_short_crossing(build))
}

pub fn Spots.close(edit self, id: SpotId, build: Build) {
  @edit_history(id, history => history.close(build))
}

pub fn Spots.reopen(edit self, id: SpotId) { @edit_history(id, history => history.reopen()) }

fn Spots.edit_history(edit self, id: SpotId, change: fn(edit History)) {
  if not @histories.update(id, change) { panic("every spot has a history") }
}
