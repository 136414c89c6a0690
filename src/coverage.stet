// Where anybody has been, by tile, and so where nobody has.
import server/store
import ./datagram { Build }
import ./grid { Tile }
import ./space { Coordinate, Point, Radius }

// The heights keep a visit to one floor from passing for the next, which may begin in this layer.
data Visits { newest_build: Build, lowest: Coordinate, highest: Coordinate }

fn Visits.includes(self, other: Visits) -> Bool {
  @newest_build >= other.newest_build and @lowest <= other.lowest and @highest >= other.highest
}

pub type Coverage { tiles: store.Table<Tile, Visits> = store.Table() }

pub Coverage is store.Tables

pub fn Coverage.new() -> Coverage { Coverage {} }

pub fn Coverage.keeps_visits_of(self, before: Coverage) -> Bool {
  @tiles.all_changes(before.tiles, (_, earlier, later) => {
    old_visits = earlier else return true
    later is some(visits) and visits.includes(old_visits)
  })
}

// A part of the world to look in. It includes its top, but not its far edges in x and y.
pub data Region { from: Point, to: Point } where from.x < to.x and from.y < to.y and from.z <= to.z

// A rectangle on the ground, which doesn't include its far edges.
pub data Area { from_x: Int, from_y: Int, to_x: Int, to_y: Int }

pub fn Area.size(self) -> Int { (@to_x - @from_x) * (@to_y - @from_y) }

// Takes two opposite corners in any order. Returns none if there's no ground between them.
pub fn region_between(a: Point, b: Point) -> Region? {
  if a.x == b.x or a.y == b.y { return none }
  Region {
    from: Point { x: min(a.x, b.x), y: min(a.y, b.y), z: min(a.z, b.z) },
    to: Point { x: max(a.x, b.x), y: max(a.y, b.y), z: max(a.z, b.z) },
  }
}

pub fn Coverage.add_visit(edit self, point: Point, build: Build, radius: Radius) {
  spec key = grid.cell_of(point, radius).tile()
  spec visit = Visits { newest_build: build, lowest: point.z, highest: point.z }
  spec was = (old @tiles).row(key) else visit

  // One tile gains this visit, and no other height or build.
  claim @tiles.differs_only_at(old @tiles, key)
  claim @tiles.row(key) is some(now)
    and now.newest_build == max(was.newest_build, build)
    and now.lowest == min(was.lowest, point.z)
    and now.highest == max(was.highest, point.z)

  tile = grid.cell_of(point, radius).tile()
  before = @tiles.get(tile) else return @tiles.insert(tile, Visits {
    newest_build: build,
    lowest: point.z,
    highest: point.z,
  })

  after = Visits {
    newest_build: max(before.newest_build, build),
    lowest: min(before.lowest, point.z),
    highest: max(before.highest, point.z),
  }

  if after != before { @tiles.put(tile, after) }
}

// Returns the parts of a region that nobody has visited in build `since` or a newer one, largest
// first. It sweeps along x, a column of tiles at a time, and an area grows for as long as the next
// column has the same gap.
pub fn Coverage.untested(self, region: Region, since: Build, radius: Radius) -> List<Area> {
  width = grid.tile_width(radius)
  var areas = List<Area>(), growing = Map<(Int, Int), Size>()
  for column in region.from.x.floor_div(width)..region.to.x.ceil_div(width) {
    from_x = max(column * width, region.from.x)
    to_x = min((column + 1) * width, region.to.x)
    var grown = Map<(Int, Int), Size>()
    for (from_y, to_y) in @gaps_in_column(column, region, since, width) {
      index = growing.get((from_y, to_y)) else areas.size
      if index == areas.size { areas.push(Area { from_x, from_y, to_x, to_y }) }
      areas[index].to_x = to_x
      grown[(from_y, to_y)] = index
    }

    growing = grown
  }

  areas.sort_by_int(area => -area.size())
  areas
}

// Returns the ranges of y that are untested.
fn Coverage.gaps_in_column(
  self,
  column: Int,
  region: Region,
  since: Build,
  width: Int,
) -> List<(Int, Int)> {
  first = (column, region.from.y.floor_div(width))
  last = (column, (region.to.y - 1).floor_div(width))
  var gaps = List<(Int, Int)>(), start: Int = region.from.y
  for tile in @tiles.all().from(first).through(last) {
    Visits { newest_build, lowest, highest } = tile.value()
    if newest_build < since or highest < region.from.z or lowest > region.to.z { continue }

    (_, row, _) = tile.key()
    if start < row * width { gaps.push((start, row * width)) }
    start = (row + 1) * width
  }

  if start < region.to.y { gaps.push((start, region.to.y)) }
  gaps
}
