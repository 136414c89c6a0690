// How often every cell of the world was crossed in each build. A spot counts its own crossings, but
// only from its first incident on, so this supplies the ones before that.
import server/store
import ./datagram { Build }
import ./grid { Cell, cells_per_tile }

// New spots come from the builds that are still being played, so a tile drops its older counts.
const builds_kept = 3

data Counts { cells: [u32; cells_per_tile] = [0; cells_per_tile] }

// The key is a tile and a build.
pub type Traffic { counts: store.Table<(Int, Int, Int, Build), Counts> = store.Table() }

pub Traffic is store.Tables

pub fn Traffic.new() -> Traffic { Traffic {} }

pub fn Traffic.crossings(self, cell: Cell, build: Build) -> Size {
  (x, y, layer) = cell.tile()
  counts = @counts.get((x, y, layer, build)) else return 0
  counts.cells[cell.index_in_tile()]
}

pub fn Traffic.add_crossing(edit self, cell: Cell, build: Build) {
  (x, y, layer) = cell.tile()
  key = (x, y, layer, build)
  index = cell.index_in_tile()
  if @counts.update(key, counts => { counts.cells[index] += 1 }) { return }

  var first = Counts {}
  first.cells[index] = 1
  @counts.insert(key, first)
  kept = @counts.all().under((x, y, layer)).keys()
  if kept.size > builds_kept { @counts.remove(kept[0]) }
}

// The cells that a player has been counted in, and is still in or beside. Without these, a player
// that jitters on the line between two cells would cross them over and over.
pub data Footprints { cells: List<Cell> = [] }

// Returns whether this is a new crossing of the cell.
pub fn Footprints.step_into(edit self, cell: Cell) -> Bool {
  @cells.retain(earlier => earlier.touches(cell))
  if @cells.has(cell) { return false }
  @cells.push(cell)
  true
}
