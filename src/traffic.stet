// How often a player passed near each cell of the world, in each build. A spot counts its own
// crossings, but only from its first incident on, so this supplies the ones before that. A pass
// counts in every cell that it comes near, so an incident's own cell has all that came near it.
import server/store
import ./datagram { Build }
import ./grid { Block, Cell, cells_per_layer, layers_per_tile }
import ./space { Radius }
import ./stride { Stride }

// New spots come from the builds that are still being played, so a tile drops its older counts.
const builds_kept = 3

type Layer = [u32; cells_per_layer]

// The store packs these rows. As one flat array it doesn't, and they take four times the memory.
data Counts { layers: [Layer; layers_per_tile] = [[0; cells_per_layer]; layers_per_tile] }

pub Counts is store.Row {
  version = 2

  fn upgrade(take old: CountsV1) -> Counts { Counts { layers: [old.cells, old.cells] } }
}

// These cells are as high as their tile, and counted only the paths that entered them.
data CountsV1 { cells: Layer = [0; cells_per_layer] }

pub CountsV1 is store.Row

// The key is a tile and a build.
pub type Traffic { counts: store.Table<(Int, Int, Int, Build), Counts> = store.Table() }

pub Traffic is store.Tables

pub fn Traffic.new() -> Traffic { Traffic {} }

pub fn Traffic.crossings(self, cell: Cell, build: Build) -> Size {
  (x, y, z) = cell.tile()
  counts = @counts.get((x, y, z, build)) else return 0
  counts.layers[cell.layer_in_tile()][cell.index_in_layer()]
}

// Returns the builds that have counts in a cell's tile.
pub fn Traffic.builds_near(self, cell: Cell) -> List<Build> {
  @counts.all().under(cell.tile()).keys().map(((_, _, _, build)) => build)
}

// Adds one to each cell. A row is slow to unpack, so its cells are done together.
pub fn Traffic.add_crossings(edit self, take cells: List<Cell>, build: Build) {
  while cells.first()?.tile() is some(tile) {
    (x, y, z) = tile
    key = (x, y, z, build)
    saved = @counts.get(key)
    is_new = saved is none
    var counts = saved else Counts {}
    for cell in cells {
      if cell.tile() == tile {
        counts.layers[cell.layer_in_tile()][cell.index_in_layer()] += 1
      }
    }

    cells.retain(cell => cell.tile() != tile)
    @counts.put(key, counts)
    if is_new {
      kept = @counts.all().under(tile).keys()
      if kept.size > builds_kept { @counts.remove(kept[0]) }
    }
  }
}

// Returns the cells near each of a string of points along a path. A path that's within half a
// radius of a cell is near it for over a third of one, so it can't slip by between two points.
fn blocks_along(path: Stride, radius: Radius) -> List<Block> {
  var blocks = path.points(spacing: radius / 3).map(point => grid.cells_near(point, radius))
  blocks.dedup()
  blocks
}

pub fn passes_near(path: Stride, cell: Cell, radius: Radius) -> Bool {
  blocks_along(path, radius).any(block => block.has(cell))
}

// The cells that a player has been counted in, and is still in or beside. Without these, a player
// that jitters at the edge of a cell's reach would cross it over and over.
pub data Footprints { counted: List<Cell> = [] }

pub Footprints is store.Row { removed = ["cells"] }

// Returns the cells of which this path is a new crossing.
pub fn Footprints.follow(edit self, path: Stride, radius: Radius) -> List<Cell> {
  known = @counted.size
  blocks = blocks_along(path, radius)
  for at, block in blocks {
    for x in block.first.x..=block.last.x {
      for y in block.first.y..=block.last.y {
        for layer in block.first.layer..=block.last.layer {
          cell = Cell { x, y, layer }
          if at == 0 or not blocks[at - 1].has(cell) { _ = @counted.push_unique(cell) }
        }
      }
    }
  }

  crossed = copy @counted[known..]
  here = grid.cell_of(path.to, radius)
  @counted.retain(cell => cell.is_beside(here))
  crossed
}
