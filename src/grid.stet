// The grid on which travel is recorded. A cell is a radius high, so it never holds two floors, and
// one and a half wide, so that about as many straight paths cross it as cross a spot.
import ./space { Point, Radius }

// A tile is a square of cells in one layer.
const cells_per_side = 8
pub const cells_per_tile = cells_per_side * cells_per_side

pub data Cell { x: Int, y: Int, layer: Int }

pub type Tile = (Int, Int, Int)  // x, y and layer

fn cell_width(radius: Radius) -> Int { radius * 3 / 2 }

pub fn tile_width(radius: Radius) -> Int { cells_per_side * cell_width(radius) }

pub fn cell_of(point: Point, radius: Radius) -> Cell {
  width = cell_width(radius)
  Cell {
    x: point.x.floor_div(width),
    y: point.y.floor_div(width),
    layer: point.z.floor_div(radius),
  }
}

pub fn Cell.tile(self) -> Tile {
  (@x.floor_div(cells_per_side), @y.floor_div(cells_per_side), @layer)
}

pub fn Cell.index_in_tile(self) -> Int {
  @x.floor_mod(cells_per_side) * cells_per_side + @y.floor_mod(cells_per_side)
}

pub fn Cell.touches(self, other: Cell) -> Bool {
  (@x - other.x).abs() <= 1 and (@y - other.y).abs() <= 1 and (@layer - other.layer).abs() <= 1
}
