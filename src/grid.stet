// The grid on which travel is recorded. A cell is one and a half radii wide and half a radius high,
// which is as large as it can be if what passes near it is to be near everything in it.
import ./space { Point, Radius }

// A tile is a square of cells that's a radius high, so it never holds two floors.
const cells_per_side = 8
pub const cells_per_layer = cells_per_side * cells_per_side
pub const layers_per_tile = 2

pub data Cell { x: Int, y: Int, layer: Int }

pub type Tile = (Int, Int, Int)  // x, y and z

// A box of cells, which includes both of these corners.
pub data Block { first: Cell, last: Cell }

fn cell_width(radius: Radius) -> Int { radius * 3 / 2 }

pub fn tile_width(radius: Radius) -> Int { cells_per_side * cell_width(radius) }

pub fn cell_of(point: Point, radius: Radius) -> Cell { cell_beside(point, 0, radius) }

// Returns the cell that's `offset` centimeters from a point along every axis.
fn cell_beside(point: Point, offset: Int, radius: Radius) -> Cell {
  width = cell_width(radius)
  Cell {
    x: (point.x + offset).floor_div(width),
    y: (point.y + offset).floor_div(width),
    layer: ((point.z + offset) * layers_per_tile).floor_div(radius),
  }
}

// Returns the cells that are within half a radius of a point along every axis.
pub fn cells_near(point: Point, radius: Radius) -> Block {
  reach = (radius + 1) / 2
  Block { first: cell_beside(point, -reach, radius), last: cell_beside(point, reach, radius) }
}

// **Earlier crossings.** Wherever the grid's lines fall, a point counts in the cell of any incident
// within half a radius of it.
pub proof fn close_points_count(point: Point, incident: Point, radius: Radius) {
  require 4 * space.squared_distance(point, incident) <= radius * radius
  claim cells_near(point, radius).has(cell_of(incident, radius))

  prove 2 * (point.x - incident.x).abs() <= radius
  prove 2 * (point.y - incident.y).abs() <= radius
  prove 2 * (point.z - incident.z).abs() <= radius
}

// It never counts for an incident on another floor, or over three radii away.
pub proof fn only_near_points_count(point: Point, incident: Point, radius: Radius) {
  require cells_near(point, radius).has(cell_of(incident, radius))
  claim (point.z - incident.z).abs() <= radius
  claim space.squared_distance(point, incident) <= 9 * radius * radius

  prove (point.x - incident.x).abs() <= 2 * radius
  prove (point.y - incident.y).abs() <= 2 * radius
  prove (point.z - incident.z).abs() <= radius

  // The squares of those bounds add up to nine.
  prove (point.x - incident.x) * (point.x - incident.x) <= 4 * radius * radius
    and (point.y - incident.y) * (point.y - incident.y) <= 4 * radius * radius
    and (point.z - incident.z) * (point.z - incident.z) <= radius * radius
}

pub fn Block.has(self, cell: Cell) -> Bool {
  @first.x <= cell.x <= @last.x
    and @first.y <= cell.y <= @last.y
    and @first.layer <= cell.layer <= @last.layer
}

pub fn Cell.tile(self) -> Tile {
  (@x.floor_div(cells_per_side), @y.floor_div(cells_per_side), @layer.floor_div(layers_per_tile))
}

pub fn Cell.layer_in_tile(self) -> Int { @layer.floor_mod(layers_per_tile) }

pub fn Cell.index_in_layer(self) -> Int {
  @x.floor_mod(cells_per_side) * cells_per_side + @y.floor_mod(cells_per_side)
}

// Allows two radii of height, since a player may be jumping.
pub fn Cell.is_beside(self, other: Cell) -> Bool {
  (@x - other.x).abs() <= 1
    and (@y - other.y).abs() <= 1
    and (@layer - other.layer).abs() <= 2 * layers_per_tile
}
