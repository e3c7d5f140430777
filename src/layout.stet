// Says which of the planner's blocks stand for which dots of the wall.
import ./matrix { Shape, block_height, block_width, one_block }
import ./tile { Tile }

// Where a tile's matrix is among the blocks.
pub data Grid { panel: u32, first_block: u32, shape: Shape }

pub inline fn Grid.size(self) -> Size { @shape.across * @shape.down }

pub spec fn Grid.end_block(self) -> Int { @first_block + @size() }

// The dots of the wall that a block stands for.
pub data Place { panel: Size, x: Size, y: Size, width: u8, height: u8 }

pub type Layout {
  pub readonly tiles: ProofOnly<List<Tile>>,
  pub readonly grids: List<Grid>,    // One for each tile.
  pub readonly places: List<Place>,  // One for each block.
}
  claim @grids.size == @tiles.size and every i, grid in @grids { grid.panel == @tiles[i].panel }
  claim are_in_order(@grids, @places.size)
  claim every i, grid in @grids { grid.covers(@tiles[i], @places) }

// The grid's blocks cut up the tile, across and then down.
pub spec fn Grid.covers(self, tile: Tile, places: [Place]) -> Bool {
  tile.width <= 32 * @shape.across
    and tile.height <= 16 * @shape.down
    and @end_block() <= places.size
    and every block in @first_block..@end_block() {
      places[block].is_part_of(tile, @shape, block - @first_block)
    }
}

pub spec fn Place.is_part_of(self, tile: Tile, shape: Shape, block: Int) -> Bool {
  (x, y) = if shape.across == 2 { (block % 2 * 32, block / 2 * 16) } else { (0, block * 16) }
  @x == tile.x + x
    and @y == tile.y + y
    and @width == min(tile.width - x, 32)
    and @height == min(tile.height - y, 16)
}

// No two tiles share a block.
spec fn are_in_order(grids: [Grid], block_count: Int) -> Bool {
  every j, grid in grids {
    grid.end_block() <= block_count and every i in 0..j { grids[i].end_block() <= grid.first_block }
  }
}

pub spec fn Layout.puts(self, tile: Int, first_block: Int, shape: Shape) -> Bool {
  @grids.get(tile) is some(grid) and grid.first_block == first_block and grid.shape == shape
}

pub fn Layout.new(tiles: [Tile]) -> Layout {
  claim result.tiles == tiles

  var grids = List<Grid>(), places = List<Place>()
  for tile in tiles { grids.push(lay_out(tile, edit places)) }

  Layout { tiles: proof_only(tiles), grids, places }
}

// Adds the places of a tile's blocks.
fn lay_out(tile: Tile, edit places: List<Place>) -> Grid {
  claim result.first_block == (old places).size and result.end_block() == places.size
  claim (old places).is_prefix_of(places) and result.covers(tile, places)

  first_block = u32(places.size)
  shape = Shape {
    across: tile.width.ceil_div(block_width),
    down: tile.height.ceil_div(block_height),
  }

  for block in 0..shape.across * shape.down {
    (x, y) = (block % shape.across * block_width, block / shape.across * block_height)
    (width, height) = (u8(min(tile.width - x, block_width)), u8(min(tile.height - y, block_height)))
    places.push(Place { panel: tile.panel, x: tile.x + x, y: tile.y + y, width, height })
  }

  Grid { panel: u32(tile.panel), first_block, shape }
}

// Returns true if each panel is a single block, so that it, its tile and its block have one number.
pub fn Layout.has_block_panels(self) -> Bool {
  @places.size == @grids.size and every i, grid in @grids {
    grid.panel == i and grid.first_block == i and grid.shape == one_block
  }
}
