// Cuts a wall's panels into tiles, whose lines fit in a word each way. Most panels are one tile.
import ./bitmap { Span }
import ./wall { Panel, Wall }

pub data Tile { panel: Size, x: Size, y: Size, width: Span, height: Span }

// A dot, by the index of its tile and its column and row there.
pub spec data Dot { tile: Int, x: Int, y: Int }

pub spec fn Dot.is_on(self, tiles: [Tile]) -> Bool {
  tiles.get(@tile) is some(tile) and 0 <= @x < tile.width and 0 <= @y < tile.height
}

// Returns each panel's tiles in turn, across and then down.
pub fn tiles_of(wall: Wall) -> List<Tile> {
  claim are_parts_of(result, wall.panels) and are_apart(result)
  claim every index, panel in wall.panels { cover(result, index, panel, panel.height) }

  var tiles = List<Tile>()
  for index, panel in wall.panels { tiles.extend(cut_panel(index, panel)) }
  tiles
}

fn cut_panel(index: Size, panel: Panel) -> List<Tile> {
  claim every tile in result { tile.panel == index and tile.is_part_of(panel) }
  claim are_apart(result) and cover(result, index, panel, panel.height)

  var tiles = List<Tile>()
  (right, bottom) = (panel.x + panel.width, panel.y + panel.height)
  for row in 0..panel.height.ceil_div(64) {
    invariant are_apart(tiles) and cover(tiles, index, panel, min(64 * row, panel.height))

    y = panel.y + 64 * row
    height = min(bottom - y, 64)
    for column in 0..panel.width.ceil_div(64) {
      spec left = min(panel.x + 64 * column, right)

      invariant every across in panel.x..left {
        every down in y..y + height { reach(tiles, index, across, down) }
      }

      invariant every tile in tiles {
        tile.panel == index
          and tile.is_part_of(panel)
          and (tile.y + tile.height <= y or tile.y == y and tile.x + tile.width <= left)
      }

      x = panel.x + 64 * column
      tile = Tile { panel: index, x, y, width: min(right - x, 64), height }
      tiles.push(tile)
    }
  }

  tiles
}

// Between them, these say that each of a panel's dots is in exactly one of its tiles.
spec fn are_parts_of(tiles: [Tile], panels: [Panel]) -> Bool {
  every tile in tiles {
    panels.get(tile.panel) is some(panel) and tile.is_part_of(panel)
  }
}

spec fn Tile.is_part_of(self, panel: Panel) -> Bool {
  panel.x <= @x
    and @x + @width <= panel.x + panel.width
    and panel.y <= @y
    and @y + @height <= panel.y + panel.height
}

spec fn are_apart(tiles: [Tile]) -> Bool {
  every j, later in tiles {
    every i in 0..j {
      tile = tiles[i]
      tile.panel < later.panel
        or tile.panel == later.panel
          and (tile.y + tile.height <= later.y or tile.x + tile.width <= later.x)
    }
  }
}

// The tiles have all of the panel's first `rows` rows.
spec fn cover(tiles: [Tile], index: Int, panel: Panel, rows: Int) -> Bool {
  every x in panel.x..panel.x + panel.width {
    every y in panel.y..panel.y + rows { reach(tiles, index, x, y) }
  }
}

spec fn reach(tiles: [Tile], panel: Int, x: Int, y: Int) -> Bool {
  any tile in tiles {
    tile.panel == panel and tile.x <= x < tile.x + tile.width and tile.y <= y < tile.y + tile.height
  }
}
