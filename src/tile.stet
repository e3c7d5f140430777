// Cuts a wall's panels into tiles, whose lines fit in a word each way. Most panels are one tile.
import ./bitmap { Span }
import ./wall { Wall }

pub data Tile { panel: Size, x: Size, y: Size, width: Span, height: Span }

// A dot, by the index of its tile and its column and row there.
pub spec data Dot { tile: Int, x: Int, y: Int }

pub spec fn Dot.is_on(self, tiles: [Tile]) -> Bool {
  tiles.get(@tile) is some(tile) and 0 <= @x < tile.width and 0 <= @y < tile.height
}

// Returns each panel's tiles in turn, across and then down.
pub fn tiles_of(wall: Wall) -> List<Tile> {
  var tiles = List<Tile>()
  for index, panel in wall.panels {
    (right, bottom) = (panel.x + panel.width, panel.y + panel.height)
    for y in panel.y..bottom by 64 {
      for x in panel.x..right by 64 {
        (width, height) = (min(right - x, 64), min(bottom - y, 64))
        tiles.push(Tile { panel: index, x, y, width, height })
      }
    }
  }

  tiles
}
