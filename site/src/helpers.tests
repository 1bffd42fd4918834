import ./names
import ./tile { Tile }

pub fn named(name: Str) -> Tile {
  tile.all.first_where(it => names.of_tile(it) == name) else panic("no tile is called {name}")
}
