// What the grid gives each way of counting tiles, and what it needs back.
import ./edge { Edge, side }
import ./lines { Lines }
import ./tally { Hits }

// A group of columns and some steps, prepared once for all the threads.
pub data Strip<lanes> {
  group: Size,  // which group of columns it has
  columns: read Edge<lanes>,
  column_squares: [[F32; lanes]],
  steps: List<Edge<side>>,  // for each tile of a band
  lines: read Lines,        // for each thread to copy
}

// One thread's working space for a strip. A *band* has the tiles where some rows cross the strip.
pub trait Counter {
  start_band(edit self, rows: Edge<side>)
  add_tile(edit self, tile: Size, rows: Edge<side>, steps: Edge<side>)

  // Adds the band's family counts to `hits`.
  finish_band(edit self, edit hits: [Hits])
}
