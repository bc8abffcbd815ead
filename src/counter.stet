// What the grid needs from each way of counting tiles.
import ./edge { Edge, side }
import ./tally { Tally }

// Counts one tile after another, all with the same columns.
pub trait Counter {
  // Prepares some steps, with an edge for each tile.
  start_strip(edit self, strip: [Edge<side>])

  // Counts the *band* of tiles where some rows cross the strip that was started.
  count_band(edit self, rows: Edge<side>, strip: [Edge<side>], edit tally: Tally)
}
