// The scatter of an open tile, with nothing to settle ties.
pub fn without_jitter(tile: Tile) -> Scatter {
  jitter = List.filled(tile.usable.size, u8(0))
  Scatter { radius: 1.5, spacing: Spacing(tile), jitter, thin_cells: none }
}
