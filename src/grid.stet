// A rectangle of readings, exactly as they were stored. Nothing can change one once it's made.

pub type Extent = Size where it >= 1

// In a scan, each row is a view and each column is a detector.
pub type Grid { pub readonly width: Extent, pub readonly rows: List<List<u16>> }
  claim @rows.size >= 1
  claim every row in @rows { row.size == @width }

pub fn Grid.new(width: Extent, take rows: List<List<u16>>) -> Grid {
  require rows.size >= 1, rows.all(row => row.size == width)

  claim result.width == width and result.rows == old rows

  Grid { width, rows }
}

pub fn Grid.height(self) -> Extent { @rows.size }
