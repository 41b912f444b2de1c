// A rectangle of readings, exactly as they were stored. Nothing can change one once it's made.
import parallel

pub type Extent = Size where it >= 1

// In a scan, each row is a view and each column is a detector.
pub type Grid { pub readonly width: Extent, pub readonly rows: List<List<u16>> }
  claim @rows.size >= 1
  claim every row in @rows { row.size == @width }

pub fn Grid.new(width: Extent, take rows: List<List<u16>>) -> Grid {
  require rows.size >= 1, rows.all(row => row.size == width)

  claim result.width == width and result.rows == old rows

  Grid { width, rows }
}

pub fn Grid.height(self) -> Extent { @rows.size }

pub fn Grid.transposed(self) -> Grid {
  claim result.width == @rows.size and result.rows.size == @width
  claim every row in 0..@rows.size {
    every column in 0..@width { result.rows[column][row] == @rows[row][column] }
  }

  Grid.new(@height(), parallel.filled_by(@width, column => @rows.map(row => row[column])))
}

// This reuses the grid's rows, since a large scan leaves no room for another copy.
pub fn Grid.with_columns(take self, columns: [Size]) -> Grid {
  require columns.size >= 1

  claim result.width == columns.size and result.rows.size == (old @rows).size
  claim every row in 0..result.rows.size {
    every at in 0..columns.size { result.rows[row][at] == (old @rows)[row][columns[at]] }
  }

  var rows = take @rows
  rows.parallel_each((_, edit row) => { row = columns.map(column => row[column]) })
  Grid.new(columns.size, rows)
}

// Returns the numbers of the chosen rows or columns, in order.
pub fn lines_where(count: Size, is_chosen: fn(Size) -> Bool) -> List<Size> {
  claim is_rising(result)
  claim every line: Size { result.has(line) == (line < count and is_chosen(line)) }

  List.filled_by(count, line => Size(line)).filter(is_chosen)
}

pub spec fn is_rising(lines: [Size]) -> Bool {
  every later in 0..lines.size {
    every earlier in 0..later { lines[earlier] < lines[later] }
  }
}
