// A rectangle of values, stored row by row from the north-west corner.

pub data Cell { x: Size, y: Size }

pub data Grid<T> { width: Size, height: Size, cells: List<T> }
  where width > 0, height > 0, cells.size == width * height

pub fn Grid.filled_by<T: Plain>(width: Size, height: Size, value_at: fn(Cell) -> T) -> Grid<T> {
  var cells = List<T>()
  cells.reserve(width * height)
  for y in 0..height {
    for x in 0..width { cells.push(value_at(Cell { x, y })) }
  }

  Grid { width, height, cells }
}

pub fn Grid.at<T: Plain>(self, cell: Cell) -> T {
  require cell.x < @width, cell.y < @height

  @cells[cell.y * @width + cell.x]
}
