const area = Rect.between(Point { x: -1_000_001, y: 7 }, Point { x: 90_000_000, y: 50_000_000 })

type Sign = Int where -1 <= it <= 1

type Step =
  | flip
  | zoom(i8)
  | move(Sign, Sign)
  | pan(Sign, Sign)
  | jump(Point)
  | fit
  | resize(u8, u8)

fn after(steps: [Step]) -> Camera {
  var view = Camera.new(area, Screen { columns: 80, rows: 20 })
  for step in steps {
    match step {
      :flip => view.flip()
      :zoom(count) => view.zoom(count)
      :move(columns, rows) => view.move_cursor(columns, rows)
      :pan(across, down) => view.pan(across, down)
      :jump(point) => view.jump_to(point)
      :fit => view.fit(area)
      :resize(columns, rows) =>
        view.resize(Screen { columns: Int(columns) + 1, rows: Int(rows) + 1 }, area)
    }
  }

  view
}

test "a flip mirrors the picture about the cursor, and a second one puts it back" (
  steps: List<Step>,
  columns: i8,
  rows: i8,
) {
  front = after(steps)
  var back = copy front
  back.flip()
  Cell { column, row } = front.cell
  expect back.point_at(Cell { column: column - columns, row: row + rows })
    == front.point_at(Cell { column: column + columns, row: row + rows })
  expect back.cell_of(front.cursor) == front.cell
  expect back.pixel_of(front.cursor) == (F64(column), F64(2 * row))
  back.flip()
  expect back == front
}

test "Right moves the cursor to the right of the screen on both sides" {
  start = after([]).cursor.x
  expect after([:move(1, 0)]).cursor.x > start and after([:flip, :move(1, 0)]).cursor.x < start
  expect after([:flip, :move(1, 0)]).cell == Cell { column: 41, row: 10 }
}

test "the picture stays still until the cursor reaches the edge" {
  var view = after([])
  for _ in 0..39 { view.move_cursor(1, 0) }
  expect view.cell_of(area.center()).column == 40
  view.move_cursor(1, 0)
  expect view.cell_of(area.center()).column == 39 and view.cell.column == 79
}

test "a pan moves the picture a quarter of the screen" {
  expect after([:pan(1, -1)]).cell_of(area.center()) == Cell { column: 20, row: 15 }
}

test "fitting fills the screen, and leaves the cursor on its spot" {
  spot = Point { x: 12_345, y: 6_789_000 }
  view = after([:zoom(9), :jump(spot), :fit])
  expect view.cursor == spot
  expect view.cell_of(area.low).row == 0 and view.cell_of(area.high).row == 19
}

test "a resize fits the board again only if it was fitted" {
  expect after([:resize(159, 39)]).scale() == after([]).scale() / 2
  expect after([:zoom(3), :resize(159, 39)]).scale() == after([:zoom(3)]).scale()
}
