const area = Rect.between(Point { x: -1_000_001, y: 7 }, Point { x: 90_000_000, y: 50_000_000 })

type Sign = Int where -1 <= it <= 1

type Step =
  | flip
  | zoom(i8)
  | move(Sign, Sign)
  | pan(Sign, Sign)
  | jump(Point)
  | fit
  | resize(u8, u8)

fn after(steps: [Step]) -> Camera {
  var view = Camera.new(area, Screen { columns: 80, rows: 20 })
  for step in steps {
    match step {
      :flip => view.flip()
      :zoom(count) => view.zoom(count)
      :move(columns, rows) => view.move_cursor(columns, rows)
      :pan(across, down) => view.pan(across, down)
      :jump(point) => view.jump_to(point)
      :fit => view.fit(area)
      :resize(columns, rows) =>
        view.resize(Screen { columns: Int(columns) + 1, rows: Int(rows) + 1 }, area)
    }
  }

  view
}

test "the cursor is always on the screen, and a second flip undoes the first" (steps: List<Step>) {
  front = after(steps)
  var back = copy front
  back.flip()
  expect front.screen.has(front.cursor_cell()) and back.screen.has(back.cursor_cell())
  expect back.under_cursor() == front.under_cursor() and back.under_cursor().contains(front.cursor)
  back.flip()
  expect back == front
}

test "a zoom leaves the cursor in its cell" {
  jump = Step.jump(Point { x: 12_345, y: each(6_789_000, 8_000_000) })
  expect after([jump, :zoom(each(-3, 1, 20))]).cursor_cell() == after([jump]).cursor_cell()
}

test "a jump within the screen leaves the picture still" {
  expect after([:jump(Point { x: 12_345, y: 6_789_000 })]).pixel_of(area.low)
    == after([]).pixel_of(area.low)
}

test "Right moves the cursor to the right of the screen on both sides" {
  start = after([]).cursor.x
  expect after([:move(1, 0)]).cursor.x > start and after([:flip, :move(1, 0)]).cursor.x < start
  expect after([:flip]).cursor_cell() == Cell { column: 39, row: 10 }
  expect after([:flip, :move(1, 0)]).cursor_cell() == Cell { column: 40, row: 10 }
}

test "the picture stays still until the cursor reaches the edge" {
  var view = after([])
  for _ in 0..39 { view.move_cursor(1, 0) }
  expect view.cell_of(area.center()).column == 40
  view.move_cursor(1, 0)
  expect view.cell_of(area.center()).column == 39 and view.cursor_cell().column == 79
}

test "a pan moves the picture a quarter of the screen" {
  expect after([:pan(1, -1)]).cell_of(area.center()) == Cell { column: 20, row: 15 }
}

test "fitting fills the screen, and leaves the cursor on its spot" {
  spot = Point { x: 12_345, y: 6_789_000 }
  view = after([:zoom(9), :jump(spot), :fit])
  expect view.cursor == spot
  expect view.cell_of(area.low).row == 0 and view.cell_of(area.high).row == 19
}

test "a resize fits the board again only if it was fitted" {
  expect after([:resize(159, 39)]).scale() == after([]).scale() / 2
  expect after([:zoom(3), :resize(159, 39)]).scale() == after([:zoom(3)]).scale()
}
