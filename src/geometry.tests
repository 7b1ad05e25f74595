test "levels halve, rounding up, until one tile holds the picture" {
  sizes = Extent { width: 257, height: 3 }.levels().map(level => (level.width, level.height))
  expect sizes == [(257, 3), (129, 2), (65, 1), (33, 1)]
  expect Extent { width: 64, height: 64 }.levels().size == 1
  expect Extent { width: 1, height: max_side }.levels().size == 25
}

test "tiles at the edges are cut short" {
  extent = Extent { width: 130, height: 64 }
  expect (extent.columns(), extent.rows()) == (3, 1)
  expect extent.tile(2, 0) == Rect { x: 128, y: 0, width: 2, height: 64 }
}

test "a rectangle knows the tiles that it touches" {
  rect = Rect { x: 63, y: 64, width: 2, height: 64 }
  expect (rect.first_column(), rect.columns(), rect.first_row(), rect.last_row()) == (0, 2, 1, 1)
}

test "rectangles that only share an edge don't overlap" {
  rect = Rect { x: 10, y: 10, width: 5, height: 5 }
  expect rect.overlaps(Rect { ..rect, x: 14, y: 6 })
  expect not rect.overlaps(Rect { ..rect, x: each(5, 15) })
  expect not rect.overlaps(Rect { ..rect, y: each(5, 15) })
}

test "a window's sources reach one pixel past its parents, but not past the picture" {
  above = Extent { width: 50, height: 50 }
  expect Rect { x: 11, y: 20, width: 2, height: 2 }.sources(above)
    == Rect { x: 4, y: 9, width: 4, height: 3 }
  expect Rect { x: 0, y: 0, width: 99, height: 100 }.sources(above) == above.whole()
}
