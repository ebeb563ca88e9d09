import ./shorthand { cell }

// A 5 by 5 grid around (0, 0), in which every cell has different evidence, and none is unknown.
fn numbered_grid() -> Grid {
  var grid = Grid.new(View { center: cell(0, 0), side: 5 })
  for y in -2..=2 {
    for x in -2..=2 {
      grid.slots[slot_of(cell(x, y), 5)] = Evidence(30 + y * 5 + x)
    }
  }

  grid
}

test "a scroll of any length keeps the retained cells, and the rest start as unknown" {
  var grid = numbered_grid()
  center = cell(each(-6..7), each(-6..7))
  grid.scroll_to(center)
  for y in center.y - 2..=center.y + 2 {
    for x in center.x - 2..=center.x + 2 {
      was_in_view = x.abs() <= 2 and y.abs() <= 2
      expect grid.at(cell(x, y)) == if was_in_view { Evidence(30 + y * 5 + x) } else { unknown }
    }
  }
}

test "a cell that scrolls out and back is forgotten" {
  var grid = numbered_grid()
  grid.scroll_to(cell(1, 0))
  expect grid.at(cell(-2, 0)) is none
  grid.scroll_to(cell(0, 0))
  expect grid.at(cell(-2, 0)) == unknown and grid.at(cell(-1, 0)) == 29
}

test "a jump across the whole world leaves nothing behind" {
  var grid = numbered_grid()
  grid.scroll_to(cell(1_000_000_000, -1_000_000_000))
  expect grid.slots.all(slot => slot == unknown)
}

test "a cell that's hit loses nothing to other rays in that scan, but does in the next" {
  var grid = numbered_grid()
  post = cell(0, 0)
  grid.record(Trace { hits: [post], passes: List.filled(100, post) })
  expect grid.at(post) == 50
  grid.record(Trace { hits: [], passes: [post, post] })
  expect grid.at(post) == 34
}

test "a cell that's out of view doesn't touch the one that shares its slot" {
  var grid = numbered_grid()
  grid.record(Trace { hits: [cell(5, 0), cell(1, 5)], passes: [cell(0, -5), cell(1, 0)] })
  expect grid.at(cell(0, 0)) == 30 and grid.at(cell(1, 0)) == 23
}

test "what's out of sight fades to unknown, and stays there" {
  var grid = Grid.new(View { center: cell(0, 0), side: 3 })
  grid.record(Trace { hits: [cell(1, 0)], passes: [cell(0, 0)] })
  for _ in 0..7 { grid.fade() }
  expect grid.at(cell(1, 0)) == 13 and grid.at(cell(0, 0)) == -1
  for _ in 0..20 { grid.fade() }
  expect grid.slots.all(slot => slot == unknown)
}

test "clearing frees the cells that are in view, and not those that share a slot with the rest" {
  var grid = numbered_grid()
  grid.clear([cell(1, 0), cell(5, 0)])
  expect grid.at(cell(1, 0)) == -60 and grid.at(cell(0, 0)) == 30
}
