import ./sketches { sketch }

// A wall runs along row 0, with a ledge in row 1 that only the new map has. So the gap is row 2,
// and its mouths are in row 3, but for those that a post in row 4 takes up.
fn survey_of_ledge(posts: Str, reach: Size, widenings: Int = 0) -> Survey {
  floor = ".".repeat(posts.size)
  rows = ["#".repeat(posts.size), "N".repeat(posts.size), floor, floor, copy posts]
  maps = sketch((rows + List.filled(posts.size - 5, floor)).join("\n"))
  open = FloorPlan.new(maps.old_map)
  closed = FloorPlan.new(maps.new_map)
  gap = Gap.around(Cell { x: 0, y: 2 }, open, closed)
  var band = Band.new(gap.mouths)
  for _ in 0..widenings { band.widen(closed) }
  Survey.new(mouth(0), reach, gap, band)
}

fn mouth(x: Int) -> Cell { Cell { x, y: 3 } }

test "a plain ledge has no blocked crossing, as far as the survey reaches" {
  expect survey_of_ledge("................", reach: 8).horizon == 9
  expect survey_of_ledge("................", reach: 99).horizon is none
}

// The far side of the post is 5 steps from a mouth, and the band grows to 1, 3 and then 7 steps.
test "the horizon stops at a post, until the band is wide enough to go round it" {
  expect survey_of_ledge("..........#.....", reach: 99, widenings: each(0..3)).horizon == 14
  expect survey_of_ledge("..........#.....", reach: 99, widenings: 3).horizon is none
}

test "a survey serves the mouths near its start, and fewer if its ways round have a detour" {
  (posts, farthest) = each(("................", 6), ("..........#.....", 4))
  survey = survey_of_ledge(posts, reach: 99, widenings: 3)
  expect survey.offset_of(mouth(0)) == 0 and survey.offset_of(mouth(farthest)) == farthest
  expect survey.offset_of(mouth(farthest + 1)) is none
}
