import ./samples { lost, sighted, tested, untested }

fn named(builds: [Build], first: Size, last: Size) -> Size? {
  worst(builds, Group { first, last })?.build
}

// The answer is the same whether all the builds are broken or all are cleared.
fn named_on_one_side(builds: [Build]) -> Size? {
  expect named(builds, 0, 0) == named(builds, builds.size, builds.size)
  named(builds, 0, 0)
}

test "a build is out of line only if it's out by more than 4 failures" {
  expect named_on_one_side([tested(0, 4), tested(1_000_000, 0)]) is none
  expect named_on_one_side([tested(0, 5), tested(20, 0)]) is none
  expect named_on_one_side([tested(0, 5), tested(21, 0)]) == 0
}

test "a build is out of line only if it's out by more than 4√E, either way" {
  expect named_on_one_side([tested(0, 12), tested(24, 0)]) is none
  expect named_on_one_side([tested(0, 12), tested(25, 0)]) == 0
  expect named_on_one_side([tested(740, 160), tested(100, 0)]) is none
  expect named_on_one_side([tested(739, 161), tested(100, 0)]) == 1
}

test "a side with no runs, no failures or just one build has nothing out of line" {
  expect named_on_one_side([untested, each(untested, tested(100, 0), tested(50, 50))]) is none
  expect named([tested(100, 0), tested(0, 100)], 1, 1) is none
}

test "untestable builds count toward a warning, and sightings don't" {
  expect named_on_one_side([tested(1000, 0), lost(tested(0, 5))]) == 1
  expect named_on_one_side([tested(1000, 0), sighted(tested(0, 4))]) is none
}

test "of the builds that a verdict names, only the newest is on a side" {
  builds = [tested(1000, 0), tested(0, 50), tested(990, 10)]
  expect named(builds, 1, 2) is none
  expect named(builds, 1, 3) is none
  expect named(builds, 1, 1) == 1
  expect named(builds, 2, 2) == 1
}

test "of two builds that are equally far out of line, the older is named, on either side" {
  expect named_on_one_side([tested(100, 0), tested(0, 100)]) == 0
  expect named_on_one_side([tested(0, 100), tested(100, 0)]) == 0
  expect named([tested(100, 0), tested(0, 9), tested(0, 9), tested(100, 0)], 2, 2) == 1
}

test "a tie for furthest out of line is exact with up to a billion runs" {
  // Nine times the runs, and three times as far from half of them, is just as far out.
  half = each(1001, 77_777, 24_999_999)
  small = tested(half - half / 3, half + half / 3)
  large = tested(9 * half + 3 * (half / 3), 9 * half - 3 * (half / 3))
  rest = tested(10 * half - 2 * (half / 3), 10 * half + 2 * (half / 3))
  expect named_on_one_side([rest, small, large]) == 1
  expect named_on_one_side([rest, large, small]) == 1
  expect named_on_one_side([tested(500_000_000, 0), tested(0, 499_999_999)]) == 1
}
