// Where the bug may have started, and which of those starting points a test can tell apart.
//
// A start is the position of the first build that has the bug. The start `builds.size`, one past
// the newest build, means that none of them has it. Testing a build separates the starts up to its
// own from the later ones.
import ./background { Background }
import ./history { Build }

// The starts from `first` to `last`, inclusive.
pub data Group { first: Size, last: Size } where first <= last

// Only a failure or a sighting rules a start out, and only if it can't be background. No number of
// passes does.
pub fn latest_start(builds: [Build], background: Background) -> Size {
  claim result <= builds.size
  claim if background.per_million > 0 {
    result == builds.size
  } else {
    every position in 0..result {
      builds[position].tally.failures == 0 and not builds[position].has_sighting
    }
  }

  claim result == builds.size or builds[result].tally.failures > 0 or builds[result].has_sighting

  if not background.is_zero() { return builds.size }
  history.first_failure(builds) else builds.size
}

// No test can split the group, and a test can separate it from each neighbor that's still possible.
pub spec fn is_whole(builds: [Build], background: Background, group: Group) -> Bool {
  group.last <= latest_start(builds, background)
    and (every position in group.first..group.last { not builds[position].is_testable })
    and (group.first == 0 or builds[group.first - 1].is_testable)
    and (group.last == latest_start(builds, background) or builds[group.last].is_testable)
}

// The group has every start that's still possible, so there's no other answer.
pub fn is_only_group(builds: [Build], background: Background, group: Group) -> Bool {
  group.first == 0 and group.last == latest_start(builds, background)
}

// Divides the starts that are still possible into groups, oldest first.
pub fn groups(builds: [Build], background: Background) -> List<Group> {
  claim every group in result { is_whole(builds, background, group) }

  // Every possible start is in exactly one group.
  claim result.size > 0 and result[0].first == 0
  claim result[result.size - 1].last == latest_start(builds, background)
  claim every index in 1..result.size { result[index].first == result[index - 1].last + 1 }

  latest = latest_start(builds, background)
  var found = List<Group>(), first = 0
  for position in 0..latest {
    if builds[position].is_testable {
      found.push(Group { first, last: position })
      first = position + 1
    }
  }

  found.push(Group { first, last: latest })
  found
}
