// How long it takes to run the test, and to switch from one build to another.

pub type RunTime = Duration where it > 0s
pub type SwitchTime = Duration where it >= 0s

pub data Costs { run: RunTime, any_switch: SwitchTime, switches: Map<Route, SwitchTime> = Map() }

// A switch to a build, either from one other or from anywhere.
pub data Route { from: Size?, to: Size }

// The most specific time that was given applies. `current` is the build that's in place, if any.
pub fn Costs.switch_time(self, current: Size?, to: Size) -> SwitchTime {
  // Staying is free, and a switch is only ever charged a time that was given for it.
  claim if current == to {
    result == 0s
  } else {
    result == @any_switch or any route, length in @switches {
      result == length and route.to == to and (route.from is none or route.from == current)
    }
  }

  if current == to { return 0s }
  @switches.get(Route { from: current, to })
    else @switches.get(Route { from: none, to })
    else @any_switch
}
