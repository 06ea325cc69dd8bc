// Short ways to write a history in a test.
import ./history { Build, Tally }

pub const untested = Build {}
pub const untestable = Build { is_testable: false }

pub fn tested(passes: Size, failures: Size) -> Build { Build { tally: Tally { passes, failures } } }
