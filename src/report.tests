test percent {
  0.0   => "<0.1%"
  0.001 => "0.1%"
  0.256 => "25.6%"
  0.999 => "99.9%"
  1.0   => ">99.9%"
}

test rough_time {
  0.001  => "<0.1s"
  30.0   => "30.0s"
  450.0  => "7.5m"
  9000.0 => "2.5h"
}
