// The GNU C library's mathematical functions. libm.c answers the port.

pub port Libm {
  // The natural logarithm of the gamma function.
  lgamma(x: F64) readonly -> F64

  // ln(1 + x), which keeps its precision when x is tiny.
  log1p(x: F64) readonly -> F64

  exp(x: F64) readonly -> F64
}
