// These tests call the real C library.
import math { pi }

expect Libm.lgamma(1.0) == 0.0
expect Libm.lgamma(6.0).is_near(F64(120).ln(), 1e-14)
expect Libm.lgamma(0.5).is_near(pi.sqrt().ln(), 1e-14)

expect Libm.log1p(1.0).is_near(F64(2).ln(), 1e-15)
expect Libm.log1p(1e-300) == 1e-300

expect Libm.exp(0.0) == 1.0
expect Libm.exp(1.0).is_near(2.718281828459045, 1e-15)
expect Libm.exp(-1e9) == 0.0
