// The C side of libm.stet.
// cc: -lm
#include <math.h>
#include "stet.h"

// lgamma also writes the global signgam, which nothing here reads.
static double libm_lgamma(double x) { return lgamma(x); }

static double libm_log1p(double x) { return log1p(x); }

static double libm_exp(double x) { return exp(x); }
