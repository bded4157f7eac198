#include "lib/tracer_rt.c"
#include "lib/tracer_try.c"
