#include "lib/mergedebt_rt.c"
#include "lib/mergedebt_try.c"
