// A simulation's memory, which keeps the process near the simulation's limit.

#include "library.h"

typedef struct {
  mergedebt_Heap heap;
  // The most that its blocks may have made resident, including those that it has freed.
  size_t resident;
} Memory;

// A limit of 0 is no limit.
Memory *memory_new(size_t limit);
void memory_free(Memory *memory);
