// A simulation's memory, which keeps the process near the simulation's limit.

#include "library.h"

typedef struct {
  mergedebt_Heap heap;
  // A call that stops loses its whole heap, so one that only reads has another.
  mergedebt_Heap question;
  // The most that its blocks may have made resident, including those that it has freed.
  size_t resident;
} Memory;

// A limit of 0 is no limit.
Memory *memory_new(size_t limit);
void memory_free(Memory *memory);

// Gives freed memory back to the system, if this much more could otherwise be too much.
void memory_make_room(Memory *memory, size_t size);

// Returns a heap that leaves room for this many copies of what the question allocates.
mergedebt_Heap *memory_begin_question(Memory *memory, size_t copies);
void memory_end_question(Memory *memory);
