// A heap only limits the blocks that are in use. But glibc keeps freed blocks resident, in a pool
// for each thread, and Go may make each call on another thread.

#include "heaps.h"

#include <sys/mman.h>
#ifdef __GLIBC__
#include <malloc.h>
#endif

// This much isn't worth the time that it takes to give it back.
static const size_t slack = 8 << 20;

// This comes before each block.
typedef union {
  size_t mapped_size;  // It's 0 if the block came from malloc.
  long double alignment;
} Header;

static void return_freed_pages(void) {
#ifdef __GLIBC__
  malloc_trim(0);
#endif
}

// README.md allows a quarter of the limit and 32 MiB, and this takes an eighth and 8. The rest is for
// Go, for glibc's pools and for pages that are partly used.
//
// A question gets what the run has left of this. `space_in` in model/space.stet needs an eighth of
// what level 0's files take, so with less than an eighth here, it could fail after a run that fits.
static size_t ceiling(const Memory *memory) {
  return memory->heap.limit + memory->heap.limit / 8 + slack;
}

void memory_make_room(Memory *memory, size_t size) {
  if (memory->resident + size > ceiling(memory)) {
    return_freed_pages();
    memory->resident = memory->heap.size + memory->question.size;
  }
  memory->resident += size;
}

// Even when it's trimmed, each of glibc's pools keeps up to twice the largest block that was ever
// freed. So large blocks go around it. At this size, 16 pools keep at most an eighth of the limit and
// 8 MiB, which fits above the ceiling. It's no lower because mapping a block is far slower than malloc.
static size_t largest_pooled_block(const Memory *memory) {
  return memory->heap.limit / 256 + (256 << 10);
}

static void *allocate(void *context, size_t size) {
  Memory *memory = context;
  size += sizeof(Header);
  memory_make_room(memory, size);

  bool is_large = size > largest_pooled_block(memory);
  Header *header = is_large ? mmap(NULL, size, PROT_READ | PROT_WRITE, MAP_PRIVATE | MAP_ANONYMOUS, -1, 0)
                            : malloc(size);
  if (header == NULL || header == MAP_FAILED) return NULL;
  header->mapped_size = is_large ? size : 0;
  return header + 1;
}

static void release(void *context, void *block) {
  Header *header = (Header *)block - 1;
  if (header->mapped_size > 0) {
    munmap(header, header->mapped_size);
  } else {
    free(header);
  }
}

static mergedebt_Heap limited_heap(Memory *memory, size_t limit) {
  return (mergedebt_Heap){.allocate = allocate, .release = release, .context = memory, .limit = limit};
}

Memory *memory_new(size_t limit) {
  Memory *memory = calloc(1, sizeof(Memory));

  // No process could reach a larger limit.
  if (memory != NULL && 0 < limit && limit <= SIZE_MAX / 2) memory->heap = limited_heap(memory, limit);
  return memory;
}

void memory_free(Memory *memory) {
  mergedebt_free_heap(&memory->heap);
  if (memory->resident > slack) return_freed_pages();
  free(memory);
}

mergedebt_Heap *memory_begin_question(Memory *memory, size_t copies) {
  if (memory->heap.limit > 0) {
    memory->question = limited_heap(memory, (ceiling(memory) - memory->heap.size) / copies);
  }
  return &memory->question;
}

void memory_end_question(Memory *memory) {
  mergedebt_free_heap(&memory->question);
  memory->question = (mergedebt_Heap){0};
}
