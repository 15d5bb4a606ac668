// Preload this into a program that has one thread and uses glibc, to write its trace to descriptor
// 3. The program ends when nobody reads any more.
#include <stdio.h>
#include <unistd.h>

void *__libc_malloc(size_t), *__libc_calloc(size_t, size_t), *__libc_realloc(void *, size_t);
void __libc_free(void *);

#define RECORD(...) \
  do { char line[64]; if (write(3, line, sprintf(line, __VA_ARGS__)) < 0) _exit(0); } while (0)

void *malloc(size_t size) {
  void *block = __libc_malloc(size);
  if (block) RECORD("a %p %zu\n", block, size);
  return block;
}

void *calloc(size_t count, size_t size) {
  void *block = __libc_calloc(count, size);
  if (block) RECORD("a %p %zu\n", block, count * size);
  return block;
}

void *realloc(void *block, size_t size) {
  if (!block) return malloc(size);
  void *resized = __libc_realloc(block, size);
  if (resized) RECORD("r %p %zu %p\n", block, size, resized);
  else if (size == 0) RECORD("f %p\n", block);
  return resized;
}

void free(void *block) {
  if (block) RECORD("f %p\n", block);
  __libc_free(block);
}
