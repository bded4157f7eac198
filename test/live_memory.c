// Holds real memory to the limits while the traffic changes. hosts.sh builds and runs this.
//
// The Go package gives the library a heap, which keeps freed blocks for reuse, and those would hide
// what's still in use. Here there's no heap, so each block goes straight back to malloc.

#include <stdio.h>
#include <stdlib.h>
#include <string.h>

#include "tracer.h"

#if __GLIBC__ * 100 + __GLIBC_MINOR__ < 233
int main(void) { puts("skipped: this C library can't tell how much memory is in use"); }
#else
#include <malloc.h>

enum { limit = 4 << 20, max_batch = 200000, max_payload = 10000, max_hosts = 65, max_name = 253 };
enum { window = (1 << 14) + 1 };

static tracer_Assembler assembler;
static size_t baseline, allowed;
static tracer_Span spans[max_batch];
static uint64_t next_id;

static size_t in_use(void) {
  struct mallinfo2 info = mallinfo2();
  return info.uordblks + info.hblkhd;
}

// Starts a new assembler, which keeps only failed traces. The old one joins the baseline.
static void start(int64_t max_bytes, int64_t max_decision_bytes, int64_t max_learned_bytes) {
  tracer_Settings settings = {
      .give_up_after = 1,
      .max_age = 1,
      .slow_after = 1,
      .max_bytes = max_bytes,
      .max_trace_bytes = limit,
      .max_decision_bytes = max_decision_bytes,
      .learn_window = window,
      .outlier_margin = 1,
      .max_learned_bytes = max_learned_bytes,
  };
  if (tracer_try_Assembler_new(NULL, &settings, &assembler) != tracer_RETURNED) abort();
  baseline = in_use();
  allowed = max_bytes + max_decision_bytes + max_learned_bytes;
}

// Pushes the first `count` spans. The time stands still, so no trace that lacks a parent goes quiet.
static void push_spans(const char *traffic, size_t count) {
  tracer_Output output;
  tracer_SpanSlice batch = {.data = spans, .size = count};
  if (tracer_try_Assembler_push(NULL, &assembler, batch, 0, &output) != tracer_RETURNED) abort();
  if (tracer_try_drop_Output(NULL, &output) != tracer_RETURNED) abort();

  if (in_use() > baseline + allowed) {
    printf("FAIL: %zu bytes are in use after %s\n", in_use() - baseline, traffic);
    exit(1);
  }
}

// Pushes one batch of new traces, of one span each.
static void push(const char *traffic, size_t traces, size_t payload_size) {
  static uint8_t payload[max_payload];
  for (size_t i = 0; i < traces; i++) {
    spans[i] = (tracer_Span){
        .trace_id = {.low = next_id++},
        .parent_id = {.is_some = true, .value = 1},
        .payload = {.data = payload, .size = payload_size},
    };
  }
  push_spans(traffic, traces);
}

// Pushes one failed trace, whose root calls this many hosts with skewed clocks.
static void push_failed(const char *traffic, size_t hosts, size_t name_size) {
  static char names[max_hosts][max_name];
  spans[hosts] = (tracer_Span){
      .trace_id = {.low = next_id++}, .id = 1, .start = 1, .end = 1, .is_error = true};
  for (size_t i = 0; i < hosts; i++) {
    names[i][0] = (char)i;
    spans[i] = (tracer_Span){
        .trace_id = spans[hosts].trace_id,
        .parent_id = {.is_some = true, .value = 1},
        .host = {.data = names[i], .size = name_size},
        .start = 9,
        .end = 9,
    };
  }
  push_spans(traffic, hosts + 1);
}

// Fills the memory for decisions with dropped traces, and then replaces them all with kept ones.
static void begin_failing(size_t hosts, size_t name_size) {
  for (size_t i = 0; i < 500; i++) push("dropped traces", 100, 0);
  for (size_t i = 0; i < 25000 / (hosts + 1); i++) {
    push_failed("a change to kept traces", hosts, name_size);
  }
}

// Pushes so many requests to the operation that has this number. Its names are padded with zeros.
static void teach(const char *traffic, size_t number, size_t times, size_t name_size) {
  static char name[limit / 4];
  snprintf(name, sizeof name, "%09zu", number);
  tracer_Text text = {.data = name, .size = name_size};
  for (size_t i = 0; i < times; i++) {
    spans[i] = (tracer_Span){
        .trace_id = {.low = next_id++}, .service = text, .operation = text, .start = 1, .end = 1};
  }
  push_spans(traffic, times);
}

// Teaches new operations, until they've displaced all the others.
static void teach_new(const char *traffic, size_t times, size_t name_size) {
  for (size_t bytes = 0; bytes <= allowed; bytes += 1000 + 32 * times + 4 * name_size) {
    teach(traffic, next_id, times, name_size);
  }
}

static void change_what_is_learned(void) {
  // Many small operations give way to a few large ones, and back. Each count of times is just past
  // a point where a window's lists double.
  for (size_t bytes = limit / 64; bytes <= limit; bytes += bytes / 2) {
    start(0, 0, bytes);
    for (size_t times = 2; times <= window; times = 2 * times - 1) {
      teach_new("many operations", 1, 9);
      teach_new("a change to busy operations", times, 17);
    }
    for (size_t size = 9; size < bytes / 4; size = 2 * size - 1) {
      teach_new("names that grow", 1, size);
    }
  }

  // Each rare operation is left by itself in the order of teaching, as the busy ones move on.
  start(0, 0, limit / 4);
  for (size_t i = 0; i < 200000; i++) teach("rare operations", i % 500 == 0 ? i : i % 500, 1, 9);
}

int main(int argc, char **argv) {
  if (argc > 1 && strcmp(argv[1], "learning") == 0) {
    change_what_is_learned();
    return 0;
  }

  // The sizes of these bursts leave the table anywhere from full to as empty as it may be.
  start(limit, 0, 0);
  for (size_t traces = 1000; traces <= 20000; traces += traces / 8) push("a burst", traces, 1);
  for (size_t i = 0; i < 1000; i++) push("a change to large traces", 1, max_payload);
  for (size_t size = 0; size <= 1500; size += 10) push("payloads that grow", 500, size);

  start(0, limit, 0);
  push("a burst of decisions", max_batch, 0);
  begin_failing(39, 10);

  // These limits leave the table anywhere from full to just doubled, and the hosts do the same to
  // a trace's table of shifts.
  const size_t host_counts[] = {0, 1, 8, 9, 64, max_hosts};
  for (int64_t bytes = limit / 2; bytes <= limit; bytes += limit / 17) {
    start(0, bytes, 0);
    for (size_t i = 0; i < sizeof host_counts / sizeof *host_counts; i++) {
      begin_failing(host_counts[i], 1);
      begin_failing(host_counts[i], max_name);
    }
  }
}
#endif
