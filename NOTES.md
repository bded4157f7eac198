# Notes

## Rules that must always hold
1. However short memory is, I get a trace that's failed, slow or an outlier by the spans that arrived before its decision. It's slow if any of those reaches the limit that I set for its first root, whatever its clocks say. No other request is called an outlier.
2. A request that's too large or too old to wait for is never dropped for that before its root comes.
3. Slow storage may delay a failed request that was sent in time, but the collector doesn't lose it for that.
4. A trace that I get has every span that arrived for it, once, however tangled their parents are. A span that comes late goes where the rest of its trace went.
5. Whether a trace is in the sample depends on its id alone, so every collector and every run agrees. Being in it keeps any trace that isn't routine.
6. A routine trace never adds to the recent shapes or to what's learned, even if it's kept. The other traces are decided by the same rules, whatever RoutineOperations has.
7. Once a call has returned, neither the waiting spans nor what's learned takes more memory than I allowed, however many operations there are.
8. Given the old assembler's list and settings, a new one finds the same outliers among new requests as the old one would have.
9. The critical path accounts for all of the request's time, and for none of it twice. It charges a span only for time when it was running, and never passes over a call for one that ended further from the moment that it has reached.
10. Correcting clocks never makes a span longer or shorter.
11. When every clock is right, a call that began before its caller failed isn't moved for running on afterward.
12. A stray span with no parent and no calls doesn't change how the rest of my request is corrected. That's provided the first root is another span, and lasts at least 1 ms.
13. Clocks that have to move keep their calls' order and spacing, if one shift would fit them all.

## Other rules
### Spans and traces
- No span is refused, whatever its times or parent. The Go package replaces bad UTF-8 in names, and reads a parent of 0 as none.
- An exact repeat of a waiting span is ignored. Different spans with one id are all kept, and the earliest gets the children, or the longest of those that start together.
- A cycle of parents is cut at one span, which becomes a root. But every span in it names a parent, so it can be unfinished though it's whole.
- The first root gives the critical path, the slow limit and the reference clock even if it's async. It makes its trace routine whatever its times are, and even if the trace isn't whole.
- A span that comes after its trace's deadline is still in time if no call has decided the trace yet.
- A trace that goes quiet at the very moment that it reaches MaxAge ends as Quiet.
- Durations in the settings, and the time of a push, count in whole microseconds.
- RoutineTracesDropped counts the routine traces that were dropped, which count in TracesDropped too.

### Learning
- Traces that one call decides are judged and teach one at a time, in the order in which they were due, and then by id. Operations are forgotten after each one, and being judged doesn't save one.
- If a list names an operation twice, the later times follow the earlier ones. An entry with no times is ignored.

### Clocks
- Skew is worked out for each trace by itself. All of a host's spans move together, and no clock moves if every call already fits in its caller.
- Clocks are taken from the first root down, and then from the pieces that make calls. Each stays still if moving others can make every call fit. The rest each get their own shift, unless they can share one that fits every call, the pieces' included.
- A shift goes toward the middle of where it fits, but is at most twice the smallest that fits. If only async calls bound it, there's no middle, and it's the smallest.
- Async work only has to start after its parent starts. A call only has to start inside its caller if it's longer than the caller, or succeeded under a caller that failed. So does a failed call that, by the times as pushed, starts inside its failed caller (either end included) and ends after it. Other calls may still move its host.
- Times may be rounded. If the calls can't all fit exactly, each may stick out by 1 ms, or by the longest span's duration if that's less. Under a caller that succeeded, a call has to exceed it by more than twice that to count as longer.
- A span whose start isn't positive, or that ends before it starts, is no evidence of skew. A span whose shift or corrected times would overflow isn't moved.
- Clocks get a best guess if calls contradict each other by more than rounding, or if thousands of clocks would take too long to place. If the pieces' calls would make that guess worse for a host in the first root's tree, that tree's hosts are placed by its calls alone, and the other hosts after them.

### The small collector
- While it waits for its output or its log, it reads only some 500 spans ahead, and then makes its sender wait.
- When it's told to stop, it reads no more, and handles what it has read. It logs and skips a line that was cut short.
- It prints all of a trace's reasons, and any median and limit, as in `outlier, median 30ms, limit 40ms`. It indents a span by 2 spaces for each level, up to 80, and puts a name that has control characters in quotes.
