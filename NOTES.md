# Notes

## Rules that must always hold
1. If a request failed, and the error arrived before its trace was decided, I get that trace, however short memory was.
2. A span that comes late goes where the rest of its trace went.
3. Correcting clocks never makes a span longer or shorter.
4. A trace that I get has every span that arrived for it, once, however tangled their parents are.
5. Whether a trace is in the sample depends on its id alone, so every collector and every run agrees. Being in it keeps any trace that isn't routine.
6. The critical path accounts for all of the request's time, and for none of it twice. It charges a span only for time when it was running.
7. The spans that are waiting never take more memory than I allowed, once a call has returned.
8. The critical path never passes over a call for one that ended further from the moment that it has reached.
9. When every clock is right, a call that began before its caller failed isn't moved for running on afterward.
10. A stray span with no parent and no calls doesn't change how the rest of my request is corrected. That's provided the first root is another span, and lasts at least 1 ms.
11. If a request reaches the slow limit that I set for its operation, I get its trace, whatever its clocks say. That's if any span that arrived before the decision reaches the first root's limit.
12. A request that's an outlier when it's decided is always kept, even if memory forces it out, and no other is called one.
13. What's learned never takes more memory than I allowed, once a call has returned, however many operations there are.
14. Given the old assembler's list and settings, a new one finds the same outliers among new requests as the old one would have.
15. A routine trace never adds to the recent shapes or to what's learned, even if it's kept.
16. A trace that isn't routine is decided by the same rules, whatever RoutineOperations has.
17. Slow storage may delay a failed request that was sent in time, but the collector doesn't lose it for that.
18. A request that's too large or too old to wait for is never dropped for that before its root comes.
19. Clocks that have to move keep their calls' order and spacing, if one shift would fit them all.

## Other rules
- An error that arrives after its trace was dropped is dropped too, like any late span, and counted.
- A span that comes after its trace's decision has been forgotten starts a new trace, which is judged by itself.
- A whole batch is taken in before anything is decided, so a span that comes after its trace's deadline is still in time if no call has decided the trace yet.
- A trace that goes quiet at the very moment that it reaches MaxAge ends as Quiet, so it isn't unfinished. A cycle of parents has no root, so it can be unfinished though it's whole.
- No span is refused, whatever its times or parent. The Go package replaces bad UTF-8 in names, and reads a parent of 0 as none.
- An exact repeat of a waiting span is ignored. A repeat that comes late is passed on like any late span, so storage should tolerate it.
- Different spans with one id are all kept, and the earliest gets the children, or the longest of those that start together. A cycle of parents is cut at one span, which becomes a root.
- The first root is the longest span that names no parent, or else the longest piece. The critical path, the slow limit and the reference clock are all that root's, even if it's async.
- A trace that was cut short while it lacked a parent isn't judged or counted by shape. After a start, the first few traces of every shape are unusual.
- Skew is worked out for each trace by itself. All of a host's spans move together, and no clock moves if every call already fits in its caller.
- Clocks are taken from the first root down, and then from the other pieces that make calls. Each stays still if moving others can make every call fit. If one shift for all the rest makes every call fit, the pieces' calls included, they all get it. Otherwise each gets its own.
- A shift goes toward the middle of where it fits, but is at most twice the smallest that fits. If only async calls bound it, there's no middle, and it's the smallest.
- Async work only has to start after its parent starts. A call that's longer than its caller, or that succeeded under a caller that failed, only has to start inside it.
- So does a failed call that, by the times as pushed, starts inside its failed caller (either end included) and ends after it. Other calls may still move its host.
- Times may be rounded. If the calls can't all fit exactly, each may stick out by 1 ms, or by the longest span's duration if that's less. Under a caller that succeeded, a call has to exceed it by more than twice that to count as longer.
- A span whose start isn't positive, or that ends before it starts, is no evidence of skew. A span whose shift or corrected times would overflow isn't moved.
- If a trace's calls contradict each other by more than rounding, or its thousands of clocks would take too long to place, each clock gets a best guess. Some calls may then stick out, and a right clock may move.
- The calls in pieces without parents count toward that guess. But if that would leave any host with fewer of its calls in the first root's tree fitting, that tree's hosts are placed by its calls alone, and the pieces' other hosts after them.
- A late span gets the shift that its host had in the kept trace, or none if that host wasn't in it.
- Traces that one call decides are judged and teach one at a time, in the order in which they were due, and then by id. Operations are forgotten after each one, and not only when the call ends.
- Being judged doesn't keep an operation from being forgotten. Only teaching does.
- If a list names an operation twice, the later times follow the earlier ones. An entry with no times is ignored. A negative time gets the list refused even if it wouldn't have been learned.
- In RoutineOperations and SlowLimits, an empty operation matches only an operation with an empty name.
- A trace is routine or not by the spans that came before its decision, whatever its root's times are, and even if it isn't whole. So a piece of a health check that's decided without its root isn't routine.
- Durations in the settings, and the time of a push, count in whole microseconds.
- Time that the small collector spends writing its output or its log doesn't count toward any trace's deadlines. Meanwhile it reads only some 500 spans ahead, and then makes its sender wait.
- When the small collector is told to stop, it reads no more, and handles what it has read. It logs and skips a line that was cut short, and prints a name that has control characters in quotes.
