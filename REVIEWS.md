# Reviews

## 2027-01-08, at 1352b60
**No bug was found.**

### What I tried
All of it was through the Go package, built as README.md says.
- 40,000 requests built from known times, on up to 40 hosts. With skew, every call came to fit, and to within 1 ms if times were rounded. With right clocks and timeouts, nothing moved. A stray span or another order of arrival changed no shift. In 40,000 more, a larger piece never left a host with fewer calls fitting.
- 20,000 assemblers with extreme settings, times and names, cycles, shared ids and a time of push that jumps about. No call failed, no error was lost, no duration changed, and each learned list came back the same through JSON.
- 60,000 requests beside a plain model of outliers and routine operations, which agreed on each.
- Twelve kinds of input of 25,000 and 200,000 spans, such as chains, ties, one id for all, and a host for each. None took over 1.5 s. Memory stayed level over 300,000 requests.
- Sixteen goroutines on one Assembler, also with the race detector, and 2,000 Assemblers at once.
- The collector, with 500,000 lines, the same lines twice, bad and cut lines, its own output, and a stop in the middle of a line.

### Gaps for the owner to decide
Each follows README.md or NOTES.md, but could hurt a user. The worst are first. Settings are the defaults, and spans' times are in milliseconds.

**A failed request can be lost, if its trace is dropped before the error comes.** A root ends last, so it usually comes last. Only LateErrorsDropped shows the loss, and nothing counts a slow root that's lost this way.
1. A request makes 30,000 calls of 1 ms, and then its root comes, failed after 30 s. Nothing is stored. The trace outgrows MaxTraceBytes at about 28,000 spans, and is dropped as fast, with no shape to judge. MaxBytes does the same to a small request. Should a trace that's forced out without its root be kept, or its root be judged when it comes?
2. A request calls auth, is silent for 60 s, and fails at 61 s. Of six such requests, the first three were kept as unusual and the other three were lost. A common timeout of 60 s sits right on GiveUpAfter's default.
3. An async job fails 6 s after its request succeeded, and that trace was dropped at 5 s. The error is lost. Should a late error be returned by itself?

**A correction can mislead.**

4. Every clock is right. web 0–1000 calls auth 10–890 and then db 900–1500, gives up on db, and *succeeds* with a fallback. db is moved to 200–800, off the critical path. That's case 3 of the ticket on timeouts, but README.md's "A timeout isn't taken for skew" holds only if the caller fails.
5. Every clock is right. web 0–1000 fails, and its call waits in db's queue and runs 3000–3100. db is moved to 500–600, which hides the wait. Times alone can't tell this from skew.
6. web 0–1000 fails, and its call to db succeeds at 10–990, by a clock that's 3 s ahead. db goes to 500–1480, sticking out though it could fit, and web is charged for half of db's time. If web succeeds, db goes to 10–990. README.md gives this guess only for a call that's longer than its caller.

**Settings.**

7. An empty service matches every service in RoutineOperations, but not in SlowLimits. With an empty service in both and a limit of 100, a check of 500 is dropped, with no warning. So checks on forty services need forty limits.
8. A hundred failing checks were all stored. That's the open question in NOTES.md.

**Limits that earlier tickets or README.md have settled.** These were as described, and are here in case the owner wants to look again.
- Two replicas with no Host, one of them 3 s ahead, are left uncorrected.
- A failed call on a clock that's 300 ahead stays there, if it starts inside its failed caller.
- A stray span with no parent id and no start becomes the first root. The path is then 57 years of that span, and web's right clock is moved 3 s to match the stray's host.
- If web 0–1000 calls db 1–990 beside cache 400–995, web itself is charged for 0–400.
- A lasting slowdown from 30 to 500 gives 11 outliers, and then none.
- With MaxBytes of 64 MiB and payloads growing to 3 KB, the process held 182 MiB.
- A span that's sent again once its decision is forgotten comes out in a second trace with the same id, so storage mustn't overwrite by trace id.
