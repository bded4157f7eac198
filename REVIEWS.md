# Reviews

## 2027-01-08, at 1352b60
**No bug was found.**

### What I tried
All of it was through the Go package, built as README.md says.
- 40,000 requests built from known times, on up to 40 hosts. With skew, every call came to fit, and to within 1 ms if times were rounded. With right clocks and timeouts, nothing moved. A stray span or another order of arrival changed no shift. In 40,000 more, a larger piece never left a host with fewer calls fitting.
- 20,000 assemblers with extreme settings, times and names, cycles, shared ids and a time of push that jumps about. No call failed, no error was lost, no duration changed, and each learned list came back the same through JSON.
- 60,000 requests beside a plain model of outliers and routine operations, which agreed on each.
- Twelve kinds of input of 25,000 and 200,000 spans, such as chains, ties, one id for all, and a host for each. None took over 1.5 s. Memory stayed level over 300,000 requests.
- Sixteen goroutines on one Assembler, also with the race detector, and 2,000 Assemblers at once.
- The collector, with 500,000 lines, the same lines twice, bad and cut lines, its own output, and a stop in the middle of a line.

### Gaps for the owner to decide
Each follows README.md or NOTES.md, but could hurt a user. The worst are first. Settings are the defaults, and spans' times are in milliseconds.

**A failed request can be lost, if its trace is dropped before the error comes.** A root ends last, so it usually comes last. Only LateErrorsDropped shows the loss, and nothing counts a slow root that's lost this way.
1. A request makes 30,000 calls of 1 ms, and then its root comes, failed after 30 s. Nothing is stored. The trace outgrows MaxTraceBytes at about 28,000 spans, and is dropped as fast, with no shape to judge. MaxBytes does the same to a small request. Should a trace that's forced out without its root be kept, or its root be judged when it comes?
2. A request calls auth, is silent for 60 s, and fails at 61 s. Of six such requests, the first three were kept as unusual and the other three were lost. A common timeout of 60 s sits right on GiveUpAfter's default.
3. An async job fails 6 s after its request succeeded, and that trace was dropped at 5 s. The error is lost. Should a late error be returned by itself?

**A correction can mislead.**

4. Every clock is right. web 0–1000 calls auth 10–890 and then db 900–1500, gives up on db, and *succeeds* with a fallback. db is moved to 200–800, off the critical path. That's case 3 of the ticket on timeouts, but README.md's "A timeout isn't taken for skew" holds only if the caller fails.
5. Every clock is right. web 0–1000 fails, and its call waits in db's queue and runs 3000–3100. db is moved to 500–600, which hides the wait. Times alone can't tell this from skew.
6. web 0–1000 fails, and its call to db succeeds at 10–990, by a clock that's 3 s ahead. db goes to 500–1480, sticking out though it could fit, and web is charged for half of db's time. If web succeeds, db goes to 10–990. README.md gives this guess only for a call that's longer than its caller.

**Settings.**

7. An empty service matches every service in RoutineOperations, but not in SlowLimits. With an empty service in both and a limit of 100, a check of 500 is dropped, with no warning. So checks on forty services need forty limits.
8. A hundred failing checks were all stored. That's the open question in NOTES.md.

**Limits that earlier tickets or README.md have settled.** These were as described, and are here in case the owner wants to look again.
- Two replicas with no Host, one of them 3 s ahead, are left uncorrected.
- A failed call on a clock that's 300 ahead stays there, if it starts inside its failed caller.
- A stray span with no parent id and no start becomes the first root. The path is then 57 years of that span, and web's right clock is moved 3 s to match the stray's host.
- If web 0–1000 calls db 1–990 beside cache 400–995, web itself is charged for 0–400.
- A lasting slowdown from 30 to 500 gives 11 outliers, and then none.
- With MaxBytes of 64 MiB and payloads growing to 3 KB, the process held 182 MiB.
- A span that's sent again once its decision is forgotten comes out in a second trace with the same id, so storage mustn't overwrite by trace id.

## 2027-01-08, at 5b386f4
A second review, of what the first didn't try. **One bug was found, in the small collector. None was found in the library or the Go package.**

### Bug: the collector silently loses failed requests when its output stalls
The input is this script, as spans.py. Each of 1,000 quick requests gets a failed db call 3 s after its root, which is within QuietAfter's 5 s. The cart requests just give the collector something to print meanwhile.

```python
import json, time
def span(t, i, parent, service, error):
    print(json.dumps(dict(trace='%032x' % t, id=i, parent=parent, service=service,
                          start=10**18, end=10**18 + 10**6, error=error)), flush=True)
for t in range(1001, 3001): span(t, 1, 0, 'cart', True)
time.sleep(4)
for t in range(1, 1001): span(t, 1, 0, 'web', False)
time.sleep(3)
for t in range(1, 1001): span(t, 2, 1, 'db', True)
```

    python3 spans.py | collector | grep -c ' db .*failed'
    python3 spans.py | collector | (sleep 12; grep -c ' db .*failed')

- **The right answer** is 1000 for both. The errors were sent in time, and README.md decides a whole trace only once no new span has come for 5 s. Slow storage should delay failed requests, and not lose them.
- **What it did:** the first gave 1000, and the second gave 523, 523 and 522 in three runs. The collector logged nothing, and exited with 0.
- With a steady 1,000 requests a second and the output unread for 18 s, it lost 1, 1 and 34 of 2,000 failed requests. With a prompt reader, it lost none.

The library follows its rules for the times that it's given. But the collector is the example that a real one would copy, and README.md doesn't warn of this.

### What I tried
All of it was from a separate Go module, on a release that was built as README.md says.
- 600,000 calls beside a plain model of deadlines, endings, forgotten decisions and the counts and sizes in the stats, under small limits. They agreed after each call.
- 200,000 traces with confusable names and repeats at each edge, beside a plain model of shapes. 20,000 critical paths of up to 1,500 spans that were nearly all ties, beside README.md's rule. All agreed.
- Up to 25,000 spans on 40 to 900 hosts that call each other densely, with known skews. Every call came to fit, within 0.2 s.
- A million trace ids in each of nine patterns, which gave samples of 0.97% to 1.01%. Neither those, nor patterned span ids, nor tables held at the sizes where they might grow, made it slow.
- Odd and long names, a caller that overwrites its payloads, and Close during calls, under the profiler, cgocheck2 and the address sanitizer, and in static and PIE builds. Payloads of 2 and 4 GiB came back at full length, and 12,000 closed Assemblers leaked nothing that I could measure.
- Two minutes of traffic from forty hosts that each export on their own timer, every 1, 5 or 10 s. No failed request was lost.

### More gaps for the owner to decide
None breaks a rule of README.md or NOTES.md. The worst are first. Settings are the defaults, and spans' times are in milliseconds.

**More ways to lose a request.**

9. Traces that lack a parent can take all of MaxBytes, since they're due last. Healthy traces are then forced out as soon as they look whole. With 1,000 healthy requests a second and 700 whose root's parent never comes, all of ten spans, 242 of 597 failed requests were lost, and 1,536 traces were kept as unusual. With 400 in place of the 700, or with all 1,700 healthy, none was lost. TracesForcedOut and LateErrorsDropped show it. Should those that have waited longest go first?
10. A job makes one quick call a second, and fails after 15 minutes. Nothing is stored, since MaxAge drops it at 10 minutes. That's gap 1 with no shortage of memory, and README.md doesn't say to set MaxAge above the longest request.
11. If a browser or load balancer starts the trace and reports no span, every root names a parent, so nothing is learned. After 1,000 such requests of 40, one of 900 was no outlier. The same traffic leads to gap 9.

**One wrong clock can scramble calls whose clocks are right.**

12. web runs 0–1000 by a clock that's 3 s ahead, and calls ten services in a row, for 90 each. Their clocks agree, yet each is centered by itself, so all ten go to 455–545. The path charges web 910 in place of 100, and leaves out nine of the calls. If web has its own span around each call, all is right. Should clocks that could share one shift get it?
13. web 0–1000 calls api, whose clock is 400 ahead, at 410–900. api calls auth 200–290 and then db 300–390. api fits, so it stays, and the two right clocks move: auth to 610–700 and db to 520–610. Their order is reversed.
14. As in Zipkin, both sides of a call share an id: web's 100–200, and db's 3110–3190 by a clock that's 3 s ahead, under web 0–1000. db goes to 460–540, and the path counts the one call twice.

**Others.**

15. With LearnWindow at 1,000,000 and MaxLearnedBytes at 64 MiB, ReplaceLearned took 114 s for one full window, and 400,000 times took 13 s. Every other call has to wait for it. README.md says that the cost grows, but gives only 3 s for four windows of 100,000.
16. A module that runs `go mod vendor` no longer builds, for lack of lib/tracer.h.
