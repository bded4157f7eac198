# tracer
A library that assembles spans into request traces, for a collector written in Go. You push spans as they arrive. It builds each request's tree, decides when the trace has gone quiet, corrects skewed clocks, finds the critical path, and gives back the traces that are failed, slow, slower than usual for their operation, unusually shaped, too large or too long to wait for, or in a repeatable sample. It has no network, storage or clock of its own.

## Build and try it
You need Stet, Go 1.24 or later, and a C compiler.

    stet release tracer.stet --lib c -o hosts/go/lib
    cd hosts/go
    go run ./cmd/collector < cmd/collector/sample.jsonl

That small collector reads spans as JSON lines, and prints what it would store. In this trace, the bank's clock was 3 s behind:

    trace 4bf92f3577b34da6a3ce929d0e0e4736 (flushed): failed unusual
      at 0s: web POST /checkout took 120ms and failed, 14ms critical
        at 4ms: stock reserve took 36ms, 36ms critical
        at 5ms: cart load took 20ms
        at 45ms: web call bank took 70ms and failed, 4ms critical
          at 47ms: bank charge took 66ms and failed, shifted 3s, 66ms critical
        at 300ms: mail send apology took 50ms

## Call it from Go
In your own module, run `go mod edit -require tracer@v0.0.0 -replace tracer=PATH/hosts/go`, and import `tracer`. `go mod vendor` copies the built library too, so run it again after each new build.

```go
assembler, err := tracer.New(tracer.DefaultSettings())
if err != nil {
	log.Fatal(err)
}
defer assembler.Close()

// Push each batch as it arrives, and push nil every second so that quiet traces get decided.
span := tracer.Span{TraceID: tracer.TraceID{1}, ID: 1, Service: "web", Operation: "GET /", IsError: true}
output, err := assembler.Push([]tracer.Span{span}, time.Now())
if err != nil {
	log.Fatal(err)
}
fmt.Println(len(output.Kept), len(output.Late)) // Store both. This prints 0 0.

// Flush before you stop, or the traces that are still waiting are lost.
kept, err := assembler.Flush()
if err != nil {
	log.Fatal(err)
}
fmt.Println(kept[0].Reasons.IsFailed) // true
```

hosts/go/types.go describes what goes in and comes out. Goroutines may share an Assembler. Push in batches, since a call costs about 10 µs. In batches of 500, one Assembler took about two million spans a second (`go test -bench .`).

### When storage is slow
**Don't let the time that you wait for storage count toward deadlines.** The library only knows the times that you give Push. If you stop taking in spans while you store, and then push with `time.Now()`, traces seem to have gone quiet while their errors were still unread. They're dropped, and only LateErrorsDropped shows it. So add up those waits, and take them off the time of every push:

```go
output, err := assembler.Push(batch, time.Now().Add(-waited))
if err != nil {
	log.Fatal(err)
}
began := time.Now()
store(output)
waited += time.Since(began)
```

- Count every wait that holds up your input, even for a log. Storing from another goroutine doesn't avoid this, since its queue must have a limit, and you then wait for room in it.
- Keep memory bounded meanwhile by making senders wait. A sender that gives up loses its spans, and so does one whose spans are still unread when you stop.
- A backlog comes in faster than it was sent, so more of it waits at once, and MaxBytes still applies.

The small collector does this, in cmd/collector/clock.go.

## Settings
| Setting | Default | Meaning |
|-|-|-|
| QuietAfter | 5 s | A trace that looks whole is decided once no new span has come for this long. |
| GiveUpAfter | 60 s | The same, if a span names a parent that hasn't come. Set it above the longest silence in a request. |
| MaxAge | 10 min | A trace that never goes quiet is decided this long after its first span came. |
| MaxBytes | 256 MiB | The memory for waiting spans. Above it, the traces that are due soonest are decided at once. |
| MaxTraceBytes | 16 MiB | A trace that outgrows this is decided at once, so that it doesn't force out the others. |
| MaxDecisionBytes | 64 MiB | The memory for decisions, which holds some 550,000. The oldest are forgotten first. |
| SlowAfter | 1 s | A trace is slow if any of its spans took at least this long. |
| SlowLimits | none | Other values of SlowAfter, by the root's service and operation. An empty service matches every service, but an entry that names the service wins, wherever it is. Among equals, the first wins. Matching operations are never learned or judged. |
| UnusualBelow, ShapeWindow | 3, 100,000 | A shape is unusual if fewer than 3 of the last 100,000 traces had it. |
| SamplePerMillion | 10,000 | The share of trace ids that are in the sample. |
| LearnWindow | 1,000 | How many of its latest times each operation remembers. 0 turns learning off. |
| LearnAfter | 100 | An operation is judged once it has this many times or a full window, and at least one. |
| LimitPerMille | 990 | Of an operation's n times, shortest first, its limit is the one at n × this / 1,000, rounded up, and at least the first. |
| OutlierMargin | 1 ms | A request is an outlier if it exceeds that limit by more than this. |
| MaxLearnedBytes | 16 MiB | The memory for what's learned, which holds some 450 full windows. The operation that was last taught longest ago is forgotten first. |
| RoutineOperations | none | Services and operations, such as health checks, whose requests are kept only if they're failed or slow. |

A *shape* is the tree of services and operations, whatever the order of the calls. Repeats of a call count as 1, 2 to 9, 10 to 99, 100 to 999 or more. So keep ids out of operations' names, or every trace will be unusual.

## How a failed request can still be lost
- **An error that comes after its trace was dropped is dropped too,** and counted in LateErrorsDropped. That's so for an async job that fails more than QuietAfter after its request succeeded, and for a request that's silent for GiveUpAfter and then fails. So set GiveUpAfter above your longest timeout, and QuietAfter above your senders' delays and the jobs that you care about.
- **Traces whose root's parent never comes can crowd out the rest.** They arise if a browser or a load balancer starts the trace and reports no span. Each waits for GiveUpAfter, and over MaxBytes the trace that's due soonest goes first, which protects requests that are about to time out. So whole traces are forced out before their errors come. Such traces also teach nothing, and are never outliers or routine.
  - To notice it, watch for TracesForcedOut and LateErrorsDropped growing while WaitingBytes stays near MaxBytes. Kept traces then often end as Quiet without being whole, and their operations are missing from ListLearned.
  - To avoid it, set ParentID to 0 on the span where a request enters your services, or have its parent reported. Failing that, lower GiveUpAfter, or give MaxBytes room for that long of such traffic, and for any backlog after a stall.

## Very large or long requests
A root ends last, so MaxTraceBytes or MaxAge may cut a request short before anyone knows whether it will fail. If a trace's Ending is TooLarge or TooOld and every span names a parent, it's kept, with the reason IsUnfinished. The small collector prints that as `unfinished`. The rest of its spans come in Late, and so does the root.

- **The price is that a runaway trace's later spans are all stored,** for as long as its decision is remembered, and even if it ends well. Watch LateSpansKept, and cap a trace in your storage if you need to.
- A trace that has a span with no parent is judged as usual, however large or old it is. So is one that goes quiet, is flushed or is forced out by MaxBytes, so keep MaxBytes well above MaxTraceBytes.

## Health checks
To stop storing routine requests, list their operations:

```go
settings := tracer.DefaultSettings()
settings.RoutineOperations = []tracer.RoutineOperation{
	{Service: "web", Operation: "GET /health"},
	{Operation: "GET /ready"}, // in every service
}
```

Names match exactly, except that an empty service matches every service. Order and repeats don't matter. A trace is *routine* if its first root matches an entry and names no parent, so a checkout that calls a health check isn't.

- A routine trace waits and is decided like any other, and is then dropped unless it's failed or slow. SlowAfter and SlowLimits apply as usual, and its late spans follow the decision.
- **A check with an error is always kept,** as any trace is. So a host whose checks keep failing stores every one.
- Being in the sample doesn't keep it, though a kept one is still called sampled if its id is in the sample.
- It's never called unusual, and takes no place in ShapeWindow, even if it's kept.
- A matching operation is never learned or judged, even if a list that you give to ReplaceLearned names it.
- The stats give RoutineTracesDropped. Those traces count in TracesDropped too.
- The entries are searched one by one, so prefer an empty service to an entry for each. Ten cost nothing that could be measured. A thousand added about 4 µs a request, and 1 s to loading 16 MiB of learned times.

## Outliers
The library learns how long each operation usually takes, by the first root's service and operation. As a trace is decided, it's first judged, and then teaches its time, whether it's kept or not. An outlier is kept with the reason IsOutlier. A kept trace's Usual has the median and limit that it was judged by, or is nil if it wasn't judged. The small collector prints those as `outlier, median 30ms, limit 40ms`.

- **A lasting slowdown becomes usual.** Outliers teach too, so you get its first requests and not the rest. With the defaults and a full window, that's about eleven. For a limit that never moves, use SlowAfter or SlowLimits.
- **Only the root's time is learned.** A slow call or async job doesn't make an outlier if the root took its usual time.
- A trace with an error is judged, but teaches nothing. One is neither judged nor teaches if its first root matches SlowLimits or RoutineOperations, names a parent, has a start that isn't positive, or ends before it starts.
- An operation is charged for the times that it has so far, and may displace others while it still fits, so leave room for full windows. One that can't fit in MaxLearnedBytes by itself is forgotten, and displaces no other.
- Learning took up to 2 µs a request, which is lost in the noise if requests have dozens of spans. That grows with the window, to about 30 µs at 100,000 times. Four such windows took 3 s to learn from a list, and the default 16 MiB of default windows took 0.1 s.

### Restarts
ListLearned gives each operation's names, times, and any median and limit, as plain data. Before you stop, flush, and then store the list:

```go
list, err := assembler.ListLearned()
if err != nil {
	log.Fatal(err)
}
saved, err := json.Marshal(list) // Put this in your storage.
if err != nil {
	log.Fatal(err)
}
```

After the restart, give it to the new Assembler:

```go
var list []tracer.Listing
if err := json.Unmarshal(saved, &list); err != nil {
	log.Printf("learning from scratch: %v", err)
} else if err := assembler.ReplaceLearned(list); err != nil {
	log.Printf("learning from scratch: %v", err)
}
```

You can call ReplaceLearned at any time. It reads only names and times, and learns them in order under this Assembler's own settings. A list with a negative time is refused with ErrNegativeTime, and changes nothing.

## Memory
Sizes are estimates of the worst case: 1,280 bytes a trace, 600 a span, and its texts and payload as the allocator may round them up. With MaxBytes full of the benchmark's requests, they really took 0.6 times that setting. A learned operation counts as 1,024 bytes, 36 for each time, and its names twice. The stats give LearnedOperations and LearnedBytes.

**The limits don't cap the process.** MaxBytes, MaxDecisionBytes and MaxLearnedBytes limit what's held, and not freed memory that the allocator keeps. So leave room for these:
- A whole batch goes in before anything is decided, and the output is built besides. The allocator may keep that memory for reuse, so keep batches small next to MaxBytes.
- It also keeps freed blocks of up to 1 KB by their size. When payloads slowly grew from 0 to 3 KB, it came to hold about 3 times MaxBytes. When kept traces gave way to dropped ones, it held about 1.4 times MaxDecisionBytes.
- The last ShapeWindow shapes count toward neither limit.

## Clocks
Each host's clock is shifted so that its calls fit inside their callers. NOTES.md has the rules, and these are their limits:
- **Without a span on the caller's host around each call, where a call goes is a guess, and calls may still be reordered.** The clocks that have to move all get one shift, if one makes every call in the trace fit, and that keeps their calls' order and spacing. Otherwise each is placed by itself. And a clock whose calls already fit stays still even if it's wrong, so a call that moves may pass one that stays.
- **No shift is shared if it would need the allowance for rounding while separate shifts fit exactly, or if any calls contradict each other,** even in a piece without a parent. Calls in a row can then still be stacked.
- **A timeout isn't taken for skew, if the caller fails.** A failed call that starts inside its failed caller may end after it. The price is that a clock that's a little ahead may go uncorrected, if only such calls show it.
- **It is if the caller succeeds with a fallback.** If web 0–1000 gives up on db 900–1500 and succeeds, db is moved to 200–800 though its clock is right, and may leave the critical path.
- **So is a call that only starts after its caller has failed.** If web 0–1000 fails while its call waits in db's queue, db 3000–3100 is moved to 500–600, which hides the wait.
- **If calls contradict each other, the trace's clocks get a best guess.** No call is set aside as the wrong one, so some may stick out, a right clock may move, and a wrong one may stay. **So set Host on every span.** Replicas that share only a service's name are taken for one clock, and usually contradict each other.
- **The request's own tree comes first.** A span that lacks its parent and calls nothing changes no other span's correction, provided the first root is another span and lasts at least 1 ms. A larger piece's calls count, but never so that fewer of a host's calls in the request's own tree fit.
- **Where a call goes is a guess, if its clock is far off and it's longer than its caller, or succeeded under one that failed.** It starts in the caller's middle, so the caller is charged for the first half. It may then stick out though it could have fit: under a failed web 0–1000, db 3010–3990 goes to 500–1480.
- **The two sides of a call are taken for two calls if they share an id,** as in Zipkin. A callee whose clock is far off is centered in the parent that they both name, and the critical path may count the call twice. So give the callee's side its own id, with the caller's side as its parent.
- **A span whose start was never set is taken as written,** as starting in 1970. It's no evidence of skew, but it makes its trace slow and can take the critical path, which shows you the broken sender.

## The critical path
The path is found by walking back from the root's end, by the corrected times. Async work below the root is never on it.
- Calls are cut to fit their caller, and the one that ended last is on the path. A call with no time left once it's cut doesn't compete, even if it ended nearest.
- The path has then reached that call's start. Of the caller's awaited calls that began before that moment, it takes the one that ended nearest to it, before or after.
- If that one ended after the moment, it's on the path up to the moment, and its own calls are cut to fit. The walk goes on from its start. The span's own times don't change.
- The caller's own start competes like a call's end. If it wins, the remaining time is the caller's.
- At equal distances, the earlier time wins. Of calls that end together once they're cut, the one that really ended last wins, and then the longest.

So if web calls db from 10 to 1510 ms, and then cache from 1509 by a clock that's a little behind, db is charged for 10 to 1509.

**Times alone can't always tell calls in a row from calls side by side.** A call that ran alongside the next one is put on the path if its end happens to be the nearest. And a call that the next one did wait for is left off if some other end, or the caller's start, is nearer.

## What's proved
These hold for every call of the Stet library that returns. The Go package around it is only tested. The claims are in tracer.stet.

Only the spans that arrived before a trace's decision count toward it. So an error or a slow root that comes after its trace was dropped is lost, even if it was a limit on memory that forced the decision. A trace's *first root* is its longest span that names no parent, or if there's none, the longest span at the top of one of its pieces (src/tree.stet).

**Which traces are kept**
- If an error arrives before its trace is decided, that trace is kept, whatever the limits on memory, and even if it's routine.
- A trace is kept if any of its spans reaches the slow limit, whatever its clocks say. That's the first root's limit in SlowLimits, or else SlowAfter.
- A trace that isn't routine is also kept if its id is in the sample, or if it's unusual.
- A trace in which every span names a parent is kept if it outgrows MaxTraceBytes, or reaches MaxAge before it goes quiet, however short memory is.
- A trace with no reason is dropped. A kept one is called failed, slow or sampled exactly if it is. It's called unfinished exactly if its Ending is TooLarge or TooOld and every span names a parent.
- A kept trace is called unusual exactly if fewer than UnusualBelow of the last ShapeWindow shapes were the same as its own. Each trace's shape is recorded once, kept or not.
- Two kinds of trace are never unusual, and their shapes aren't recorded: routine ones, and those that a flush, MaxAge or a limit on memory cut short while they lacked a parent. That no other trace is taken for the second kind is only tested.
- The sample depends only on the id and the rate, and a higher rate includes a lower one's sample.

**Routine traces** (src/routine.stet says which those are)
- One is kept only if it's failed or slow.
- It never adds to the recent shapes or to what's learned, and is never judged. The learned list never has a matching operation, whatever list was given.

**Outliers** (src/learning_rules.stet has the rules that these use)
- Each trace that's decided is judged once, by what had been learned just before, and then teaches its time. The only exceptions are those in the section on outliers above. A push or a flush learns nothing else.
- An outlier is kept, whatever the limits on memory, and no other trace is called one. A kept trace gives the true median and limit of the times that it was judged by, or none if it wasn't judged.
- The estimated size of what's learned is within MaxLearnedBytes after every call. Operations are only forgotten to make room, starting with the one that was last taught longest ago, or if they can't fit by themselves.
- The list has exactly what's learned. An assembler with the same settings that's given it has then learned exactly the same, in the same order. So it finds the same outliers in the same traces, if it decides them in the same order.
- Any other list is learned as if from requests. One is refused exactly if it has a negative time, and then nothing changes. Replacing what's learned never changes anything else.

**What a kept trace has**
- It has all the spans that arrived before its decision, once each and unchanged, and no others.
- It stops waiting, and doesn't come out again while its decision is remembered. After that, a late or repeated span starts a new trace with the same id, which may be kept too.
- A walk down from its roots finds each node exactly once, and finds a child only below a span whose id it names.
- Clock correction changes no span's duration, even a late one's.
- The critical path covers the first root's time with no gap or overlap, and charges a span only for time when it was running. Below the root, it charges nothing to async work or to what that called.
- The whole path follows the rules in the section on it above. Of the calls that compete there, it never passes over one for another that ended further from the moment reached. The choice among calls that end together is only tested.

**When a trace is decided**
- After a push, no trace is waiting that's quiet, too old or too large. Its age runs from its first span's arrival, and its silence from its last new span's.
- A push decides no other trace, except while the estimate is over MaxBytes, and then it takes the one that's due soonest.
- After a push, the estimated sizes of the waiting spans and of the decisions are within their limits. After a flush, nothing is waiting.

**Late spans**
- A decision is only forgotten to keep the estimate within MaxDecisionBytes, and an earlier call's go before a later one's. For one that's forgotten by the very call that made it, the proof may count its size as if all of its hosts had been shifted.
- While a decision is remembered, it says what was done with the trace and never changes. The trace's late spans are all returned if it was kept, and none are if it wasn't. A late span is returned once for each time that it's pushed.
- A late span gets the shift that its host had in the kept trace, unless that would overflow. If its host wasn't in the trace, it isn't moved.

## What's only tested
- That the estimates cover real memory, as glibc counts it. hosts/go/memory_test.go does so for steady traffic of many sizes. test/live_memory.c does so for bursts and changing traffic, and leaves out the freed blocks that the allocator keeps. Both are skipped without glibc 2.33 or later.
- That whole runs give the other traces exactly as an assembler with no RoutineOperations would, if it were never sent the routine ones. That's with ample memory for waiting or none, since routine traces do count toward MaxBytes and MaxDecisionBytes.
- Which trees have the same shape. A shape is a 64-bit hash, and the proofs hold for any hash.
- That a span is a root only if its parent is missing or a cycle was cut there, which of two equally long roots is first, and the order of children.
- Estimating skew. The proofs hold for any shifts, so a wrong estimate can give a wrong critical path. Requests with known skews test that calls end up inside their callers, to within 1 ms if times were rounded, and that right clocks stay still beside plainly wrong ones, and when calls run on after their callers fail. Others test that stray spans and pieces don't undo a correction, and that the clocks that move share a shift. One step is proved: given which clocks move and how far apart the calls need them, a shift that suits them all is found exactly if there is one (src/fit.stet).
- That the order of arrival doesn't change a trace that has the same spans.
- A kept trace's Ending and IsWhole. Those and whole critical paths are compared with a plain model.
- The order in which one flush decides its traces, which is the order in which they teach. Learning is also compared with a plain model, across restarts.
- The sample's size, and the stats.
- The Go package and the collector, including the list's trip through JSON, several goroutines at once, traces of 100,000 spans, a vendored copy, and that a stalled output or log loses no failed request.

It isn't proved that a call returns. Indexes and sums are checked at run time. If a bug failed one of those checks, or the library ran out of memory, the call would return an error and that Assembler's waiting traces would be lost.
