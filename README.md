# tracer
This library picks out the requests that are worth storing, from the timing records that a system's services report. A collector written in Go calls it, and keeps the network, the storage and the clock to itself.

A *span* records one piece of work, with its service, its operation, its times and the id of its parent. The spans of one request make a *trace*. They arrive in any order, so the library holds them until the trace has gone quiet, and then *decides* whether to keep it or drop it. It keeps the traces that failed or were slow or unusual, and a sample of the rest. You get each as a tree, corrected for the differences between its hosts' clocks, and with its *critical path*, which is the chain of calls that determined how long it took.

## Try it
You need Stet, Go 1.24 or later, and a C compiler.

    stet release tracer.stet --lib c -o hosts/go/lib
    cd hosts/go
    go run ./cmd/collector < cmd/collector/sample.jsonl

That small collector reads spans as JSON lines, and prints what it would store. The sample has six health checks, of which the first three are kept because nothing like them has been seen yet. It also has a failed checkout, in which the bank's clock was 3 s behind.

    trace 00000000000000000000000000000001 (flushed): unusual
      at 0s: web GET /health took 1ms, 1ms critical
    trace 00000000000000000000000000000002 (flushed): unusual
      at 0s: web GET /health took 1ms, 1ms critical
    trace 00000000000000000000000000000003 (flushed): unusual
      at 0s: web GET /health took 1ms, 1ms critical
    trace 4bf92f3577b34da6a3ce929d0e0e4736 (flushed): failed unusual
      at 0s: web POST /checkout took 120ms and failed, 14ms critical
        at 4ms: stock reserve took 36ms, 36ms critical
        at 5ms: cart load took 20ms
        at 45ms: web call bank took 70ms and failed, 4ms critical
          at 47ms: bank charge took 66ms and failed, shifted 3s, 66ms critical
        at 300ms: mail send apology took 50ms

## Call it from Go
In your own module, run `go mod edit -require tracer@v0.0.0 -replace tracer=PATH/hosts/go`, where PATH is this folder. If you use `go mod vendor`, run it again after each new build, since it copies the built library too.

```go
package main

import (
	"fmt"
	"log"
	"time"

	"tracer"
)

func main() {
	settings := tracer.DefaultSettings()
	settings.RoutineOperations = []tracer.RoutineOperation{{Operation: "GET /health"}} // in every service
	assembler, err := tracer.New(settings)
	if err != nil {
		log.Fatal(err)
	}
	defer assembler.Close()

	// Push each batch as it arrives, and push nil every second so that quiet traces get decided.
	span := tracer.Span{TraceID: tracer.TraceID{1}, ID: 1, Service: "web", Operation: "GET /", IsError: true}
	output, err := assembler.Push([]tracer.Span{span}, time.Now())
	if err != nil {
		log.Fatal(err)
	}
	fmt.Println(len(output.Kept), len(output.Late)) // Store both. This prints 0 0.

	// Flush before you stop, or the traces that are still waiting are lost.
	kept, err := assembler.Flush()
	if err != nil {
		log.Fatal(err)
	}
	fmt.Println(kept[0].Reasons.IsFailed) // This prints true.
}
```

hosts/go/types.go describes what goes in and comes out, including the stats. Goroutines may share an Assembler. Read [the limits and warnings](#limits-and-warnings) before you write a real collector. The other examples go at the end of this `main`.

### Restarts
The library learns how long each operation usually takes. To keep that across a restart, flush, and then store the list of what's learned. This example also needs `encoding/json`.

```go
list, err := assembler.ListLearned()
if err != nil {
	log.Fatal(err)
}
saved, err := json.Marshal(list) // Put this in your storage.
if err != nil {
	log.Fatal(err)
}

// After the restart, or at any other time, give it to the new Assembler.
var restored []tracer.Listing
if err := json.Unmarshal(saved, &restored); err != nil {
	log.Printf("learning from scratch: %v", err)
} else if err := assembler.ReplaceLearned(restored); err != nil {
	log.Printf("learning from scratch: %v", err)
}
```

## Settings
| Setting | Default | Meaning |
|-|-|-|
| QuietAfter | 5 s | A trace is quiet once no new span has come for this long. |
| GiveUpAfter | 60 s | This replaces QuietAfter while a span names a parent that hasn't come. |
| MaxAge | 10 min | A trace is too old this long after its first span came. |
| MaxTraceBytes | 16 MiB | A trace is too large once it outgrows this. |
| MaxBytes | 256 MiB | This is the memory for all the waiting spans. |
| MaxDecisionBytes | 64 MiB | This is the memory for decisions. The default holds some 550,000. |
| SlowAfter | 1 s | This is the slow limit, unless SlowLimits gives another. |
| SlowLimits | none | These are slow limits for particular operations. |
| RoutineOperations | none | These are operations, such as health checks, that you'd rather not store. |
| UnusualBelow, ShapeWindow | 3, 100,000 | A shape is unusual if fewer than 3 of the last 100,000 shapes were the same. |
| SamplePerMillion | 10,000 | This many in a million trace ids are in the sample. |
| LearnWindow | 1,000 | Each operation remembers this many of its latest times, and 0 turns learning off. |
| LearnAfter | 100 | An operation is judged once it has this many times or a full window, and at least one. |
| LimitPerMille | 990 | Of an operation's n times, shortest first, its learned limit is the one at n × this / 1,000, rounded up, and at least the first. |
| OutlierMargin | 1 ms | A request is an outlier if it exceeds its learned limit by more than this. |
| MaxLearnedBytes | 16 MiB | This is the memory for what's learned. The default holds some 450 full windows. |

An entry in SlowLimits or RoutineOperations *matches* a span with exactly its service and operation, except that an empty service matches every service.

## The rules, and what's proved
The rules in this section are proved for every call of the Stet library that returns, apart from [what's only tested](#whats-only-tested). The claims are in tracer.stet.

A trace's *first root* is its longest span that names no parent. If there's none, it's the longest span at the top of a *piece*, which is a part of the tree whose parent hasn't come. A trace's *shape* is its tree of services and operations, whatever the order of the calls. Repeats of a call count as 1, 2 to 9, 10 to 99, 100 to 999 or more.

### When a trace is decided
- A push decides every trace that's quiet, too old or too large, and a flush decides them all.
- A push decides no other trace, unless the waiting spans are over MaxBytes. Then it forces out the one that's due soonest, until the rest fit.
- After each call, the estimated sizes of the waiting spans, the decisions and what's learned are within their limits.

### Which traces are kept
A trace is judged by the spans that arrived before its decision. However short memory is, it's kept if it has any of these reasons, and otherwise it's dropped. A kept trace gives exactly the reasons that it has.
- It's *failed* if any span has an error.
- It's *slow* if any span lasts as long as the slow limit, whatever the clocks say. An entry in SlowLimits that matches the first root sets that limit. One that names the service wins over one that doesn't, and among equals the first wins.
- It's *unusual* if its shape is. Each trace's shape is recorded once, kept or not. But a trace that a flush, MaxAge or a limit on memory cut short while it lacked a parent is never unusual, and its shape isn't recorded.
- It's *sampled* if its id is in the sample. That depends only on the id and the rate, and a higher rate includes a lower one's sample.
- It's *unfinished* if every span names a parent, and it ended as too large, or as too old before it went quiet. A root ends last, so nobody knows yet whether such a request will fail. The rest of its spans come late.
- It's an *outlier* if its first root took too long for its operation, by what has been learned.

Routine traces are the one exception. A trace is *routine* if its first root names no parent and matches RoutineOperations, so a checkout that calls a health check isn't. It waits like any other, and is then kept only if it's failed or slow, even if it's sampled. It's never unusual, and its shape isn't recorded.

### What's learned
- As each trace is decided, its first root's time is judged by what has been learned of that service and operation, and is then learned, whether the trace is kept or not. A push or a flush learns nothing else. A kept trace's Usual has the median and limit that it was judged by, or is nil if it wasn't judged.
- A failed trace is judged, but teaches nothing. A trace does neither if its first root names a parent, has a start that isn't positive, or ends before it starts.
- An operation that matches SlowLimits or RoutineOperations is never learned or judged, even from a list.
- Operations are only forgotten to make room, starting with the one that was last taught longest ago. One that can't fit by itself is forgotten, and displaces no other.
- ListLearned gives exactly what's learned. An Assembler with the same settings that's given the list has learned exactly the same. So it finds the same outliers in the same traces, if it decides them in the same order.
- ReplaceLearned reads only a list's names and times, and learns them in order, under its own settings, as if from requests. It changes nothing but what's learned. It refuses a list, with ErrNegativeTime, exactly if that has a negative time, and then changes nothing at all.

### What a kept trace has
- It has all the spans that arrived before its decision, once each and unchanged, and no others.
- A walk down from its roots finds each span exactly once, and finds a child only below a span whose id it names.
- Correcting its clocks changes no span's duration.
- Its critical path covers the first root's time with no gap or overlap, and charges a span only for time when it was running. Below the root, it charges nothing to async work or to what that called.

The path is found by walking back from the first root's end, by the corrected times.
1. Calls are cut to fit their caller, and one with no time left doesn't compete.
2. Of the caller's awaited calls that began before the moment that the walk has reached, the one that ended nearest to that moment is on the path. The caller's own start competes like a call's end, and if it wins, the remaining time is the caller's.
3. If the call ended after the moment, it's on the path up to the moment, and its own calls are cut to fit. The walk then goes on from the call's start.
4. At equal distances, the earlier time wins. Of calls that end together once they're cut, the one that really ended last wins, and then the longest.

So if web calls db from 10 to 1510 ms, and then cache from 1509 by a clock that's a little behind, db is charged for 10 to 1509.

### Late spans
A span is *late* if it arrives while its trace's decision is remembered.
- A remembered decision says what was done with the trace and never changes, and the trace doesn't come out again meanwhile.
- If the trace was kept, a late span is returned in Late, once for each time that it's pushed. Otherwise it's dropped.
- A late span keeps its duration, and gets the shift that its host had in the kept trace, unless that would overflow. If its host wasn't in the trace, it isn't moved.
- A decision is only forgotten to keep within MaxDecisionBytes, and an earlier call's go before a later one's. For one that's forgotten by the very call that made it, the proof may count its size as if all of its hosts had been shifted.

## What's only tested
- The Go package and the collector are only tested. That includes the examples here, several goroutines at once, traces of 100,000 spans, a vendored copy, and an output or a log that stalls.
- Tests check that the estimates cover real memory, as glibc counts it. Those of bursts and changing traffic leave out the freed blocks that the allocator keeps. All are skipped without glibc 2.33 or later.
- The proofs hold for any shifts of the clocks, so a wrong shift can give a wrong critical path. Requests with known skews test that calls end up inside their callers, to within 1 ms if times were rounded, and that right clocks stay still beside plainly wrong ones and after timeouts. Others test stray spans, pieces and shared shifts. One step is proved: given which clocks move and how far apart the calls need them, a shift that suits them all is found exactly if there is one.
- A shape is a 64-bit hash, and the proofs hold for any hash. Tests check which trees have the same shape, and that no other trace is taken for one that was cut short while it lacked a parent.
- Tests check that a span is a root only if its parent is missing or a cycle was cut there, which of two equally long roots is first, the order of children, and the critical path's choice among calls that end together.
- Tests check that the order of arrival doesn't change a trace, the order in which one flush decides its traces, the sample's size, and the stats.
- A kept trace's Ending and IsWhole are compared with a plain model. So are whole critical paths, and learning across restarts.
- Whole runs are compared with an Assembler that has no RoutineOperations and is never sent the routine traces, and the other traces come out the same. That's with ample memory for waiting or none, since routine traces do count toward MaxBytes and MaxDecisionBytes.

It isn't proved that a call returns. Indexes and sums are checked at run time. If a bug failed one of those checks, or the library ran out of memory, the call would return an error and that Assembler's waiting traces would be lost.

## Limits and warnings
### How a failed request can still be lost
**An error that comes after its trace was dropped is lost,** even if a limit on memory forced the decision, and so is a slow root. Only LateErrorsDropped shows it, and only for errors. It happens to an async job that fails more than QuietAfter after its request succeeded, and to a request that's silent for GiveUpAfter and then fails. So set GiveUpAfter above your longest timeout or silence, and QuietAfter above your senders' delays and the jobs that you care about.

**Only a trace that has no root yet is kept as unfinished.** One that has its root, or goes quiet, is flushed or is forced out by MaxBytes, needs another reason. So keep MaxBytes well above MaxTraceBytes.

**Traces whose root's parent never comes can crowd out the rest.** They arise if a browser or a load balancer starts the trace and reports no span. Each waits for GiveUpAfter, so over MaxBytes, whole traces are forced out first, before their errors come. Such traces also teach nothing, and are never outliers or routine.
- To notice it, watch for TracesForcedOut and LateErrorsDropped growing while WaitingBytes stays near MaxBytes. Kept traces then often end as Quiet without being whole, and their operations are missing from ListLearned.
- To avoid it, set ParentID to 0 on the span where a request enters your services, or have its parent reported. Failing that, lower GiveUpAfter, or give MaxBytes room for that long of such traffic.

**Don't let the time that you wait for storage count toward deadlines.** If you stop taking in spans while you store, and then push with `time.Now()`, traces seem to have gone quiet while their errors were still unread. So add up those waits and take them off the time of every push, as the small collector does.

```go
var waited time.Duration
for _, batch := range [][]tracer.Span{{span}} { // This stands in for your input.
	output, err := assembler.Push(batch, time.Now().Add(-waited))
	if err != nil {
		log.Fatal(err)
	}
	began := time.Now()
	fmt.Println(len(output.Kept), len(output.Late)) // This stands in for your storage, and prints 0 1.
	waited += time.Since(began)
}
```

- Count every wait that holds up your input, even for a log. Storing from another goroutine doesn't avoid this, since its queue must have a limit, and you then wait for room in it.
- Keep memory bounded meanwhile by making senders wait. A sender that gives up loses its spans, and so does one whose spans are still unread when you stop.
- A backlog comes in faster than it was sent, so leave room for it in MaxBytes.

### What your storage gets
- **One trace id can come out twice, so storage mustn't overwrite by id.** Once a decision is forgotten, another span with that id starts a new trace, which is judged by itself. Storage should also tolerate a late span that it already has.
- **A runaway trace's later spans are all stored,** if it was kept as unfinished. That's for as long as its decision is remembered, and even if it ends well. Watch LateSpansKept, and cap a trace in your storage if you need to.
- A host whose health checks keep failing stores every one.
- If operations' names have ids in them, every trace is unusual.
- A lasting slowdown becomes usual, since outliers teach too. With the defaults and a full window, you get about its first eleven requests. For a limit that never moves, use SlowAfter or SlowLimits.
- A slow call or async job doesn't make an outlier if the root took its usual time.

### Memory
Sizes are estimates of the worst case. A waiting trace counts as 1,280 bytes, and a span as 600 plus its texts and payload. With MaxBytes full of the benchmark's requests, they really took 0.6 times that setting. A learned operation counts as 1,024 bytes, its names twice, and 36 bytes for each time that it has so far. It may displace others as it grows, so leave room for full windows.

**The limits don't cap the process,** so leave room for these:
- A whole batch goes in before anything is decided, and the output is built besides. The allocator may keep that memory for reuse, so keep batches small next to MaxBytes.
- It also keeps freed blocks of up to 1 KB by their size. When payloads slowly grew from 0 to 3 KB, it came to hold about 3 times MaxBytes. When kept traces gave way to dropped ones, it held about 1.4 times MaxDecisionBytes.
- The last ShapeWindow shapes count toward no limit.

### Speed
- A call costs about 10 µs, so push in batches. In batches of 500, one Assembler took about two million spans a second (`go test -bench .`).
- Learning took up to 2 µs a request. That grows with LearnWindow, to about 30 µs at 100,000 times.
- **ReplaceLearned took 114 s for one window of a million times, and every other call waits for it.** It took 3 s for four windows of 100,000, and 0.1 s for the default 16 MiB of default windows.
- RoutineOperations is searched one entry at a time, so prefer an empty service to an entry for each. Ten entries cost nothing that could be measured. A thousand added about 4 µs a request, and 1 s to loading 16 MiB of learned times.

### Clocks and the critical path
Each host's clock is shifted so that its calls fit inside their callers, by the rules in NOTES.md. The times in these examples are in milliseconds.
- **Set Host on every span.** Replicas that share only a service's name are taken for one clock, and their calls usually contradict each other. The trace's clocks then get a best guess. No call is set aside as the wrong one, so some may stick out, a right clock may move, and a wrong one may stay.
- **Without a span on the caller's host around each call, where a call goes is a guess, and calls may be reordered.** The clocks that have to move keep their order only if one shift fits them all. A clock whose calls already fit stays still even if it's wrong, so a call that moves may pass one that stays.
- **No shift is shared if it would need the allowance for rounding while separate shifts fit exactly, or if any calls contradict each other,** even in a piece. Calls in a row can then still be stacked.
- **A piece's calls can move the request's hosts,** but never so that fewer of a host's calls in the request's own tree fit. A piece that calls nothing changes no other span's correction, provided the first root is another span and lasts at least 1 ms.
- **A timeout isn't taken for skew if the caller fails,** so a clock that's a little ahead may go uncorrected, if only failed calls that start inside their failed callers show it.
- **A timeout is taken for skew if the caller succeeds with a fallback.** If web 0–1000 gives up on db 900–1500 and succeeds, db is moved to 200–800 though its clock is right, and may leave the critical path.
- **So is a call that only starts after its caller has failed.** If web 0–1000 fails while its call waits in db's queue, db 3000–3100 is moved to 500–600, which hides the wait.
- **A call whose clock is far off starts in its caller's middle, if it's longer than its caller or succeeded under one that failed.** The caller is charged for the first half, and the call may stick out though it could have fit. Under a failed web 0–1000, db 3010–3990 goes to 500–1480.
- **The two sides of a call are taken for two calls if they share an id,** as in Zipkin. A callee whose clock is far off is centered in the parent that they both name, and the critical path may count the call twice. So give the callee's side its own id, with the caller's side as its parent.
- **A span whose start was never set is taken to start in 1970.** It's no evidence of skew, but it makes its trace slow and can take the critical path, which shows you the broken sender.
- **Times alone can't always tell calls in a row from calls side by side.** A call that ran alongside the next one is put on the critical path if its end happens to be the nearest. And a call that the next one did wait for is left off if some other end, or the caller's start, is nearer.
