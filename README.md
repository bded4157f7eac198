# tracer
A library that assembles spans into request traces, for a collector written in Go. You push spans as they arrive. It builds each request's tree, decides when the trace has gone quiet, corrects skewed clocks, finds the critical path, and gives back the traces that are failed, slow, unusually shaped or in a repeatable sample. It has no network, storage or clock of its own.

## Build and try it
You need Stet, Go 1.24 or later, and a C compiler.

    stet release tracer.stet --lib c -o hosts/go/lib
    cd hosts/go
    go run ./cmd/collector < cmd/collector/sample.jsonl

That small collector reads spans as JSON lines, and prints what it would store. In this trace, the bank's clock was 3 s behind:

    trace 4bf92f3577b34da6a3ce929d0e0e4736 (flushed): failed unusual
      at 0s: web POST /checkout took 120ms and failed, 14ms critical
        at 4ms: stock reserve took 36ms, 36ms critical
        at 5ms: cart load took 20ms
        at 45ms: web call bank took 70ms and failed, 4ms critical
          at 47ms: bank charge took 66ms and failed, shifted 3s, 66ms critical
        at 300ms: mail send apology took 50ms

## Call it from Go
In your own module, run `go mod edit -require tracer@v0.0.0 -replace tracer=PATH/hosts/go`, and import `tracer`.

```go
assembler, err := tracer.New(tracer.DefaultSettings())
if err != nil {
	log.Fatal(err)
}
defer assembler.Close()

// Push each batch as it arrives, and push nil every second so that quiet traces get decided.
span := tracer.Span{TraceID: tracer.TraceID{1}, ID: 1, Service: "web", Operation: "GET /", IsError: true}
output, err := assembler.Push([]tracer.Span{span}, time.Now())
if err != nil {
	log.Fatal(err)
}
fmt.Println(len(output.Kept), len(output.Late)) // Store both. This prints 0 0.

// Flush before you stop, or the traces that are still waiting are lost.
kept, err := assembler.Flush()
if err != nil {
	log.Fatal(err)
}
fmt.Println(kept[0].Reasons.IsFailed) // true
```

hosts/go/types.go describes what goes in and comes out. Goroutines may share an Assembler. Push in batches, since a call costs about 10 µs. In batches of 500, one Assembler took about two million spans a second (`go test -bench .`).

## Settings
| Setting | Default | Meaning |
|-|-|-|
| QuietAfter | 5 s | A trace that looks whole is decided once no new span has come for this long. |
| GiveUpAfter | 60 s | The same, if a span names a parent that hasn't come. Set it above the longest silence in a request. |
| MaxAge | 10 min | A trace that never goes quiet is decided this long after its first span came. |
| MaxBytes | 256 MiB | The memory for waiting spans. Above it, the traces that are due soonest are decided at once. |
| MaxTraceBytes | 16 MiB | A trace that outgrows this is decided at once, so that it doesn't force out the others. |
| MaxDecisionBytes | 64 MiB | The memory for decisions, which holds some 550,000. The oldest are forgotten first. |
| SlowAfter | 1 s | A trace is slow if any of its spans took at least this long. |
| SlowLimits | none | Other values of SlowAfter, by the root's service and operation. |
| UnusualBelow, ShapeWindow | 3, 100,000 | A shape is unusual if fewer than 3 of the last 100,000 traces had it. |
| SamplePerMillion | 10,000 | The share of trace ids that are in the sample. |

A *shape* is the tree of services and operations, whatever the order of the calls. Repeats of a call count as 1, 2 to 9, 10 to 99, 100 to 999 or more. So keep ids out of operations' names, or every trace will be unusual.

Sizes are estimates of the worst case: 600 bytes a span, and its texts and payload as the allocator may round them up. A call can briefly add its own batch and output.

## The critical path
The path is found by walking back from the root's end, by the corrected times. Async work is never on it.
- Calls are cut to fit their caller, and the one that ended last is on the path.
- The path has then reached that call's start. Of the caller's awaited calls that began before that moment, it takes the one that ended nearest to it, before or after.
- If that one ended after the moment, it's on the path up to the moment, and its own calls are cut to fit. The walk goes on from its start. The span's own times don't change.
- The caller's own start competes like a call's end. If it wins, the remaining time is the caller's.
- At equal distances, the earlier time wins. Of calls that end together once they're cut, the one that really ended last wins, and then the longest.

So if web calls db from 10 to 1510 ms, and then cache from 1509 by a clock that's a little behind, db is charged for 10 to 1509.

**Times alone can't always tell calls in a row from calls side by side.** A call that ran alongside the next one is put on the path if its end happens to be the nearest. And a call that the next one did wait for is left off if some other end, or the caller's start, is nearer.

## What's proved
These hold for every call of `push` and `flush` that returns:
- If an error arrives before its trace is decided, that trace is kept, whatever the limits on memory. So is a trace whose id is in the sample.
- A kept trace has all the spans that arrived before its decision, unchanged, and no others.
- While a decision is remembered, it says what was done with the trace and never changes. The trace's late spans are all returned if it was kept, and none are if it wasn't.
- Clock correction changes no span's duration, even a late one's.
- The critical path covers the root's time with no gap or overlap, and charges a span only for time when it was running.
- After a push, the estimated sizes of the waiting spans and of the decisions are within their limits. After a flush, nothing is waiting.

It's also proved that the sample depends only on the id and the rate, and that a higher rate includes a lower one's sample.

Each step of the critical path's walk is proved to choose an awaited call that had begun, or the caller's start, and never to pass over one that ended nearer to the moment reached, or as near and earlier. That's by the cut times, and among the calls that still take some time.

## What's only tested
- When a trace is decided, and that a repeated span comes out once. These are compared with a plain model.
- That decisions are forgotten oldest first, and only when they have to be.
- Linking spans into a tree, and estimating skew.
- Which of the calls that end together is on the critical path, and that the path is made of the calls that were chosen. Whole paths are compared with a plain model.
- What counts as slow or unusual, the sample's size, and the stats.
- The Go package and the collector, including several goroutines at once and traces of 100,000 spans.

Indexes and sums are checked at run time. If a bug failed one of those checks, or the library ran out of memory, the call would return an error and that Assembler's waiting traces would be lost.
