package tracer

import "time"

// TraceID is a trace's id, in the byte order of W3C Trace Context.
type TraceID [16]byte

// Span is one timed piece of work. No span is refused, but bytes in its names that aren't UTF-8
// are replaced by U+FFFD.
type Span struct {
	TraceID   TraceID
	ID        uint64
	ParentID  uint64 // 0 for the span that began the request
	Service   string
	Operation string
	Host      string // the machine whose clock gave the times; if empty, Service stands in
	Start     int64  // nanoseconds since 1970
	End       int64
	IsError   bool
	IsAsync   bool   // the parent didn't wait for this work
	Payload   []byte // anything else that you want back with the span
}

// Node is a span in its place in a trace.
type Node struct {
	Span       Span    // as it was pushed
	Start, End int64   // by the root's clock
	Children   []*Node // earliest first
}

// Segment is a stretch of time in which the request was waiting for Node's own work.
type Segment struct {
	Node       *Node
	Start, End int64
}

// Reasons has every reason for which a trace was kept. IsUnfinished means that it grew too large or
// too old to wait for before its root came.
type Reasons struct{ IsFailed, IsSlow, IsUnusual, IsSampled, IsOutlier, IsUnfinished bool }

// Usual is what an operation's learned times say of it. A request is an outlier if it exceeds Limit
// by more than OutlierMargin.
type Usual struct{ Median, Limit time.Duration }

// Ending says why a trace stopped waiting for more spans.
type Ending string

const (
	Quiet          Ending = "quiet"
	TooOld         Ending = "too_old"
	TooLarge       Ending = "too_large"
	MemoryPressure Ending = "memory_pressure"
	Flushed        Ending = "flushed"
)

// Trace is a trace that's worth storing.
type Trace struct {
	ID           TraceID
	Reasons      Reasons
	Usual        *Usual // what the request's time was judged by, or nil if it wasn't judged
	Ending       Ending
	IsWhole      bool      // false if some span names a parent that never arrived
	Nodes        []Node    // every span
	Roots        []*Node   // the request's own span, and then any pieces that lack a parent
	CriticalPath []Segment // from the start of Roots[0] to its end
}

// Output is what the caller should store.
type Output struct {
	Kept []Trace // the traces that were just decided and kept
	Late []Node  // spans of traces that were kept earlier, corrected as those were
}

// Listing is what's been learned about one operation. It's plain data, which can be stored as JSON.
type Listing struct {
	Service, Operation string
	Times              []time.Duration // oldest first
	Usual              *Usual          // nil until the operation has enough times to be judged
}

// SlowLimit replaces SlowAfter for the requests that begin with one operation. An empty Service
// matches every service, but an entry that names the service wins. Among equals, the first wins.
type SlowLimit struct {
	Service, Operation string
	SlowAfter          time.Duration
}

// RoutineOperation names an operation such as a health check. An empty Service matches every service.
type RoutineOperation struct{ Service, Operation string }

// Settings are described in README.md. Start from DefaultSettings, since a zero means zero.
type Settings struct {
	QuietAfter       time.Duration
	GiveUpAfter      time.Duration
	MaxAge           time.Duration
	MaxBytes         int64
	MaxTraceBytes    int64
	MaxDecisionBytes int64
	SlowAfter        time.Duration
	SlowLimits       []SlowLimit
	UnusualBelow     int64
	ShapeWindow      int64
	SamplePerMillion int64
	LearnWindow      int64
	LearnAfter       int64
	LimitPerMille    int64
	OutlierMargin    time.Duration
	MaxLearnedBytes  int64

	RoutineOperations []RoutineOperation
}

// Stats has what an Assembler has done since it was made, and what it holds now.
type Stats struct {
	SpansPushed          int64
	SpansRepeated        int64 // exact repeats of spans that were still waiting
	LateSpansKept        int64
	LateSpansDropped     int64
	LateErrorsDropped    int64 // if this grows, traces are being decided too soon
	TracesKept           int64
	TracesDropped        int64
	RoutineTracesDropped int64 // these count in TracesDropped too
	TracesForcedOut      int64 // cut short by a limit on memory, whether kept or not

	WaitingTraces, WaitingBytes     int64
	Decisions, DecisionBytes        int64
	LearnedOperations, LearnedBytes int64
}
