package tracer

import (
	"sync/atomic"
	"testing"
	"time"
)

const ms = time.Millisecond

var lastTrace atomic.Uint64

// timed returns a new request of one span.
func timed(operation string, took time.Duration) Span {
	return Span{
		TraceID: traceID(lastTrace.Add(1)), ID: 1, Service: "web", Operation: operation,
		Start: 1, End: 1 + int64(took),
	}
}

func decide(assembler *Assembler, spans ...Span) []Trace {
	return append(must(assembler.Push(spans, noon)).Kept, must(assembler.Flush())...)
}

func smallWindow(s *Settings) { s.LearnWindow, s.LearnAfter, s.LimitPerMille = 10, 5, 800 }

func afterFive(t *testing.T) *Assembler {
	assembler := open(t, smallWindow)
	for _, took := range []time.Duration{30, 10, 50, 20, 40} {
		expect(t, len(decide(assembler, timed("checkout", took*ms))), 0)
	}
	return assembler
}

func expectOutlier(t *testing.T, kept []Trace, by Usual) {
	t.Helper()
	expect(t, len(kept), 1)
	expect(t, kept[0].Reasons, Reasons{IsOutlier: true})
	expect(t, kept[0].Usual, &by)
}

func TestAnOutlierComesBackWithWhatItWasJudgedBy(t *testing.T) {
	expect(t, len(decide(afterFive(t), timed("checkout", 41*ms))), 0)
	expectOutlier(t, decide(afterFive(t), timed("checkout", 42*ms)), Usual{30 * ms, 40 * ms})
}
