package tracer

import (
	"fmt"
	"strings"
	"testing"

	"tracer/internal/malloc"
)

// meter is an Assembler whose real memory can be read. Its traces never go quiet, and it has no
// memory for anything but what a test's settings allow.
type meter struct {
	*Assembler
	baseline int64
	traces   uint64
}

func measure(t *testing.T, change func(*Settings)) *meter {
	assembler := open(t, func(s *Settings) {
		s.MaxBytes, s.MaxDecisionBytes, s.MaxLearnedBytes, s.ShapeWindow = 0, 0, 0, 0
		change(s)
	})
	baseline, isKnown := malloc.InUse()
	if !isKnown {
		t.Skip("this C library can't tell how much memory is in use")
	}
	return &meter{Assembler: assembler, baseline: baseline}
}

func (m *meter) realBytes() int64 {
	bytes, _ := malloc.InUse()
	return bytes - m.baseline
}

// send pushes one batch of new traces, each with copies of these spans.
func (m *meter) send(traces int, spans []Span) Stats {
	var batch []Span
	for range traces {
		m.traces++
		for _, span := range spans {
			span.TraceID = traceID(m.traces)
			batch = append(batch, span)
		}
	}
	must(m.Push(batch, noon))
	return must(m.Stats())
}

// orphans returns the costliest kind of trace, in which each span names its own missing parent.
func orphans(count, nameSize, payloadSize int) []Span {
	name, payload := strings.Repeat("a", nameSize), make([]byte, payloadSize)
	spans := make([]Span, count)
	for i := range spans {
		spans[i] = Span{
			ID: uint64(i + 1), ParentID: uint64(count + i + 1),
			Service: name, Operation: name, Host: name, Payload: payload,
		}
	}
	return spans
}

// expectEstimate allows an estimate to be too high, but not so high that the limit is useless.
// Below 2 MiB, the 200 KB or so of spare blocks that the allocator keeps would count for too much.
func (m *meter) expectEstimate(t *testing.T, estimate int64) {
	t.Helper()
	if actual := m.realBytes(); estimate >= 2<<20 && (actual > estimate || actual < estimate/4) {
		t.Fatalf("%d bytes were estimated as %d", actual, estimate)
	}
}

func (m *meter) expectWithin(t *testing.T, limit int64) {
	t.Helper()
	if actual := m.realBytes(); actual > limit {
		t.Fatalf("%d bytes are in use, over the limit of %d", actual, limit)
	}
}

// Most of these sizes are just past a point where a table doubles or a block is rounded up.
func TestWaitingSpansTakeNoMoreRealMemoryThanAllowed(t *testing.T) {
	const limit = 8 << 20
	texts := []struct{ name, payload int }{{0, 0}, {1, 1}, {17, 257}, {513, 513}, {17, 5000}}
	traces := map[string][]Span{"typical": request(1, make([]byte, 200)), "large": orphans(1, 1, 128<<10+1)}
	for _, count := range []int{1, 2, 8, 9, 65, 257} {
		for _, size := range texts {
			traces[fmt.Sprintf("%d spans of %v", count, size)] = orphans(count, size.name, size.payload)
		}
	}

	for name, spans := range traces {
		t.Run(name, func(t *testing.T) {
			m := measure(t, func(s *Settings) { s.MaxBytes = limit })

			// It fills up, and then every trace is replaced.
			for stats := (Stats{}); stats.TracesForcedOut <= stats.WaitingTraces; {
				stats = m.send(1+8/len(spans), spans)
				m.expectWithin(t, limit)
				if stats.TracesForcedOut == 0 {
					m.expectEstimate(t, stats.WaitingBytes)
				}
			}
		})
	}
}

func TestDecisionsTakeNoMoreRealMemoryThanAllowed(t *testing.T) {
	const limit = 4 << 20
	for name, spans := range map[string][]Span{
		"dropped":                 {{ID: 1}},
		"kept":                    {{ID: 1, IsError: true}},
		"kept with skewed clocks": request(0, nil),
	} {
		t.Run(name, func(t *testing.T) {
			m := measure(t, func(s *Settings) { s.MaxDecisionBytes = limit })
			for stats := (Stats{}); int64(m.traces) <= 2*stats.Decisions; {
				stats = m.send(1+8/len(spans), spans)
				m.expectWithin(t, limit)
				m.expectEstimate(t, stats.DecisionBytes)
			}
		})
	}
}

func TestWhatIsLearnedTakesNoMoreRealMemoryThanAllowed(t *testing.T) {
	const limit = 4 << 20
	for _, size := range []struct{ name, times int }{{1, 1}, {17, 9}, {513, 1}, {17, 65}, {17, 513}, {17, 1100}} {
		t.Run(fmt.Sprint(size), func(t *testing.T) {
			m := measure(t, func(s *Settings) { s.MaxLearnedBytes = limit })
			name := strings.Repeat("a", size.name)

			// It fills up, and then every operation is replaced.
			for n, stats := int64(0), (Stats{}); n <= 2*stats.LearnedOperations; n++ {
				for left := size.times; left > 0; left -= 50 {
					stats = m.send(min(left, 50), []Span{{Service: name, Operation: fmt.Sprint(name, n), Start: 1, End: 1}})
				}
				m.expectWithin(t, limit)
				m.expectEstimate(t, stats.LearnedBytes)
			}
		})
	}
}
