package tracer

import (
	"fmt"
	"math/rand/v2"
	"sync"
	"testing"
	"time"
)

// Each goroutine has a share of every request's spans, as if it served some of the services.
func TestGoroutinesUnderMemoryPressureLoseNoSpanOfAFailedTrace(t *testing.T) {
	const goroutines, requests = 5, 4000
	assembler := open(t, func(s *Settings) { s.MaxBytes = 1 << 20 })

	var mutex sync.Mutex
	stored := map[TraceID]map[uint64]int{}
	keep := func(output Output) {
		mutex.Lock()
		defer mutex.Unlock()
		nodes := output.Late
		for _, trace := range output.Kept {
			nodes = append(nodes, trace.Nodes...)
		}
		for _, node := range nodes {
			if stored[node.Span.TraceID] == nil {
				stored[node.Span.TraceID] = map[uint64]int{}
			}
			stored[node.Span.TraceID][node.Span.ID]++
		}
	}

	var group sync.WaitGroup
	for share := range goroutines {
		group.Add(1)
		go func() {
			defer group.Done()
			for n := range uint64(requests) {
				const size = spansPerRequest / goroutines
				batch := request(n, nil)[share*size:][:size]
				batch[0].IsError = n%100 == 0 // Whichever share comes first has an error.
				keep(must(assembler.Push(batch, time.Now())))
				if stats := must(assembler.Stats()); stats.WaitingBytes > 1<<20 {
					t.Errorf("over the limit: %+v", stats)
				}
			}
		}()
	}
	group.Wait()
	keep(Output{Kept: must(assembler.Flush())})

	expect(t, must(assembler.Stats()).TracesForcedOut > 0, true)
	expect(t, len(stored), requests/100)
	for _, counts := range stored {
		expect(t, len(counts), spansPerRequest)
		for _, count := range counts {
			expect(t, count, 1)
		}
	}
}

// Each trace is larger than the default MaxTraceBytes allows, and has tens of thousands of clocks.
func TestHugeTraces(t *testing.T) {
	const size = 100_000
	for name, parentOf := range map[string]func(id uint64) uint64{
		"chain":  func(id uint64) uint64 { return id - 1 },
		"fan":    func(id uint64) uint64 { return min(id-1, 1) },
		"cycle":  func(id uint64) uint64 { return id%size + 1 },
		"pieces": func(id uint64) uint64 { return id + size },
		// The request's own span has half of the spans below it, and a piece has the rest.
		"halves": func(id uint64) uint64 {
			if id == size/2 {
				return size + 1
			}
			return id - 1
		},
	} {
		t.Run(name, func(t *testing.T) {
			random := rand.New(rand.NewPCG(1, 2))
			spans := make([]Span, size)
			for i := range spans {
				id, start := uint64(i+1), 1+random.Int64N(1e15)
				spans[i] = Span{
					ID: id, ParentID: parentOf(id), Host: fmt.Sprint(random.IntN(size / 2)),
					Start: start, End: start + size - int64(i), IsError: true,
				}
			}

			kept := must(open(t, nil).Push(spans, noon)).Kept
			expect(t, []any{len(kept), kept[0].Ending, len(kept[0].Nodes)}, []any{1, TooLarge, size})
			for _, node := range kept[0].Nodes {
				expect(t, node.End-node.Start, node.Span.End-node.Span.Start)
			}
		})
	}
}

// In each trace, every span is on the critical path, and nearly all overlap the next one there.
func TestHugeCriticalPaths(t *testing.T) {
	// The calls begin late in the root, so that its start is never the nearest.
	const size = 100_000
	const begin, end = 40 * size, 70 * size
	for name, place := range map[string]func(i int64) (parent, start, stop int64){
		"in a row":           func(i int64) (int64, int64, int64) { return 0, 10 * i, 10*i + 11 },
		"outliving the root": func(i int64) (int64, int64, int64) { return 0, i, end + i },
		// At each step, all the calls that are already on the path ended nearer than the next one.
		"one inside another": func(i int64) (int64, int64, int64) {
			if i == size {
				return 0, i, 3 * size
			}
			return 0, i, 2*size - i
		},
		// Each odd span calls the next odd one, and then an even one that overlaps it.
		"deep": func(i int64) (int64, int64, int64) {
			stop := 10 * (2*size - i)
			if i%2 == 1 {
				return max(i-2, 0), i, stop - 10
			}
			return max(i-3, 0), stop - 1, stop + 5
		},
	} {
		t.Run(name, func(t *testing.T) {
			spans := []Span{{ID: 1, Start: 1, End: end, IsError: true}}
			for i := int64(1); i <= size; i++ {
				parent, start, stop := place(i)
				spans = append(spans, Span{
					ID: uint64(i + 1), ParentID: uint64(parent + 1), Start: begin + start, End: begin + stop,
				})
			}

			onPath := map[uint64]bool{}
			for _, segment := range must(open(t, nil).Push(spans, noon)).Kept[0].CriticalPath {
				onPath[segment.Node.Span.ID] = true
			}
			expect(t, len(onPath), len(spans))
		})
	}
}

// Each pass pushes ten requests, at a simulated 50,000 spans a second.
func BenchmarkPush(b *testing.B) {
	assembler := open(b, func(s *Settings) { *s = DefaultSettings() })
	var batch []Span
	for range 10 {
		batch = append(batch, request(1, make([]byte, 200))...)
	}

	for pass := range b.N {
		for i := range batch {
			n := uint64(pass*10 + i/spansPerRequest)
			batch[i].TraceID, batch[i].IsError = traceID(n), n%100 == 0
		}
		must(assembler.Push(batch, noon.Add(time.Duration(pass)*10*time.Millisecond)))
	}
	b.ReportMetric(float64(b.N*len(batch))/b.Elapsed().Seconds(), "spans/s")
}
