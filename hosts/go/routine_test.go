package tracer

import (
	"sync"
	"testing"
	"time"
)

const health = "GET /health"

func TestEachRoutineOperationReachesTheLibrary(t *testing.T) {
	assembler := open(t, func(s *Settings) {
		s.SamplePerMillion = 1_000_000
		s.RoutineOperations = []RoutineOperation{{"web", health}, {"", "ping"}, {"cart", "load"}, {"web", "a\xff"}}
	})
	for operation, kept := range map[string]int{health: 0, "ping": 0, "load": 1, "a\xff": 0, "": 1} {
		expect(t, len(decide(assembler, timed(operation, 2*ms))), kept)
	}
	expect(t, must(assembler.Stats()).RoutineTracesDropped, 3)
}

func TestGoroutinesLoseNoFailedOrSlowCheck(t *testing.T) {
	const goroutines, rounds = 4, 200
	assembler := open(t, func(s *Settings) { s.RoutineOperations = []RoutineOperation{{Operation: health}} })

	var mutex sync.Mutex
	kept := map[Reasons]int{}
	var group sync.WaitGroup
	for range goroutines {
		group.Add(1)
		go func() {
			defer group.Done()
			for range rounds {
				fine, slow, failed := timed(health, 2*ms), timed(health, time.Second), timed(health, 2*ms)
				failed.IsError = true
				for _, trace := range decide(assembler, fine, slow, failed, timed("checkout", 2*ms)) {
					mutex.Lock()
					kept[trace.Reasons]++
					mutex.Unlock()
				}
			}
		}()
	}
	group.Wait()

	const each = goroutines * rounds
	expect(t, kept, map[Reasons]int{{IsSlow: true}: each, {IsFailed: true}: each})
	stats := must(assembler.Stats())
	expect(t, stats.RoutineTracesDropped, each)
	expect(t, stats.TracesDropped, 2*each)
	expect(t, stats.LearnedOperations, 1)
}
