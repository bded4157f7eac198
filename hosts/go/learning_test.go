package tracer

import (
	"encoding/json"
	"errors"
	"fmt"
	"math"
	"slices"
	"strings"
	"sync"
	"sync/atomic"
	"testing"
	"time"
)

func smallWindow(s *Settings) { s.LearnWindow, s.LearnAfter, s.LimitPerMille = 10, 5, 800 }

func afterFive(t *testing.T) *Assembler {
	assembler := open(t, smallWindow)
	for _, took := range []time.Duration{30, 10, 50, 20, 40} {
		expect(t, len(decide(assembler, timed("checkout", took*ms))), 0)
	}
	return assembler
}

func expectOutlier(t *testing.T, kept []Trace, by Usual) {
	t.Helper()
	expect(t, len(kept), 1)
	expect(t, kept[0].Reasons, Reasons{IsOutlier: true})
	expect(t, kept[0].Usual, &by)
}

func TestAnOutlierComesBackWithWhatItWasJudgedBy(t *testing.T) {
	expect(t, len(decide(afterFive(t), timed("checkout", 41*ms))), 0)
	expectOutlier(t, decide(afterFive(t), timed("checkout", 42*ms)), Usual{30 * ms, 40 * ms})
}

// restart returns a new Assembler that has been given the old one's list, by way of JSON.
func restart(t *testing.T, old *Assembler, change func(*Settings)) *Assembler {
	var list []Listing
	expect(t, json.Unmarshal(must(json.Marshal(must(old.ListLearned()))), &list), nil)
	assembler := open(t, change)
	expect(t, assembler.ReplaceLearned(list), nil)
	return assembler
}

func TestWhatWasLearnedSurvivesARestart(t *testing.T) {
	old := afterFive(t)
	decide(old, timed("checkout", 42*ms))
	expect(t, len(decide(restart(t, old, smallWindow), timed("checkout", 43*ms))), 0)
	expectOutlier(t, decide(restart(t, old, smallWindow), timed("checkout", 44*ms)), Usual{30 * ms, 42 * ms})

	narrow := restart(t, old, func(s *Settings) { smallWindow(s); s.LearnWindow = 3 })
	want := []Listing{{"web", "checkout", []time.Duration{20 * ms, 40 * ms, 42 * ms}, &Usual{40 * ms, 42 * ms}}}
	expect(t, must(narrow.ListLearned()), want)

	err := narrow.ReplaceLearned([]Listing{{Times: []time.Duration{1}}, {Operation: "search", Times: []time.Duration{-1}}})
	if !errors.Is(err, ErrNegativeTime) || !strings.Contains(err.Error(), "search") {
		t.Errorf("a negative time gave %v", err)
	}
	expect(t, must(narrow.ListLearned()), want)
}

func TestOddNamesAndTimesSurviveARestart(t *testing.T) {
	old := open(t, nil)
	expect(t, must(restart(t, old, nil).ListLearned()), []Listing{})

	decide(old, timed("", 0), timed("a\xff\x00<", math.MaxInt64-1))
	expect(t, must(restart(t, old, nil).ListLearned()), []Listing{
		{"web", "", []time.Duration{0}, nil},
		{"web", "a\uFFFD\x00<", []time.Duration{math.MaxInt64 - 1}, nil},
	})
}

func TestABusyOperationOutlastsAFloodOfOthers(t *testing.T) {
	for _, limit := range []int64{1 << 20, 0} {
		// With no room to wait, each request is decided by the push that brings it.
		assembler := open(t, func(s *Settings) { s.MaxLearnedBytes, s.MaxBytes = limit, 0 })
		var batch []Span
		for n := 1; n <= 200_000; n++ {
			batch = append(batch, timed(fmt.Sprint("GET /", n), 30*ms))
			if n%10 == 0 {
				expect(t, len(must(assembler.Push(append(batch, timed("checkout", 30*ms)), noon)).Kept), 0)
				expect(t, must(assembler.Stats()).LearnedBytes <= limit, true)
				batch = nil
			}
		}

		kept := decide(assembler, timed("checkout", 32*ms))
		list, stats := must(assembler.ListLearned()), must(assembler.Stats())
		expect(t, slices.ContainsFunc(list, func(l Listing) bool { return l.Operation == "GET /1" }), false)
		expect(t, stats.LearnedOperations, int64(len(list)))
		expect(t, limit-1100 < stats.LearnedBytes && stats.LearnedBytes <= limit, true) // no room for another
		if limit > 0 {
			expectOutlier(t, kept, Usual{30 * ms, 30 * ms})
		} else {
			expect(t, []int{len(kept), len(list)}, []int{0, 0})
		}
	}
}

// Each list has a usual time for every goroutine's operation, whichever moment it was taken at.
func TestGoroutinesLoseNoOutlierWhileTheListIsReplaced(t *testing.T) {
	const goroutines, requests = 4, 200
	assembler := open(t, func(s *Settings) { s.LearnAfter = 1 })
	for g := range goroutines {
		decide(assembler, timed(fmt.Sprint(g), 0))
	}

	var outliers atomic.Int64
	var group sync.WaitGroup
	for g := range goroutines {
		group.Add(1)
		go func() {
			defer group.Done()
			for n := range time.Duration(requests) {
				// Each request is its operation's slowest yet.
				outliers.Add(int64(len(decide(assembler, timed(fmt.Sprint(g), (n+1)*2*ms)))))
				if err := assembler.ReplaceLearned(must(assembler.ListLearned())); err != nil {
					t.Error(err)
				}
			}
		}()
	}
	group.Wait()
	expect(t, outliers.Load(), goroutines*requests)
}
