package main

import (
	"bytes"
	"context"
	"fmt"
	"io"
	"log"
	"math/rand/v2"
	"os"
	"strings"
	"sync"
	"testing"
	"time"

	"tracer"
)

// sideBySide runs subtests that mostly sleep all at once, however few cores there are.
func sideBySide[Case any](t *testing.T, cases []Case, test func(*testing.T, Case)) {
	var group sync.WaitGroup
	for _, it := range cases {
		group.Add(1)
		go func() {
			defer group.Done()
			t.Run(fmt.Sprint(it), func(t *testing.T) { test(t, it) })
		}()
	}
	group.Wait()
}

func TestFailedCallsArePrintedHoweverLateTheOutputIsRead(t *testing.T) {
	sideBySide(t, []time.Duration{0, 12 * time.Second}, func(t *testing.T, unreadFor time.Duration) {
		in, sender := io.Pipe()
		stored, out := io.Pipe()
		go func() { out.CloseWithError(collect(context.Background(), tracer.DefaultSettings(), in, out)) }()

		send := func(first, count, id, parent int, service string, isError bool) {
			var lines strings.Builder
			for n := range count {
				lines.WriteString(line(first+n, id, parent, service, isError))
			}
			io.WriteString(sender, lines.String())
		}
		go func() {
			defer sender.Close()
			send(1001, 2000, 1, 0, "cart", true)
			time.Sleep(4 * time.Second)
			send(1, 1000, 1, 0, "web", false)
			time.Sleep(3 * time.Second)
			send(1, 1000, 2, 1, "db", true)
		}()

		time.Sleep(unreadFor)
		printed, err := io.ReadAll(stored)
		if calls := strings.Count(string(printed), "db  took 1ms and failed"); err != nil || calls != 1000 {
			t.Errorf("%d of 1000 failed calls were printed (%v)", calls, err)
		}
	})
}

// stalling is an output that's slow to take the first few writes that have a marker in them.
type stalling struct {
	strings.Builder
	marker string
	stalls int
	each   time.Duration
}

func (s *stalling) Write(text []byte) (int, error) {
	if s.stalls > 0 && bytes.Contains(text, []byte(s.marker)) {
		s.stalls--
		time.Sleep(s.each)
	}
	return s.Builder.Write(text)
}

// drawnTraffic returns failed requests of two spans each, in any order. Among them are bad lines,
// and spans that are printed at once: traces that are too large, and the late spans of those.
func drawnTraffic(seed uint64, requests int) string {
	random := rand.New(rand.NewPCG(seed, 0))
	var lines []string
	for trace := range requests {
		rootFails := random.IntN(2) == 0
		lines = append(lines, line(trace, 1, 0, "web", rootFails), line(trace, 2, 1, "db", !rootFails))
		if trace%20 == 0 {
			large := line(requests+trace, 1, 0, strings.Repeat("a", 5000), true)
			lines = append(lines, large, large, "{\n")
		}
	}
	random.Shuffle(len(lines), func(i, j int) { lines[i], lines[j] = lines[j], lines[i] })
	return strings.Join(lines, "")
}

// All of the input is there from the start, so only waiting for an output could take up a deadline.
func TestNoStallOfAnyOutputCutsARequestShort(t *testing.T) {
	const requests, deadline, stalledFor = 10_000, 2 * time.Second, 3500 * time.Millisecond
	settings := tracer.DefaultSettings()
	settings.QuietAfter, settings.GiveUpAfter, settings.MaxAge = deadline, deadline, deadline
	settings.MaxTraceBytes, settings.UnusualBelow, settings.SamplePerMillion = 5000, 0, 0
	defer log.SetOutput(os.Stderr)

	for _, stalls := range []int{1, 10} {
		each := stalledFor / time.Duration(stalls)
		logged := &stalling{marker: "skipped line", stalls: stalls, each: each}
		log.SetOutput(logged)

		sideBySide(t, []string{"too_large", "late span", logged.marker}, func(t *testing.T, marker string) {
			seed := rand.Uint64()
			input, out := drawnTraffic(seed, requests), &stalling{marker: marker, stalls: stalls, each: each}
			slow := logged
			if marker != logged.marker {
				// There's only one log, so the other collectors keep out of it.
				input, slow = strings.ReplaceAll(input, "{\n", ""), out
			}

			err := collect(context.Background(), settings, strings.NewReader(input), out)
			if whole := strings.Count(out.String(), "(flushed): failed\n"); err != nil || whole != requests {
				t.Errorf("with seed %d and %d stalls, %d of %d requests came out whole (%v)",
					seed, stalls, whole, requests, err)
			}
			if slow.stalls > 0 {
				t.Errorf("with seed %d, %d stalls never happened", seed, slow.stalls)
			}
		})
	}
}

func TestAStallHoldsUpTheInputAndDeadlinesRunAgainAfterIt(t *testing.T) {
	settings := tracer.DefaultSettings()
	settings.QuietAfter = time.Microsecond
	stopping, stop := context.WithCancel(context.Background())
	defer stop()
	in := &flood{linesPerRead: 60, readsUntilStop: 1000, stop: stop}
	stored, out := io.Pipe()
	go func() { out.CloseWithError(collect(stopping, settings, in, out)) }()

	time.Sleep(time.Second)
	if read := in.sent.Load(); read > 4*batchSize {
		t.Errorf("%d spans were read while nothing could be stored", read)
	}

	// Only the last batch or two can be left for the flush.
	printed, err := io.ReadAll(stored)
	quiet, flushed := bytes.Count(printed, []byte("(quiet)")), bytes.Count(printed, []byte("(flushed)"))
	if sent := int(in.sent.Load()); err != nil || quiet+flushed != sent || flushed > 4*batchSize {
		t.Errorf("of %d traces, %d went quiet and %d were flushed (%v)", sent, quiet, flushed, err)
	}
}
