package main

import (
	"context"
	"fmt"
	"io"
	"strings"
	"sync"
	"testing"
	"time"

	"tracer"
)

// line returns a span that lasts 1 ms.
func line(trace, id, parent int, service string, isError bool) string {
	return fmt.Sprintf(`{"trace":"%032x","id":%d,"parent":%d,"service":%q,"start":1,"end":1000001,"error":%t}`+"\n",
		trace, id, parent, service, isError)
}

// sideBySide runs subtests that mostly sleep all at once, however few cores there are.
func sideBySide[Case any](t *testing.T, cases []Case, test func(*testing.T, Case)) {
	var group sync.WaitGroup
	for _, it := range cases {
		group.Add(1)
		go func() {
			defer group.Done()
			t.Run(fmt.Sprint(it), func(t *testing.T) { test(t, it) })
		}()
	}
	group.Wait()
}

func TestFailedCallsArePrintedHoweverLateTheOutputIsRead(t *testing.T) {
	sideBySide(t, []time.Duration{0, 12 * time.Second}, func(t *testing.T, unreadFor time.Duration) {
		in, sender := io.Pipe()
		stored, out := io.Pipe()
		go func() { out.CloseWithError(collect(context.Background(), tracer.DefaultSettings(), in, out)) }()

		send := func(first, count, id, parent int, service string, isError bool) {
			var lines strings.Builder
			for n := range count {
				lines.WriteString(line(first+n, id, parent, service, isError))
			}
			io.WriteString(sender, lines.String())
		}
		go func() {
			defer sender.Close()
			send(1001, 2000, 1, 0, "cart", true)
			time.Sleep(4 * time.Second)
			send(1, 1000, 1, 0, "web", false)
			time.Sleep(3 * time.Second)
			send(1, 1000, 2, 1, "db", true)
		}()

		time.Sleep(unreadFor)
		printed, err := io.ReadAll(stored)
		if calls := strings.Count(string(printed), "db  took 1ms and failed"); err != nil || calls != 1000 {
			t.Errorf("%d of 1000 failed calls were printed (%v)", calls, err)
		}
	})
}
