package main

import (
	"bufio"
	"context"
	"fmt"
	"io"
	"log"
	"os"
	"strings"
	"testing"
	"time"

	"tracer"
)

const failedSpan = `{"trace":"000000000000000000000000000000ff","id":1,"service":"web","operation":"GET","error":true}` + "\n"

func TestTheSample(t *testing.T) {
	sample, err := os.ReadFile("sample.jsonl")
	if err != nil {
		t.Fatal(err)
	}
	got := collectAll(t, string(sample))

	const checkout = `trace 4bf92f3577b34da6a3ce929d0e0e4736 (flushed): failed unusual
  at 0s: web POST /checkout took 120ms and failed, 14ms critical
    at 4ms: stock reserve took 36ms, 36ms critical
    at 5ms: cart load took 20ms
    at 45ms: web call bank took 70ms and failed, 4ms critical
      at 47ms: bank charge took 66ms and failed, shifted 3s, 66ms critical
    at 300ms: mail send apology took 50ms
`
	// Of the six health checks, the first three are kept while their shape is new.
	if !strings.Contains(got, checkout) || strings.Count(got, "GET /health") != 3 {
		t.Errorf("got:\n%s", got)
	}

	readme, err := os.ReadFile("../../../../README.md")
	shown := "\n\n    " + strings.ReplaceAll(strings.TrimSuffix(got, "\n"), "\n", "\n    ") + "\n\n"
	if err != nil || !strings.Contains(string(readme), shown) {
		t.Errorf("README.md doesn't show just this (%v):\n%s", err, got)
	}
}

func TestAJudgedTraceIsPrintedWithItsMedianAndLimit(t *testing.T) {
	var input strings.Builder
	send := func(trace int, took time.Duration, isError bool) {
		fmt.Fprintf(&input, `{"trace":"%032x","id":1,"start":1,"end":%d,"error":%t}`+"\n", trace, 1+took, isError)
	}
	for trace := range 100 {
		send(trace, time.Duration(trace/50)*40*time.Millisecond, false)
	}
	send(0xaa, time.Millisecond, true)
	send(0xbb, 900*time.Millisecond, false)

	got := collectAll(t, input.String())
	for _, want := range []string{
		"): unusual\n", "): failed, median 0s, limit 40ms\n", "): outlier, median 0s, limit 40ms\n",
	} {
		if !strings.Contains(got, want) {
			t.Errorf("%q isn't in:\n%s", want, got)
		}
	}
}

func TestUnfinishedIsPrintedAfterTheOtherReasons(t *testing.T) {
	settings := tracer.DefaultSettings()
	settings.MaxTraceBytes, settings.SamplePerMillion = 0, 1_000_000
	var out strings.Builder
	err := collect(context.Background(), settings, strings.NewReader(line(1, 2, 1, "db", true)), &out)
	if err != nil || !strings.Contains(out.String(), " (too_large): failed sampled unfinished, incomplete\n") {
		t.Errorf("got %v and:\n%s", err, &out)
	}
}

func TestAChainIsIndentedAsFarAsItsFortiethSpan(t *testing.T) {
	var input, want strings.Builder
	want.WriteString("trace 00000000000000000000000000000001 (flushed): failed unusual\n")
	for id := 1; id <= 45; id++ {
		input.WriteString(line(1, id, id-1, fmt.Sprint(id), true))
		fmt.Fprintf(&want, "%sat 0s: %d  took 1ms and failed", strings.Repeat(" ", min(2*id, 80)), id)
		if id < 45 {
			want.WriteString("\n")
		}
	}

	if got := collectAll(t, input.String()); got != want.String()+", 1ms critical\n" {
		t.Errorf("got:\n%s", got)
	}
}

func TestABadLineIsReportedAndSkipped(t *testing.T) {
	var logged strings.Builder
	log.SetOutput(&logged)
	defer log.SetOutput(os.Stderr)

	got := collectAll(t, "{\n\n"+`{"trace":"ff"}`+"\n"+failedSpan)
	if strings.Count(got, "trace ") != 1 || strings.Count(logged.String(), "skipped line") != 2 {
		t.Errorf("got:\n%slogged:\n%s", got, &logged)
	}
}

func TestATraceIsStoredWhileTheInputIsIdleAndItsLateSpanFollows(t *testing.T) {
	settings := tracer.DefaultSettings()
	settings.QuietAfter = time.Millisecond
	in, sender := io.Pipe()
	stored, out := io.Pipe()
	stopping, stop := context.WithTimeout(context.Background(), time.Minute)
	defer stop()
	defer sender.Close()
	go func() { out.CloseWithError(collect(stopping, settings, in, out)) }()

	lines := bufio.NewScanner(stored)
	expectLine := func(want string) {
		if !lines.Scan() || lines.Text() != want {
			t.Fatalf("got %q (%v), want %q", lines.Text(), lines.Err(), want)
		}
	}

	io.WriteString(sender, failedSpan)
	expectLine("trace 000000000000000000000000000000ff (quiet): failed unusual")
	expectLine("  at 0s: web GET took 0s and failed")
	io.WriteString(sender, strings.Replace(failedSpan, `"id":1`, `"id":2`, 1))
	expectLine("late span of 000000000000000000000000000000ff: web GET took 0s and failed")
}

func expectNoLoss(t *testing.T, linesPerRead, readsUntilStop int) {
	t.Helper()
	stopping, stop := context.WithCancel(context.Background())
	defer stop()
	in := &flood{linesPerRead: linesPerRead, readsUntilStop: readsUntilStop, stop: stop}

	var out strings.Builder
	if err := collect(stopping, tracer.DefaultSettings(), in, &out); err != nil {
		t.Fatal(err)
	}
	if stored, sent := strings.Count(out.String(), "trace "), int(in.sent.Load()); stored != sent {
		t.Fatalf("%d failed traces were read, and %d stored", sent, stored)
	}
}

func TestStoppingUnderLoadLosesNoSpanThatWasRead(t *testing.T) { expectNoLoss(t, 60, 100) }

func TestStoppingAtAnyReadLosesNoSpan(t *testing.T) {
	for _, linesPerRead := range []int{1, 7, 60} {
		for reads := 1; reads <= 30; reads++ {
			expectNoLoss(t, linesPerRead, reads)
		}
	}
}

func TestStoppingDoesNotWaitForAnIdleInput(t *testing.T) {
	in, sender := io.Pipe()
	defer sender.Close()
	stopping, stop := context.WithCancel(context.Background())
	go func() {
		io.WriteString(sender, failedSpan)
		time.AfterFunc(50*time.Millisecond, stop)
	}()

	var out strings.Builder
	err := collect(stopping, tracer.DefaultSettings(), in, &out)
	if err != nil || strings.Count(out.String(), "trace ") != 1 {
		t.Errorf("got %v and:\n%s", err, &out)
	}
}

func TestANameCannotAddALineOrControlTheTerminal(t *testing.T) {
	got := collectAll(t, strings.NewReplacer("web", `\u001b[2J`, "GET", `SELECT *\nFROM é`).Replace(failedSpan))
	if want := `  at 0s: "\x1b[2J" "SELECT *\nFROM é" took 0s and failed` + "\n"; !strings.HasSuffix(got, want) {
		t.Errorf("got %q", got)
	}
}
