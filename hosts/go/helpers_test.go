package tracer

import (
	"encoding/binary"
	"fmt"
	"reflect"
	"sync/atomic"
	"testing"
	"time"
)

const ms = time.Millisecond

var noon = time.Date(2027, 1, 8, 12, 0, 0, 0, time.UTC)

func traceID(n uint64) (id TraceID) {
	binary.BigEndian.PutUint64(id[8:], n)
	return id
}

// open returns an Assembler that keeps no trace for its shape or for being in the sample, unless
// change says otherwise.
func open(t testing.TB, change func(*Settings)) *Assembler {
	settings := DefaultSettings()
	settings.UnusualBelow, settings.SamplePerMillion = 0, 0
	if change != nil {
		change(&settings)
	}
	assembler := must(New(settings))
	t.Cleanup(assembler.Close)
	return assembler
}

func must[T any](value T, err error) T {
	if err != nil {
		panic(err)
	}
	return value
}

func expect[T any](t testing.TB, got, want T) {
	t.Helper()
	if !reflect.DeepEqual(got, want) {
		t.Fatalf("got  %+v\nwant %+v", got, want)
	}
}

var lastTrace atomic.Uint64

// timed returns a new request of one span.
func timed(operation string, took time.Duration) Span {
	return Span{
		TraceID: traceID(lastTrace.Add(1)), ID: 1, Service: "web", Operation: operation,
		Start: 1, End: 1 + int64(took),
	}
}

// decide pushes the spans, flushes, and returns the traces that were kept.
func decide(assembler *Assembler, spans ...Span) []Trace {
	return append(must(assembler.Push(spans, noon)).Kept, must(assembler.Flush())...)
}

const spansPerRequest = 50

var services = func() (names [40]string) {
	for i := range names {
		names[i] = fmt.Sprintf("service-%02d", i)
	}
	return names
}()

// request returns one request through forty services with skewed clocks, children before parents.
// One request in a hundred fails, in the span that arrives first.
func request(n uint64, payload []byte) []Span {
	spans := make([]Span, spansPerRequest)
	for i := range spans {
		id := spansPerRequest - i
		service := id % len(services)
		start := noon.UnixNano() + int64(service)*int64(time.Second) + int64(id)*1000
		spans[i] = Span{
			TraceID: traceID(n), ID: uint64(id), ParentID: uint64(id / 2),
			Service: services[service], Operation: "GET /items",
			Start: start, End: start + 1_000_000 - int64(id)*2000, Payload: payload,
		}
	}
	spans[0].IsError = n%100 == 0
	return spans
}
