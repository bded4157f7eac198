package main

import (
	"context"
	"fmt"
	"strings"
	"sync/atomic"
	"testing"

	"tracer"
)

// line returns a span that lasts 1 ms.
func line(trace, id, parent int, service string, isError bool) string {
	return fmt.Sprintf(`{"trace":"%032x","id":%d,"parent":%d,"service":%q,"start":1,"end":1000001,"error":%t}`+"\n",
		trace, id, parent, service, isError)
}

func collectAll(t *testing.T, input string) string {
	var out strings.Builder
	if err := collect(context.Background(), tracer.DefaultSettings(), strings.NewReader(input), &out); err != nil {
		t.Fatal(err)
	}
	return out.String()
}

// flood is an endless input of failed traces, which tells the collector to stop during one read.
type flood struct {
	linesPerRead, readsUntilStop int
	stop                         func()
	sent                         atomic.Int64
}

func (f *flood) Read(into []byte) (size int, err error) {
	for range f.linesPerRead {
		size += copy(into[size:], fmt.Sprintf(`{"trace":"%032x","error":true}`+"\n", f.sent.Add(1)))
	}
	if f.readsUntilStop--; f.readsUntilStop == 0 {
		f.stop()
	}
	return size, nil
}
