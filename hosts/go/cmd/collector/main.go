// Collector is a small caller of the tracer package. It reads spans as JSON lines from standard
// input, which stands in for the network, and prints what it would store.
package main

import (
	"bufio"
	"bytes"
	"context"
	"encoding/hex"
	"encoding/json"
	"fmt"
	"io"
	"log"
	"os"
	"os/signal"
	"syscall"
	"time"

	"tracer"
)

const batchSize = 512

func main() {
	log.SetFlags(0)
	stopping, release := signal.NotifyContext(context.Background(), os.Interrupt, syscall.SIGTERM)
	defer release()

	if err := collect(stopping, tracer.DefaultSettings(), os.Stdin, os.Stdout); err != nil {
		log.Fatal(err)
	}
}

// collect runs until the input ends or it's told to stop, and then stores what was still waiting.
func collect(stopping context.Context, settings tracer.Settings, in io.Reader, out io.Writer) error {
	assembler, err := tracer.New(settings)
	if err != nil {
		return err
	}
	defer assembler.Close()

	// Only this goroutine writes, even to the log, so that the clock is paused for every wait. The
	// reader then stops once arrivals is full, which bounds the memory.
	var clock clock
	arrivals, skipped, readError := make(chan tracer.Span, batchSize), make(chan error), make(chan error, 1)
	go func() { readError <- readSpans(stoppable{in, stopping}, arrivals, skipped) }()
	ticker := time.NewTicker(time.Second)
	defer ticker.Stop()

	var inputError error
	for isOpen := true; isOpen; {
		var batch []tracer.Span
		select {
		case span := <-arrivals:
			batch = append(batch, span)
		case problem := <-skipped:
			clock.pauseFor(func() { log.Print(problem) })
			continue
		case <-ticker.C: // An empty batch lets quiet traces be decided.
		case inputError = <-readError:
			isOpen = false
		}
		for range len(arrivals) {
			batch = append(batch, <-arrivals)
		}

		output, err := assembler.Push(batch, clock.now())
		if err != nil {
			return err
		}
		clock.pauseFor(func() { err = store(out, output) })
		if err != nil {
			return err
		}
	}

	kept, err := assembler.Flush()
	if err != nil {
		return err
	}
	if err := store(out, tracer.Output{Kept: kept}); err != nil {
		return err
	}
	return inputError
}

// readSpans reports and skips a bad line, so that one broken sender doesn't stop the collector.
func readSpans(in io.Reader, arrivals chan<- tracer.Span, skipped chan<- error) error {
	reader := bufio.NewReader(in)
	for number := 1; ; number++ {
		line, readError := reader.ReadBytes('\n')
		if line = bytes.TrimSpace(line); len(line) > 0 {
			if span, err := parseSpan(line); err != nil {
				skipped <- fmt.Errorf("skipped line %d: %w", number, err)
			} else {
				arrivals <- span
			}
		}
		if readError == io.EOF {
			return nil
		} else if readError != nil {
			return readError
		}
	}
}

func parseSpan(line []byte) (tracer.Span, error) {
	var record struct {
		Trace, Service, Operation, Host string
		ID, Parent                      uint64
		Start, End                      int64
		Error, Async                    bool
	}
	if err := json.Unmarshal(line, &record); err != nil {
		return tracer.Span{}, err
	}
	id, err := hex.DecodeString(record.Trace)
	if err != nil || len(id) != len(tracer.TraceID{}) {
		return tracer.Span{}, fmt.Errorf("the trace id %q isn't 32 hex digits", record.Trace)
	}
	return tracer.Span{
		TraceID: tracer.TraceID(id), ID: record.ID, ParentID: record.Parent,
		Service: record.Service, Operation: record.Operation, Host: record.Host,
		Start: record.Start, End: record.End, IsError: record.Error, IsAsync: record.Async,
	}, nil
}
