package main

import (
	"context"
	"io"
	"time"
)

// A read of standard input can't be canceled. One that's under way at a stop gets this long to
// return what it has, and after that the input is taken to be idle.
const lastReadWait = 250 * time.Millisecond

// stoppable is an input that ends when it's told to stop, so that what has been read from it is
// still handled, as it is at any other end.
type stoppable struct {
	in       io.Reader
	stopping context.Context
}

func (s stoppable) Read(into []byte) (int, error) {
	if s.stopping.Err() != nil {
		return 0, io.EOF
	}

	// The read may outlive this call, so it has its own buffer.
	buffer, done := make([]byte, len(into)), make(chan struct{})
	var size int
	var err error
	go func() {
		size, err = s.in.Read(buffer)
		close(done)
	}()

	select {
	case <-done:
	case <-s.stopping.Done():
		select {
		case <-done:
		case <-time.After(lastReadWait):
			return 0, io.EOF
		}
	}
	return copy(into, buffer[:size]), err
}
