package main

import "time"

// clock gives the time of each push. It stands still while the collector waits for an output, since
// no spans are read then, and a trace would seem to go quiet while its error was still unread.
type clock struct{ paused time.Duration }

func (c *clock) now() time.Time { return time.Now().Add(-c.paused) }

func (c *clock) pauseFor(write func()) {
	began := time.Now()
	write()
	c.paused += time.Since(began)
}
