// Package tracer assembles spans into request traces, and keeps the ones that are worth storing.
// The logic is in a Stet library, and this package copies values to and from it.
package tracer

// #cgo LDFLAGS: ${SRCDIR}/lib/libtracer.a
// #include "library.h"
import "C"

import (
	"embed"
	"errors"
	"fmt"
	"math"
	"runtime"
	"sync"
	"time"
	"unsafe"
)

// Neither Go's cache nor `go mod vendor` looks in a folder that isn't a package, unless it's
// embedded. The linker leaves this unused copy out of the program.
//
//go:embed lib
var _ embed.FS

// ErrClosed is returned by an Assembler that has been closed.
var ErrClosed = errors.New("tracer: the assembler is closed")

// ErrNegativeTime is wrapped by the error for a list that ReplaceLearned refuses.
var ErrNegativeTime = errors.New("tracer: a learned time can't be negative")

// state is kept in C's memory. The library holds pointers to its heap, and Go's collector mustn't
// see the results, whose empty lists needn't have valid pointers.
type state struct {
	heap      C.tracer_Heap
	assembler C.tracer_Assembler
	settings  C.tracer_Settings
	output    C.tracer_Output
	stats     C.tracer_Stats
	learned   C.tracer_ListingList
	replaced  C.tracer_NothingOrNegativeTime
}

func newState() *state { return &allocate[state](1)[0] }

func (s *state) free() {
	C.tracer_free_heap(&s.heap)
	release(s)
}

// call makes one call of the library, and returns an error if that stopped.
func call(export func() C.tracer_TryStatus) error {
	// The reason for a stop belongs to the thread.
	runtime.LockOSThread()
	defer runtime.UnlockOSThread()

	if export() != C.tracer_RETURNED {
		return fmt.Errorf("tracer: %s", C.GoString(C.tracer_stopped()))
	}
	return nil
}

// DefaultSettings returns settings that suit a few dozen services.
func DefaultSettings() Settings {
	s := newState()
	defer s.free()

	if err := call(func() C.tracer_TryStatus {
		return C.tracer_try_default_settings(&s.heap, &s.settings)
	}); err != nil {
		panic(err) // This only returns constants.
	}
	return settingsFromC(&s.settings)
}

// check names a setting that's out of range. The library would refuse it too, but without its name.
func (s Settings) check() (err error) {
	within := func(name string, value, most int64) {
		if value < 0 {
			err = fmt.Errorf("tracer: %s can't be negative", name)
		} else if value > most {
			err = fmt.Errorf("tracer: %s can't be over %d", name, most)
		}
	}

	const maxSize = 1 << 56
	within("QuietAfter", int64(s.QuietAfter), math.MaxInt64)
	within("GiveUpAfter", int64(s.GiveUpAfter), math.MaxInt64)
	within("MaxAge", int64(s.MaxAge), math.MaxInt64)
	within("MaxBytes", s.MaxBytes, maxSize)
	within("MaxTraceBytes", s.MaxTraceBytes, maxSize)
	within("MaxDecisionBytes", s.MaxDecisionBytes, maxSize)
	within("SlowAfter", int64(s.SlowAfter), math.MaxInt64)
	within("UnusualBelow", s.UnusualBelow, maxSize)
	within("ShapeWindow", s.ShapeWindow, maxSize)
	within("SamplePerMillion", s.SamplePerMillion, 1_000_000)
	within("LearnWindow", s.LearnWindow, maxSize)
	within("LearnAfter", s.LearnAfter, maxSize)
	within("LimitPerMille", s.LimitPerMille, 1000)
	within("OutlierMargin", int64(s.OutlierMargin), math.MaxInt64)
	within("MaxLearnedBytes", s.MaxLearnedBytes, maxSize)
	for i, limit := range s.SlowLimits {
		within(fmt.Sprintf("SlowLimits[%d].SlowAfter", i), int64(limit.SlowAfter), math.MaxInt64)
	}
	return err
}

// Assembler holds the undecided traces. Any number of goroutines may use it, and they take turns.
//
// Apart from ErrClosed and ErrNegativeTime, its methods fail only if the machine runs out of memory
// or the library has a bug. What it held is then lost, and each later call returns the same error.
type Assembler struct {
	mutex  sync.Mutex
	thread *thread
	state  *state
	err    error      // why state is nil
	origin *time.Time // the time of the first push
}

// New returns an empty Assembler, or an error if a setting is out of range.
func New(settings Settings) (*Assembler, error) {
	if err := settings.check(); err != nil {
		return nil, err
	}

	var memory arena
	defer memory.free()

	s := newState()
	s.settings = memory.settings(settings)
	if err := call(func() C.tracer_TryStatus {
		return C.tracer_try_Assembler_new(&s.heap, &s.settings, &s.assembler)
	}); err != nil {
		s.free()
		return nil, err
	}
	return &Assembler{thread: startThread(), state: s}, nil
}

// Push takes in spans that arrived at now, and then decides every trace that's due. It keeps no
// reference to spans. Push nil every second or so, to decide traces when nothing is arriving.
//
// If you stop taking in spans while you wait for storage, leave that time out of now. Otherwise
// traces go quiet while their errors are still unread, and are lost. README.md shows how.
func (a *Assembler) Push(spans []Span, now time.Time) (output Output, err error) {
	var memory arena
	defer memory.free()
	batch := memory.spans(spans)

	err = a.use(func(s *state) C.tracer_TryStatus {
		if a.origin == nil {
			a.origin = &now
		}
		moment := C.tracer_Moment(microsBetween(*a.origin, now))

		status := C.tracer_try_Assembler_push(&s.heap, &s.assembler, batch, moment, &s.output)
		if status != C.tracer_RETURNED {
			return status
		}
		output = Output{Kept: tracesFromC(&s.output.kept), Late: nodesFromC(&s.output.late)}
		return C.tracer_try_drop_Output(&s.heap, &s.output)
	})
	return output, err
}

func microsBetween(from, to time.Time) int64 {
	// Subtracting uses Go's monotonic clock, so setting the wall clock doesn't move deadlines.
	if elapsed := to.Sub(from); elapsed.Abs() < math.MaxInt64 {
		return elapsed.Microseconds()
	}

	// A Duration stops at 292 years, and Go's zero time is further off than that. The library's
	// range is some 18,000 years.
	const maxSeconds = (1<<59)/1_000_000 - 1
	seconds := max(-maxSeconds, min(to.Unix()-from.Unix(), maxSeconds))
	return seconds*1_000_000 + int64(to.Nanosecond()/1000-from.Nanosecond()/1000)
}

// Flush decides every trace that's still waiting, and returns the kept ones.
func (a *Assembler) Flush() (kept []Trace, err error) {
	err = a.use(func(s *state) C.tracer_TryStatus {
		status := C.tracer_try_Assembler_flush(&s.heap, &s.assembler, &s.output.kept)
		if status != C.tracer_RETURNED {
			return status
		}
		kept = tracesFromC(&s.output.kept)
		return C.tracer_try_drop_TraceList(&s.heap, &s.output.kept)
	})
	return kept, err
}

// ListLearned returns what's been learned, in the order in which the operations would be forgotten.
func (a *Assembler) ListLearned() (list []Listing, err error) {
	err = a.use(func(s *state) C.tracer_TryStatus {
		status := C.tracer_try_Assembler_list_learned(&s.heap, &s.assembler, &s.learned)
		if status != C.tracer_RETURNED {
			return status
		}
		list = listingsFromC(&s.learned)
		return C.tracer_try_drop_ListingList(&s.heap, &s.learned)
	})
	return list, err
}

// ReplaceLearned forgets all that's been learned, and learns the list's times in order, as if from
// requests. It keeps no reference to the list. If a time is negative, it changes nothing.
func (a *Assembler) ReplaceLearned(list []Listing) error {
	var memory arena
	defer memory.free()
	listings := memory.listings(list)

	var refusal error
	err := a.use(func(s *state) C.tracer_TryStatus {
		status := C.tracer_try_Assembler_replace_learned(&s.heap, &s.assembler, listings, &s.replaced)
		if status == C.tracer_RETURNED && s.replaced.kind == C.tracer_NothingOrNegativeTime_failed {
			bad := list[(*C.tracer_NegativeTime)(unsafe.Pointer(&s.replaced.anon0)).at]
			refusal = fmt.Errorf("%w, as one of %q %q is", ErrNegativeTime, bad.Service, bad.Operation)
		}
		return status
	})
	if err != nil {
		return err
	}
	return refusal
}

// Stats returns the numbers that a collector should export as metrics.
func (a *Assembler) Stats() (stats Stats, err error) {
	err = a.use(func(s *state) C.tracer_TryStatus {
		status := C.tracer_try_Assembler_stats(&s.heap, &s.assembler, &s.stats)
		if status == C.tracer_RETURNED {
			stats = statsFromC(&s.stats)
		}
		return status
	})
	return stats, err
}

// Close frees the Assembler's memory and thread. Call Flush first, or the traces that are waiting are lost.
func (a *Assembler) Close() {
	a.mutex.Lock()
	defer a.mutex.Unlock()

	if a.state != nil {
		a.end(ErrClosed)
	}
}

func (a *Assembler) use(export func(*state) C.tracer_TryStatus) error {
	a.mutex.Lock()
	defer a.mutex.Unlock()

	if a.state != nil {
		var err error
		a.thread.run(func() { err = call(func() C.tracer_TryStatus { return export(a.state) }) })
		if err != nil {
			a.end(err)
		}
	}
	return a.err
}

func (a *Assembler) end(reason error) {
	a.thread.stop()
	a.state.free()
	a.state, a.err = nil, reason
}
