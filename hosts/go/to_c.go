package tracer

// #include <stdlib.h>
// #include "library.h"
import "C"

import (
	"encoding/binary"
	"strings"
	"unicode/utf8"
	"unsafe"
)

// allocate returns count zeroed items in C's memory. Count must be positive.
func allocate[T any](count int) []T {
	var item T
	block := C.calloc(C.size_t(count), C.size_t(unsafe.Sizeof(item)))
	if block == nil {
		panic("tracer: out of memory")
	}
	return unsafe.Slice((*T)(block), count)
}

func release[T any](block *T) { C.free(unsafe.Pointer(block)) }

// arena holds one call's arguments in C's memory, so that no Go pointer has to be pinned.
type arena struct {
	blocks []unsafe.Pointer
	spare  []byte
}

const arenaBlockSize = 16 << 10

func (a *arena) free() {
	for _, block := range a.blocks {
		C.free(block)
	}
}

// reserve returns count zeroed items that last until the arena is freed.
func reserve[T any](a *arena, count int) []T {
	if count == 0 {
		return nil
	}
	items := allocate[T](count)
	a.blocks = append(a.blocks, unsafe.Pointer(&items[0]))
	return items
}

func store[T string | []byte](a *arena, data T) unsafe.Pointer {
	if len(data) == 0 {
		return nil
	}
	if len(data) > len(a.spare) {
		a.spare = reserve[byte](a, max(len(data), arenaBlockSize))
	}
	start := unsafe.Pointer(&a.spare[0])
	a.spare = a.spare[copy(a.spare, data):]
	return start
}

// text mends bad UTF-8, which would otherwise stop the call and lose every waiting trace.
func (a *arena) text(text string) C.tracer_Text {
	if !utf8.ValidString(text) {
		text = strings.ToValidUTF8(text, "\uFFFD")
	}
	return C.tracer_Text{data: (*C.char)(store(a, text)), size: C.size_t(len(text))}
}

func (a *arena) name(service, operation string) C.tracer_Name {
	return C.tracer_Name{service: a.text(service), operation: a.text(operation)}
}

func (a *arena) spans(spans []Span) C.tracer_SpanSlice {
	items := reserve[C.tracer_Span](a, len(spans))
	for i := range spans {
		span := &spans[i]
		items[i] = C.tracer_Span{
			trace_id: C.tracer_TraceId{
				high: C.uint64_t(binary.BigEndian.Uint64(span.TraceID[:8])),
				low:  C.uint64_t(binary.BigEndian.Uint64(span.TraceID[8:])),
			},
			id:        C.uint64_t(span.ID),
			parent_id: C.tracer_U64OrNone{is_some: span.ParentID != 0, value: C.uint64_t(span.ParentID)},
			service:   a.text(span.Service),
			operation: a.text(span.Operation),
			host:      a.text(span.Host),
			start:     C.int64_t(span.Start),
			end:       C.int64_t(span.End),
			is_error:  C.bool(span.IsError),
			is_async:  C.bool(span.IsAsync),
		}
		items[i].payload.data = (*C.uint8_t)(store(a, span.Payload))
		items[i].payload.size = C.size_t(len(span.Payload))
	}
	return C.tracer_SpanSlice{data: unsafe.SliceData(items), size: C.size_t(len(items))}
}

// listings leaves out Usual, which the library doesn't read.
func (a *arena) listings(list []Listing) C.tracer_ListingSlice {
	items := reserve[C.tracer_Listing](a, len(list))
	for i, listing := range list {
		times := reserve[C.int64_t](a, len(listing.Times))
		for j, took := range listing.Times {
			times[j] = C.int64_t(took)
		}
		items[i].name = a.name(listing.Service, listing.Operation)
		items[i].times.data, items[i].times.size = unsafe.SliceData(times), C.size_t(len(times))
	}
	return C.tracer_ListingSlice{data: unsafe.SliceData(items), size: C.size_t(len(items))}
}

func (a *arena) settings(s Settings) C.tracer_Settings {
	limits := reserve[C.tracer_SlowLimit](a, len(s.SlowLimits))
	for i, limit := range s.SlowLimits {
		limits[i] = C.tracer_SlowLimit{
			name:       a.name(limit.Service, limit.Operation),
			slow_after: C.tracer_Duration(limit.SlowAfter.Microseconds()),
		}
	}
	routine := reserve[C.tracer_Name](a, len(s.RoutineOperations))
	for i, entry := range s.RoutineOperations {
		routine[i] = a.name(entry.Service, entry.Operation)
	}
	result := C.tracer_Settings{
		quiet_after:        C.tracer_Duration(s.QuietAfter.Microseconds()),
		give_up_after:      C.tracer_Duration(s.GiveUpAfter.Microseconds()),
		max_age:            C.tracer_Duration(s.MaxAge.Microseconds()),
		max_bytes:          C.int64_t(s.MaxBytes),
		max_trace_bytes:    C.int64_t(s.MaxTraceBytes),
		max_decision_bytes: C.int64_t(s.MaxDecisionBytes),
		slow_after:         C.tracer_Duration(s.SlowAfter.Microseconds()),
		unusual_below:      C.int64_t(s.UnusualBelow),
		shape_window:       C.int64_t(s.ShapeWindow),
		sample_per_million: C.int64_t(s.SamplePerMillion),
		learn_window:       C.int64_t(s.LearnWindow),
		learn_after:        C.int64_t(s.LearnAfter),
		limit_per_mille:    C.int64_t(s.LimitPerMille),
		outlier_margin:     C.tracer_Duration(s.OutlierMargin.Microseconds()),
		max_learned_bytes:  C.int64_t(s.MaxLearnedBytes),
	}
	result.slow_limits.data, result.slow_limits.size = unsafe.SliceData(limits), C.size_t(len(limits))
	result.routine_operations.data = unsafe.SliceData(routine)
	result.routine_operations.size = C.size_t(len(routine))
	return result
}
