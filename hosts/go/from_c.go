package tracer

// #include "library.h"
import "C"

import (
	"bytes"
	"encoding/binary"
	"time"
	"unsafe"
)

// view borrows a list's items. It never loads an empty list's pointer, which needn't be valid.
func view[T any](data **T, size C.size_t) []T {
	if size == 0 {
		return nil
	}
	return unsafe.Slice(*data, size)
}

func textFromC(text *C.tracer_Text) string {
	return string(view((**byte)(unsafe.Pointer(&text.data)), text.size))
}

func traceIDFromC(id C.tracer_TraceId) (result TraceID) {
	binary.BigEndian.PutUint64(result[:8], uint64(id.high))
	binary.BigEndian.PutUint64(result[8:], uint64(id.low))
	return result
}

func spanFromC(span *C.tracer_Span) Span {
	result := Span{
		TraceID:   traceIDFromC(span.trace_id),
		ID:        uint64(span.id),
		Service:   textFromC(&span.service),
		Operation: textFromC(&span.operation),
		Host:      textFromC(&span.host),
		Start:     int64(span.start),
		End:       int64(span.end),
		IsError:   bool(span.is_error),
		IsAsync:   bool(span.is_async),
		Payload:   bytes.Clone(view((**byte)(unsafe.Pointer(&span.payload.data)), span.payload.size)),
	}
	if span.parent_id.is_some {
		result.ParentID = uint64(span.parent_id.value)
	}
	return result
}

func pointersInto(nodes []Node, positions *C.tracer_IntList) (result []*Node) {
	for _, position := range view(&positions.data, positions.size) {
		result = append(result, &nodes[position])
	}
	return result
}

func nodesFromC(list *C.tracer_NodeList) []Node {
	items := view(&list.data, list.size)
	nodes := make([]Node, len(items))
	for i := range items {
		nodes[i] = Node{
			Span:     spanFromC(&items[i].span),
			Start:    int64(items[i].start),
			End:      int64(items[i].end),
			Children: pointersInto(nodes, &items[i].children),
		}
	}
	return nodes
}

var endings = [...]Ending{
	C.tracer_Ending_quiet:           Quiet,
	C.tracer_Ending_too_old:         TooOld,
	C.tracer_Ending_too_large:       TooLarge,
	C.tracer_Ending_memory_pressure: MemoryPressure,
	C.tracer_Ending_flushed:         Flushed,
}

func usualFromC(usual *C.tracer_UsualOrNone) *Usual {
	if !usual.is_some {
		return nil
	}
	return &Usual{Median: time.Duration(usual.value.median), Limit: time.Duration(usual.value.limit)}
}

func traceFromC(trace *C.tracer_Trace) Trace {
	nodes := nodesFromC(&trace.nodes)
	var path []Segment
	for _, segment := range view(&trace.critical_path.data, trace.critical_path.size) {
		path = append(path, Segment{&nodes[segment.node], int64(segment.start), int64(segment.end)})
	}
	return Trace{
		ID: traceIDFromC(trace.id),
		Reasons: Reasons{
			IsFailed:     bool(trace.reasons.is_failed),
			IsSlow:       bool(trace.reasons.is_slow),
			IsUnusual:    bool(trace.reasons.is_unusual),
			IsSampled:    bool(trace.reasons.is_sampled),
			IsOutlier:    bool(trace.reasons.is_outlier),
			IsUnfinished: bool(trace.reasons.is_unfinished),
		},
		Usual:        usualFromC(&trace.usual),
		Ending:       endings[trace.ending],
		IsWhole:      bool(trace.is_whole),
		Nodes:        nodes,
		Roots:        pointersInto(nodes, &trace.roots),
		CriticalPath: path,
	}
}

func tracesFromC(list *C.tracer_TraceList) (traces []Trace) {
	items := view(&list.data, list.size)
	for i := range items {
		traces = append(traces, traceFromC(&items[i]))
	}
	return traces
}

func listingsFromC(list *C.tracer_ListingList) []Listing {
	items := view(&list.data, list.size)
	listings := make([]Listing, len(items))
	for i := range items {
		item := &items[i]
		times := make([]time.Duration, item.times.size)
		for j, took := range view(&item.times.data, item.times.size) {
			times[j] = time.Duration(took)
		}
		listings[i] = Listing{
			Service:   textFromC(&item.name.service),
			Operation: textFromC(&item.name.operation),
			Times:     times,
			Usual:     usualFromC(&item.usual),
		}
	}
	return listings
}

// settingsFromC leaves out SlowLimits and RoutineOperations, of which the defaults have none.
func settingsFromC(s *C.tracer_Settings) Settings {
	return Settings{
		QuietAfter:       time.Duration(s.quiet_after) * time.Microsecond,
		GiveUpAfter:      time.Duration(s.give_up_after) * time.Microsecond,
		MaxAge:           time.Duration(s.max_age) * time.Microsecond,
		MaxBytes:         int64(s.max_bytes),
		MaxTraceBytes:    int64(s.max_trace_bytes),
		MaxDecisionBytes: int64(s.max_decision_bytes),
		SlowAfter:        time.Duration(s.slow_after) * time.Microsecond,
		UnusualBelow:     int64(s.unusual_below),
		ShapeWindow:      int64(s.shape_window),
		SamplePerMillion: int64(s.sample_per_million),
		LearnWindow:      int64(s.learn_window),
		LearnAfter:       int64(s.learn_after),
		LimitPerMille:    int64(s.limit_per_mille),
		OutlierMargin:    time.Duration(s.outlier_margin) * time.Microsecond,
		MaxLearnedBytes:  int64(s.max_learned_bytes),
	}
}

func statsFromC(s *C.tracer_Stats) Stats {
	return Stats{
		SpansPushed:          int64(s.counts.spans_pushed),
		SpansRepeated:        int64(s.counts.spans_repeated),
		LateSpansKept:        int64(s.counts.late_spans_kept),
		LateSpansDropped:     int64(s.counts.late_spans_dropped),
		LateErrorsDropped:    int64(s.counts.late_errors_dropped),
		TracesKept:           int64(s.counts.traces_kept),
		TracesDropped:        int64(s.counts.traces_dropped),
		RoutineTracesDropped: int64(s.counts.routine_traces_dropped),
		TracesForcedOut:      int64(s.counts.traces_forced_out),
		WaitingTraces:        int64(s.waiting_traces),
		WaitingBytes:         int64(s.waiting_bytes),
		Decisions:            int64(s.decisions),
		DecisionBytes:        int64(s.decision_bytes),
		LearnedOperations:    int64(s.learned_operations),
		LearnedBytes:         int64(s.learned_bytes),
	}
}
