package tracer

import (
	"errors"
	"math"
	"strings"
	"testing"
	"time"
)

func TestAFailedTraceAndItsLateSpanComeBackCorrected(t *testing.T) {
	id := TraceID{1, 2, 3, 4, 5, 6, 7, 8, 9, 10, 11, 12, 13, 14, 15, 16}
	root := Span{TraceID: id, ID: 1, Service: "api", Operation: "buy", Host: "a", Start: 1000, End: 1100}
	child := Span{
		TraceID: id, ID: math.MaxUint64, ParentID: 1, Service: "bank", Operation: "charge", Host: "b",
		Start: 5000, End: 5060, IsError: true, Payload: []byte{0, 255},
	}
	assembler := open(t, nil)
	expect(t, len(must(assembler.Push([]Span{child, root}, noon)).Kept), 0)

	nodes := []Node{{Span: root, Start: 1000, End: 1100}, {Span: child, Start: 1020, End: 1080}}
	nodes[0].Children = []*Node{&nodes[1]}
	expect(t, must(assembler.Push(nil, noon.Add(5*time.Second))).Kept, []Trace{{
		ID: id, Reasons: Reasons{IsFailed: true}, Ending: Quiet, IsWhole: true,
		Nodes: nodes, Roots: []*Node{&nodes[0]},
		CriticalPath: []Segment{{&nodes[0], 1000, 1020}, {&nodes[1], 1020, 1080}, {&nodes[0], 1080, 1100}},
	}})

	late := Span{TraceID: id, ID: 3, ParentID: 1, Host: "b", Start: 6000, End: 6001, IsAsync: true}
	output := must(assembler.Push([]Span{late}, noon.Add(time.Minute)))
	expect(t, output.Late, []Node{{Span: late, Start: 2020, End: 2021}})
}

func TestDefaultSettings(t *testing.T) {
	expect(t, DefaultSettings(), Settings{
		QuietAfter: 5 * time.Second, GiveUpAfter: time.Minute, MaxAge: 10 * time.Minute,
		MaxBytes: 256 << 20, MaxTraceBytes: 16 << 20, MaxDecisionBytes: 64 << 20,
		SlowAfter: time.Second, UnusualBelow: 3, ShapeWindow: 100_000, SamplePerMillion: 10_000,
		LearnWindow: 1000, LearnAfter: 100, LimitPerMille: 990, OutlierMargin: time.Millisecond,
		MaxLearnedBytes: 16 << 20,
	})
}

func TestEachLimitGivesItsEnding(t *testing.T) {
	for ending, change := range map[Ending]func(*Settings){
		Quiet:          func(s *Settings) { s.GiveUpAfter = 0 },
		TooOld:         func(s *Settings) { s.MaxAge = 0 },
		TooLarge:       func(s *Settings) { s.MaxTraceBytes = 0 },
		MemoryPressure: func(s *Settings) { s.MaxBytes = 0 },
		Flushed:        nil,
	} {
		assembler := open(t, change)
		output := must(assembler.Push([]Span{{ID: 2, ParentID: 1, IsError: true}}, noon))
		kept := append(output.Kept, must(assembler.Flush())...)
		expect(t, []any{len(kept), kept[0].Ending, kept[0].IsWhole}, []any{1, ending, false})
		expect(t, kept[0].Reasons, Reasons{IsFailed: true, IsUnfinished: ending == TooOld || ending == TooLarge})
	}
}

func TestEachSettingGivesItsReason(t *testing.T) {
	for reasons, change := range map[Reasons]func(*Settings){
		{IsSlow: true}:    func(s *Settings) { s.SlowLimits = []SlowLimit{{"api", "buy", time.Millisecond}} },
		{IsUnusual: true}: func(s *Settings) { s.UnusualBelow = 1 },
		{IsSampled: true}: func(s *Settings) { s.SamplePerMillion = 1_000_000 },
	} {
		assembler := open(t, change)
		must(assembler.Push([]Span{{ID: 1, Service: "api", Operation: "buy", End: 1_000_000}}, noon))
		expect(t, must(assembler.Flush())[0].Reasons, reasons)
	}
}

func TestASettingCountsInWholeMicroseconds(t *testing.T) {
	assembler := open(t, func(s *Settings) { s.SlowAfter = 1999 * time.Nanosecond })
	expect(t, len(decide(assembler, timed("checkout", 999*time.Nanosecond))), 0)

	kept := decide(assembler, timed("checkout", 1000*time.Nanosecond))
	expect(t, len(kept), 1)
	expect(t, kept[0].Reasons, Reasons{IsSlow: true})
}

func TestABadSettingIsRefused(t *testing.T) {
	for field, settings := range map[string]Settings{
		"QuietAfter":       {QuietAfter: -time.Second},
		"MaxBytes":         {MaxBytes: -1},
		"SamplePerMillion": {SamplePerMillion: 1_000_001},
		"SlowLimits[0]":    {SlowLimits: []SlowLimit{{SlowAfter: -time.Second}}},
		"LearnWindow":      {LearnWindow: -1},
		"LearnAfter":       {LearnAfter: -1},
		"LimitPerMille":    {LimitPerMille: -1},
		"OutlierMargin":    {OutlierMargin: -1},
		"MaxLearnedBytes":  {MaxLearnedBytes: -1},

		"LimitPerMille can't be over 1000": {LimitPerMille: 1001},
	} {
		if _, err := New(settings); err == nil || !strings.Contains(err.Error(), field) {
			t.Errorf("a bad %s gave %v", field, err)
		}
	}
}

func TestStats(t *testing.T) {
	assembler := open(t, func(s *Settings) { s.MaxTraceBytes = 5000 })
	fine, failed := Span{TraceID: traceID(1)}, Span{TraceID: traceID(2), IsError: true}
	huge := Span{TraceID: traceID(3), Payload: make([]byte, 5000)}
	must(assembler.Push([]Span{fine, fine, fine, fine, fine, failed, huge}, noon))
	must(assembler.Push(nil, noon.Add(time.Minute)))
	must(assembler.Push([]Span{fine, fine, {TraceID: traceID(1), IsError: true}, failed, failed, {}}, noon))

	stats := must(assembler.Stats())
	if stats.WaitingBytes < 1000 || stats.DecisionBytes < 100 || stats.DecisionBytes > 1000 {
		t.Errorf("implausible sizes: %+v", stats)
	}
	stats.WaitingBytes, stats.DecisionBytes = 0, 0
	expect(t, stats, Stats{
		SpansPushed: 13, SpansRepeated: 4, LateSpansKept: 2, LateSpansDropped: 3, LateErrorsDropped: 1,
		TracesKept: 1, TracesDropped: 2, TracesForcedOut: 1, WaitingTraces: 1, Decisions: 3,
	})
}

func TestGarbageCostsNoTrace(t *testing.T) {
	assembler := open(t, nil)
	must(assembler.Push([]Span{
		{ID: 1, ParentID: 1, Service: "a\xffb", Start: math.MinInt64, End: math.MaxInt64, IsError: true},
		{ID: 2, ParentID: 1, Host: "\xc3", Start: math.MaxInt64, End: math.MinInt64},
	}, time.Time{}))

	kept := must(assembler.Push(nil, time.Unix(1<<50, 0))).Kept
	expect(t, kept[0].Roots[0].Span.Service, "a\uFFFDb")
	expect(t, kept[0].Roots[0].Children[0].Span.ID, 2)
}

func TestAnUnsetTimeInTheFirstPushDoesNotStopTheClock(t *testing.T) {
	assembler := open(t, nil)
	must(assembler.Push(nil, time.Time{}))
	must(assembler.Push([]Span{{ID: 1, IsError: true}}, noon))
	expect(t, len(must(assembler.Push(nil, noon.Add(time.Hour))).Kept), 1)
}

func TestATraceGoesQuietOnTimeWheneverTheFirstPushWas(t *testing.T) {
	for year := 1; year <= 9999; year += 101 {
		assembler := open(t, nil)
		must(assembler.Push(nil, time.Date(year, 1, 1, 0, 0, 0, year*1000, time.UTC)))
		must(assembler.Push([]Span{{ID: 1, IsError: true}}, noon))
		expect(t, len(must(assembler.Push(nil, noon.Add(5*time.Second-time.Microsecond))).Kept), 0)
		expect(t, len(must(assembler.Push(nil, noon.Add(5*time.Second))).Kept), 1)
	}
}

func TestAClosedAssemblerRefusesCalls(t *testing.T) {
	assembler := open(t, nil)
	assembler.Close()
	_, pushErr := assembler.Push(nil, noon)
	_, flushErr := assembler.Flush()
	expect(t, errors.Is(pushErr, ErrClosed) && errors.Is(flushErr, ErrClosed), true)
	_, listErr := assembler.ListLearned()
	expect(t, errors.Is(listErr, ErrClosed) && errors.Is(assembler.ReplaceLearned(nil), ErrClosed), true)
}
