package main

import (
	"bufio"
	"fmt"
	"io"
	"strconv"
	"strings"
	"time"
	"unicode"

	"tracer"
)

// Spans below this depth aren't indented further, or a long chain's output would be quadratic.
const maxIndent = 40

// store prints each kept trace as a tree, and each late span on a line.
func store(out io.Writer, output tracer.Output) error {
	page := bufio.NewWriter(out)
	for _, trace := range output.Kept {
		printTrace(page, trace)
	}
	for _, node := range output.Late {
		fmt.Fprintf(page, "late span of %x: %s\n", node.Span.TraceID, describe(&node))
	}
	return page.Flush()
}

func printTrace(page io.Writer, trace tracer.Trace) {
	reasons := trace.Reasons
	fmt.Fprintf(page, "trace %x (%s):%s%s%s%s%s%s%s%s\n", trace.ID, trace.Ending,
		when(reasons.IsFailed, " failed"), when(reasons.IsSlow, " slow"), when(reasons.IsUnusual, " unusual"),
		when(reasons.IsSampled, " sampled"), when(reasons.IsOutlier, " outlier"),
		when(reasons.IsUnfinished, " unfinished"), when(!trace.IsWhole, ", incomplete"), describeUsual(trace.Usual))

	critical := map[*tracer.Node]time.Duration{}
	for _, segment := range trace.CriticalPath {
		critical[segment.Node] += time.Duration(segment.End - segment.Start)
	}

	var printNodes func(nodes []*tracer.Node, depth int)
	printNodes = func(nodes []*tracer.Node, depth int) {
		for _, node := range nodes {
			fmt.Fprintf(page, "%sat %v: %s%s\n", strings.Repeat("  ", min(depth, maxIndent)),
				time.Duration(node.Start-trace.Roots[0].Start), describe(node),
				when(critical[node] > 0, fmt.Sprintf(", %v critical", critical[node])))
			printNodes(node.Children, depth+1)
		}
	}
	printNodes(trace.Roots, 1)
}

func describeUsual(usual *tracer.Usual) string {
	if usual == nil {
		return ""
	}
	return fmt.Sprintf(", median %v, limit %v", usual.Median, usual.Limit)
}

func describe(node *tracer.Node) string {
	span, shift := node.Span, time.Duration(node.Start-node.Span.Start)
	return fmt.Sprintf("%s %s took %v%s%s",
		printable(span.Service), printable(span.Operation), time.Duration(node.End-node.Start),
		when(span.IsError, " and failed"), when(shift != 0, fmt.Sprintf(", shifted %v", shift)))
}

func printable(name string) string {
	if strings.ContainsFunc(name, unicode.IsControl) {
		return strconv.Quote(name)
	}
	return name
}

func when(condition bool, text string) string {
	if condition {
		return text
	}
	return ""
}
