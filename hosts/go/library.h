#include "lib/tracer.h"

// The header defines these types' names as macros too, which cgo can't follow across several files.
#undef tracer_IntList
#undef tracer_ListingList
#undef tracer_ListingSlice
#undef tracer_NodeList
#undef tracer_SegmentList
#undef tracer_SlowLimitList
#undef tracer_SpanSlice
#undef tracer_Text
#undef tracer_TraceList
#undef tracer_U8List
