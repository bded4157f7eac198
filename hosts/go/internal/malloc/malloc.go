// Package malloc lets tests see how much of C's memory is in use.
package malloc

/*
#include <stdlib.h>

#if __GLIBC__ * 100 + __GLIBC_MINOR__ >= 233
#include <malloc.h>
static long long in_use(void) {
	struct mallinfo2 info = mallinfo2();
	return info.uordblks + info.hblkhd;
}
#else
static long long in_use(void) { return -1; }
#endif
*/
import "C"

// InUse returns the size of all the blocks that haven't been freed, with their headers and padding.
// Only glibc 2.33 and later can tell.
func InUse() (bytes int64, isKnown bool) {
	bytes = int64(C.in_use())
	return bytes, bytes >= 0
}
