#!/bin/sh
# Builds the library for Go, and runs the Go tests and live_memory.c. It needs go and a C compiler.
set -e

built=hosts/go/lib
stet build --lib c tracer.stet -o $built

mkdir -p tmp
cc -I $built test/live_memory.c $built/tracer_rt.c $built/tracer_try.c $built/libtracer.a \
  -o tmp/live_memory
tmp/live_memory &
live_memory=$!
trap wait EXIT

# glibc counts the freed blocks in its thread cache as in use, which would swamp these small limits.
GLIBC_TUNABLES=glibc.malloc.tcache_count=0 tmp/live_memory learning

cd hosts/go
go vet ./...
go test -count=1 ./...
wait $live_memory
