#!/bin/sh
# Builds the library for Go, and runs the Go tests. It needs go and a C compiler.
set -e

stet build --lib c tracer.stet -o hosts/go/lib
cd hosts/go
go vet ./...
go test -count=1 ./...
