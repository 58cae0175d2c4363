#!/bin/sh
# Builds the library, and runs the Go package's tests against it.
set -e

stet build mergedebt.stet --lib c -o go/lib
cd go
go vet ./...
go test -race -count=1 ./...
go test -count=1 -run Resident ./...
