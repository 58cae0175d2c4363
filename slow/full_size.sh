#!/bin/sh
# Runs the forecasts that take too long for the gate. Start it from the project's top folder.
set -e

stet build mergedebt.stet --lib c -o go/lib
cd go
go test -tags slow -count=1 -v -run FullSize .
