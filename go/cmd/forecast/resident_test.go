//go:build linux && !race

package main

import (
	"os"
	"os/exec"
	"strings"
	"syscall"
	"testing"
)

func TestResidentMemoryStaysNearTheLimitWhileManyStallsArePrinted(t *testing.T) {
	// Every third second begins a stall, and the report only just fits in the limit of 512 MiB.
	const given = `{
		"settings": {"memory_limit": 536870912, "disk_bytes": 1000000, "value_bytes": 10, "buffer_bytes": 20,
			"level_count": 2, "merge_at_files": 6, "stall_at_files": 6},
		"phases": [{"seconds": 2400000, "disk_bytes_per_second": 127, "streams": [
			{"action": "write", "order": "sequential", "keys": {"start": 0, "end": 3}, "per_second": 5}
		]}]
	}`
	caller := exec.Command(buildCaller(t))
	caller.Stdin, caller.Stderr, caller.Env = strings.NewReader(given), os.Stderr, []string{}
	if err := caller.Run(); err != nil {
		t.Fatal(err)
	}
	const allowed = 512 + 512/4 + 32
	if peak := caller.ProcessState.SysUsage().(*syscall.Rusage).Maxrss >> 10; peak > allowed {
		t.Errorf("%d MiB was resident, and %d is allowed", peak, allowed)
	}
}
