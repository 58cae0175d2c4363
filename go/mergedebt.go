// Package mergedebt predicts when a database's postponed file merging will fill its disk or make
// writers wait. It follows imaginary files through the levels, and stores no real data.
package mergedebt

// #cgo LDFLAGS: ${SRCDIR}/lib/libmergedebt.a
// #include "heaps.h"
import "C"

import (
	_ "embed"
	"errors"
	"runtime"
	"sync"
	"unsafe"
)

// Go's cache ignores an archive in LDFLAGS. Embedding it makes Go notice each new build.
//
//go:embed lib/libmergedebt.a
var _ string

var (
	// ErrClosed is returned by calls on a simulation that was closed.
	ErrClosed = errors.New("the simulation is closed")
	// ErrOutOfMemory means that the simulation is lost, and that its later calls will fail too.
	ErrOutOfMemory = errors.New("the simulation ran out of memory (see memory_limit)")
	// ErrNoMemoryToAnswer means that only a question failed, and the simulation is as it was.
	ErrNoMemoryToAnswer = errors.New("there's too little memory to answer (see memory_limit)")
)

const defaultMemoryLimit = 1 << 30

// DefaultSettings returns the usual settings for a disk of this size.
func DefaultSettings(diskBytes int64) Settings {
	settings := settingsFromC(C.mergedebt_default_settings(C.int64_t(diskBytes)))
	settings.MemoryLimit = defaultMemoryLimit
	return settings
}

// Simulation is an imaginary database, which [New] makes. Goroutines may share one, and their calls
// then take turns. Separate simulations run in parallel.
type Simulation struct {
	mutex sync.Mutex
	// The library keeps pointers to this, so it's in C's memory. It's nil once closed.
	memory *C.Memory
	handle *C.mergedebt_Simulation
	// Why a call stopped partway, which loses everything in the heap.
	stopped error
}

// New starts a simulation of a database that already holds the existing data.
// Close it to free its memory.
func New(settings Settings, existing ...ExistingData) (*Simulation, error) {
	s, input := new(Simulation), settingsToC(settings)
	var result C.mergedebt_SimulationOrInvalidInput
	err := s.open(settings.MemoryLimit, &result, func(heap *C.mergedebt_Heap) C.mergedebt_TryStatus {
		return C.mergedebt_try_Simulation_new(heap, &input, existingToC(existing), &result)
	})
	if err != nil {
		s.Close()
		return nil, err
	}
	return s, nil
}

// Run runs a phase after those that have run. Running it in several parts gives the same result,
// so do that to take snapshots along the way, or to be able to stop early.
func (s *Simulation) Run(phase Phase) error {
	input, err := phaseToC(phase)
	if err != nil {
		return err
	}
	var pinner runtime.Pinner
	pinner.Pin(input.streams.data)
	defer pinner.Unpin()

	var result C.mergedebt_NothingOrInvalidInput
	return s.change(&result, func(heap *C.mergedebt_Heap) C.mergedebt_TryStatus {
		return C.mergedebt_try_Simulation_run(heap, s.handle, &input, &result)
	})
}

// RequestCleanup asks for these keys to be merged until they have no dead bytes. That happens in
// the phases that follow, once the cleanups that were requested earlier have ended.
func (s *Simulation) RequestCleanup(keys KeyRange) error {
	input := keysToC(keys)
	var result C.mergedebt_NothingOrInvalidInput
	return s.change(&result, func(heap *C.mergedebt_Heap) C.mergedebt_TryStatus {
		return C.mergedebt_try_Simulation_request_cleanup(heap, s.handle, &input, &result)
	})
}

// SetDiskBytes sets the disk's size from now on. It can't be less than the room in use, which is a
// snapshot's UsedBytes. Jobs that were waiting for room are tried again when the next second runs.
func (s *Simulation) SetDiskBytes(diskBytes int64) error {
	var result C.mergedebt_NothingOrInvalidInput
	return s.change(&result, func(heap *C.mergedebt_Heap) C.mergedebt_TryStatus {
		return C.mergedebt_try_Simulation_set_disk_bytes(heap, s.handle, C.int64_t(diskBytes), &result)
	})
}

// Report returns the stalls, the peak and the cleanups so far.
func (s *Simulation) Report() (Report, error) {
	// This is in C's memory, because a report's absent snapshots hold garbage pointers.
	result := (*C.mergedebt_Report)(C.malloc(C.sizeof_mergedebt_Report))
	defer C.free(unsafe.Pointer(result))
	return ask(s, copiedToGo, func(heap *C.mergedebt_Heap) C.mergedebt_TryStatus {
		return C.mergedebt_try_Simulation_report(heap, s.handle, result)
	}, func() (Report, error) {
		return reportFromC(result), nil
	})
}

// Snapshot returns the present state.
func (s *Simulation) Snapshot() (Snapshot, error) {
	var result C.mergedebt_Snapshot
	return ask(s, copiedToGo, func(heap *C.mergedebt_Heap) C.mergedebt_TryStatus {
		return C.mergedebt_try_Simulation_snapshot(heap, s.handle, &result)
	}, func() (Snapshot, error) {
		return snapshotFromC(result), nil
	})
}

// Files returns the finished files by level. Level 0's are oldest first, and the rest are in order
// of their keys.
func (s *Simulation) Files() ([]File, error) {
	var result C.mergedebt_FileStatusList
	return ask(s, copiedToGo, func(heap *C.mergedebt_Heap) C.mergedebt_TryStatus {
		return C.mergedebt_try_Simulation_files(heap, s.handle, &result)
	}, func() ([]File, error) {
		return listFromC(result.data, result.size, fileFromC), nil
	})
}

// Space returns the live and dead bytes that the finished files have for these keys.
func (s *Simulation) Space(keys KeyRange) (Space, error) {
	input := keysToC(keys)
	var result C.mergedebt_SpaceOrInvalidInput
	return ask(s, onlyInC, func(heap *C.mergedebt_Heap) C.mergedebt_TryStatus {
		return C.mergedebt_try_Simulation_space(heap, s.handle, &input, &result)
	}, func() (Space, error) {
		if result.kind != C.mergedebt_SpaceOrInvalidInput_ok {
			return Space{}, inputErrorFromC((*C.mergedebt_InvalidInput)(unsafe.Pointer(&result.anon0)))
		}
		space := (*C.mergedebt_Space)(unsafe.Pointer(&result.anon0))
		return Space{LiveBytes: int64(space.live_bytes), DeadBytes: int64(space.dead_bytes)}, nil
	})
}

// Close frees the simulation's memory. Closing it again does nothing.
func (s *Simulation) Close() {
	s.free()
}
