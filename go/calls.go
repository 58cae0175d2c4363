package mergedebt

// This file calls the library: one call at a time, and each with the right heap.

// #include "heaps.h"
import "C"

import (
	"fmt"
	"runtime"
	"unsafe"
)

// libraryCall calls one of the library's exports with this heap, and leaves the result in its
// caller's variable.
type libraryCall func(heap *C.mergedebt_Heap) C.mergedebt_TryStatus

// open gives a new simulation its memory, and has the library make its state there.
func (s *Simulation) open(memoryLimit uint64, result *C.mergedebt_SimulationOrInvalidInput, try libraryCall) error {
	if s.memory = C.memory_new(C.size_t(memoryLimit)); s.memory == nil {
		return ErrOutOfMemory
	}
	if err := attempt(try, &s.memory.heap, "simulation", ErrOutOfMemory); err != nil {
		return err
	}
	if result.kind != C.mergedebt_SimulationOrInvalidInput_ok {
		return inputErrorFromC((*C.mergedebt_InvalidInput)(unsafe.Pointer(&result.anon0)))
	}
	s.handle = (*C.mergedebt_Simulation)(unsafe.Pointer(&result.anon0))
	return nil
}

// free frees all of a simulation's memory, if it still has any.
func (s *Simulation) free() {
	s.mutex.Lock()
	defer s.mutex.Unlock()
	if s.memory != nil {
		C.memory_free(s.memory)
		s.memory = nil
	}
}

// change makes a call that changes the simulation, which is lost if the call stops.
func (s *Simulation) change(result *C.mergedebt_NothingOrInvalidInput, try libraryCall) error {
	s.mutex.Lock()
	defer s.mutex.Unlock()
	if err := s.unusable(); err != nil {
		return err
	}

	s.stopped = attempt(try, &s.memory.heap, "simulation", ErrOutOfMemory)
	if s.stopped != nil || result.kind == C.mergedebt_NothingOrInvalidInput_ok {
		return s.stopped
	}

	// A refusal is in the simulation's heap, where it would count toward the limit.
	refusal := (*C.mergedebt_InvalidInput)(unsafe.Pointer(&result.anon0))
	defer C.mergedebt_try_drop_InvalidInput(&s.memory.heap, refusal)
	return inputErrorFromC(refusal)
}

// How many copies there will be of what a question allocates.
const (
	onlyInC    C.size_t = 1
	copiedToGo C.size_t = 2
)

// ask makes a call that only reads, with a heap of its own, which lasts until the answer is converted.
func ask[T any](s *Simulation, copies C.size_t, try libraryCall, convert func() (T, error)) (T, error) {
	s.mutex.Lock()
	defer s.mutex.Unlock()
	var none T
	if err := s.unusable(); err != nil {
		return none, err
	}

	heap := C.memory_begin_question(s.memory, copies)
	defer C.memory_end_question(s.memory)
	if err := attempt(try, heap, "question", ErrNoMemoryToAnswer); err != nil {
		return none, err
	}
	C.memory_make_room(s.memory, (copies-1)*heap.size)
	return convert()
}

func (s *Simulation) unusable() error {
	if s.memory == nil {
		return ErrClosed
	}
	return s.stopped
}

// attempt calls the library, and says why if the call stopped partway.
func attempt(try libraryCall, heap *C.mergedebt_Heap, subject string, outOfMemory error) error {
	// The reason that a call stopped is kept by its thread.
	runtime.LockOSThread()
	defer runtime.UnlockOSThread()
	switch try(heap) {
	case C.mergedebt_RETURNED:
		return nil
	case C.mergedebt_OUT_OF_MEMORY:
		return outOfMemory
	default:
		return fmt.Errorf("the %s stopped: %s", subject, C.GoString(C.mergedebt_stopped()))
	}
}
