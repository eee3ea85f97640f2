package credit

// This file has what all calls into the Stet library share: its memory, its lock and its errors.

// #cgo LDFLAGS: ${SRCDIR}/lib/libcredit.a
// #include <stdlib.h>
// #include "lib/credit.h"
//
// typedef struct { credit_Heap heap; credit_Distributor handle; } native_state;
import "C"

import (
	"embed"
	"errors"
	"fmt"
	"runtime"
	"unsafe"
)

// Go only knows of the files in lib if they're embedded. That makes it copy them when it vendors
// this package, and notice each new build. The linker leaves the unused copy out of the program.
//
//go:embed lib
var _ embed.FS

// A call that returns one of these was refused, and changed nothing.
var (
	ErrBadCapacity       = errors.New("credit: the capacity must be at least 1")
	ErrNegativeCount     = errors.New("credit: a count can't be negative")
	ErrNotConnected      = errors.New("credit: the broker isn't connected")
	ErrExceedsCredit     = errors.New("credit: the broker doesn't have that much credit")
	ErrExceedsUnfinished = errors.New("credit: the broker doesn't have that many unfinished messages")
	ErrNoSuchRecall      = errors.New("credit: that recall isn't waiting to be confirmed")
	ErrClosed            = errors.New("credit: the distributor is closed")
)

// ErrLost means that the library ran out of memory or met a bug of its own. Its books are gone, so
// close every connection before starting again with a new Distributor.
var ErrLost = errors.New("credit: the distributor's state is lost")

// The library keeps pointers to its heap, so this lives in C's memory.
type native = C.native_state

type status = C.credit_TryStatus

func newNative() *native {
	// Unlike calloc, cgo's malloc never returns nil.
	state := (*native)(C.malloc(C.sizeof_native_state))
	clear(unsafe.Slice((*byte)(unsafe.Pointer(state)), C.sizeof_native_state))
	return state
}

func freeNative(state *native) {
	C.credit_free_heap(&state.heap)
	C.free(unsafe.Pointer(state))
}

// call gives f the only access to the library's state.
func (d *Distributor) call(f func(*native) status) error {
	d.mutex.Lock()
	defer d.mutex.Unlock()
	if d.state == nil {
		return ErrClosed
	}

	// The reason that a call stopped belongs to its thread.
	runtime.LockOSThread()
	defer runtime.UnlockOSThread()
	switch f(d.state) {
	case C.credit_RETURNED:
		return nil
	case C.credit_HEAP_LOST:
		return ErrLost
	default:
		return fmt.Errorf("%w: %s", ErrLost, C.GoString(C.credit_stopped()))
	}
}

// report makes a call that returns nothing, and may be refused.
func (d *Distributor) report(f func(*native, *C.credit_NothingOrRefusal) status) error {
	var result C.credit_NothingOrRefusal
	if err := d.call(func(s *native) status { return f(s, &result) }); err != nil {
		return err
	}
	if result.kind == C.credit_NothingOrRefusal_failed {
		return refusal(unsafe.Pointer(&result.anon0))
	}
	return nil
}

// refusal reads the union of a result that failed.
func refusal(union unsafe.Pointer) error {
	switch code := *(*C.credit_Refusal)(union); code {
	case C.credit_Refusal_bad_capacity:
		return ErrBadCapacity
	case C.credit_Refusal_negative_count:
		return ErrNegativeCount
	case C.credit_Refusal_not_connected:
		return ErrNotConnected
	case C.credit_Refusal_exceeds_credit:
		return ErrExceedsCredit
	case C.credit_Refusal_exceeds_unfinished:
		return ErrExceedsUnfinished
	case C.credit_Refusal_no_such_recall:
		return ErrNoSuchRecall
	default:
		panic(fmt.Sprintf("credit: refusal %d has no Go error", code))
	}
}
