package main

import (
	"math"
	"testing"
)

// A rig drives a client one event at a time, with no clock. Its brokers never answer a recall, and
// their messages are finished only when the test says so.
type rig struct {
	*client
	t *testing.T
}

func newRig(t *testing.T, capacity, count int) rig {
	brokers := make([]broker, count)
	for number := range brokers {
		brokers[number].stall = math.MaxInt
	}
	r := rig{must(newClient(capacity, brokers)), t}
	t.Cleanup(r.close)
	for number := range brokers {
		r.check(r.connect(number))
	}
	must(r.d.Refill())
	return r
}

func must[T any](value T, err error) T {
	if err != nil {
		panic(err)
	}
	return value
}

func (r rig) check(err error) {
	r.t.Helper()
	if err != nil {
		r.t.Fatal(err)
	}
}

// send has a broker use all of its credit.
func (r rig) send(number int) {
	for id, connection := range r.connections {
		if connection.number == number {
			for range must(r.d.CreditOf(id)) {
				r.check(r.receive(message{from: id, backlog: 1000}))
			}
		}
	}
}

func (r rig) rotate() {
	r.check(r.inspect())
	must(r.d.Rotate())
}

func TestAStalledBrokerStaysWithinItsLimitWhenItReconnects(t *testing.T) {
	const capacity, limit = 16, 4
	r := newRig(t, capacity, 1)
	r.send(0)

	// That message never finishes, and the broker sits on its credit until it's closed for it.
	for range recallTimeout + 3 {
		r.rotate()
	}
	if len(r.limited) != 1 || len(r.closed) != 1 {
		t.Fatalf("got %+v", r.summary)
	}

	for range 10 {
		r.send(0)
		r.rotate()
	}
	if r.held != limit {
		t.Errorf("it has %d unfinished messages, want %d", r.held, limit)
	}
}
