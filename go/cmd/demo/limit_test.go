package main

import (
	"fmt"
	"math"
	"math/rand/v2"
	"slices"
	"testing"

	"credit"
)

// A rig drives a client one event at a time, with no clock. Its brokers never answer a recall, and
// their messages are finished only when the test says so.
type rig struct {
	*client
	sim *simulation
	t   *testing.T
}

func newRig(t *testing.T, capacity, brokers int) rig {
	profiles := make([]profile, brokers)
	for address := range profiles {
		profiles[address].stall = math.MaxInt
	}
	sim := must(newSimulation(capacity, profiles))
	r := rig{sim.client, sim, t}
	t.Cleanup(r.close)
	for address := range address(brokers) {
		r.check(r.connect(address))
	}
	must(r.d.Refill())
	return r
}

func must[T any](value T, err error) T {
	if err != nil {
		panic(err)
	}
	return value
}

func (r rig) check(err error) {
	r.t.Helper()
	if err != nil {
		r.t.Fatal(err)
	}
}

func (r rig) idOf(address address) credit.BrokerID {
	for id, each := range r.addresses {
		if each == address {
			return id
		}
	}
	panic("every broker has an open connection")
}

// send has a broker use all of its credit.
func (r rig) send(address address) {
	id := r.idOf(address)
	for range must(r.d.CreditOf(id)) {
		r.check(r.receive(message{from: id, backlog: 1000}))
	}
}

func (r rig) finishOne(address address, at int) {
	worker := &r.sim.workers[address]
	r.check(r.finish(worker.stuck[at]))
	worker.stuck = slices.Delete(worker.stuck, at, at+1)
}

func (r rig) rotate() {
	r.check(r.inspect())
	must(r.d.Rotate())
}

func TestAStalledBrokerStaysWithinItsLimitWhenItReconnects(t *testing.T) {
	const capacity, limit = 16, 4
	r := newRig(t, capacity, 1)
	r.send(0)

	// That message never finishes, and the broker sits on its credit until it's closed for it.
	for range recallTimeout + 3 {
		r.rotate()
	}
	if len(r.sim.limited) != 1 || len(r.sim.closed) != 1 {
		t.Fatalf("got %+v", r.sim.summary)
	}

	for range 10 {
		r.send(0)
		r.rotate()
	}
	if r.sim.unfinished() != limit {
		t.Errorf("it has %d unfinished messages, want %d", r.sim.unfinished(), limit)
	}
}

// A stall is the broker's, whichever of its connections the messages came by. While it lasts, the
// open connection's limit should be just what the closed ones leave, and otherwise there's none.
func TestALimitCoversAllOfABrokersConnections(t *testing.T) {
	const brokers = 3
	for seed := range uint64(300) {
		random := rand.New(rand.NewPCG(seed, 0))
		capacity := 1 + random.IntN(60)
		r := newRig(t, capacity, brokers)
		var stalledFor [brokers]int
		var isLimited [brokers]bool

		for step := range 200 {
			address := address(random.IntN(brokers))
			switch draw := random.IntN(10); {
			case draw < 4:
				for each, worker := range r.sim.workers {
					if len(worker.stuck) > 0 {
						stalledFor[each]++
					}
					isLimited[each] = stalledFor[each] >= stallTimeout
				}
				r.rotate()
			case draw < 7:
				r.send(address)
			case draw < 8:
				r.check(r.reconnect(r.idOf(address)))
			case len(r.sim.workers[address].stuck) > 0:
				r.finishOne(address, random.IntN(len(r.sim.workers[address].stuck)))
				stalledFor[address] = 0
			}
			must(r.d.Refill())

			for _, holding := range must(r.d.Holdings()) {
				if !holding.IsConnected {
					continue
				}
				address := r.addresses[holding.Broker]
				got, want := "none", "none"
				if holding.Limit != nil {
					got = fmt.Sprint(*holding.Limit)
				}
				if isLimited[address] {
					earlier := len(r.sim.workers[address].stuck) - holding.Unfinished
					want = fmt.Sprint(max(capacity/4-earlier, 0))
				}
				if got != want {
					t.Fatalf("seed %d, step %d: broker %d's limit is %s, want %s", seed, step, address, got, want)
				}
			}
		}
	}
}
