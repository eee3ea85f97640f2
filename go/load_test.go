package credit_test

import (
	"fmt"
	"runtime"
	"sync"
	"sync/atomic"
	"testing"

	"credit"
)

// Each goroutine plays one broker and its share of the client, and they all refill and rotate.
func TestGoroutinesShareOneCapacity(t *testing.T) {
	const capacity, brokers = 5, 12
	d := must(credit.New(capacity))
	defer d.Close()

	type remote struct {
		sync.Mutex
		balance  int
		recall   *credit.Recall
		isClosed bool
	}
	remotes := map[credit.BrokerID]*remote{}
	for range brokers {
		remotes[must(d.Connect())] = &remote{}
	}

	// The credit that brokers hold, plus the messages in memory, counted without the library.
	var inUse atomic.Int64
	send := func(rotation credit.Rotation) {
		for _, grant := range rotation.Grants {
			r := remotes[grant.Broker]
			r.Lock()
			if !r.isClosed {
				r.balance += grant.Amount
				if total := inUse.Add(int64(grant.Amount)); total > capacity {
					t.Errorf("%d in use", total)
				}
			}
			r.Unlock()
		}
		for _, recall := range rotation.Recalls {
			r := remotes[recall.Broker]
			r.Lock()
			r.recall = &recall
			r.Unlock()
		}
	}

	var running sync.WaitGroup
	for id, r := range remotes {
		running.Add(1)
		go func() {
			defer running.Done()
			for backlog := 20 * int(id); backlog > 0; runtime.Gosched() {
				r.Lock()
				if r.balance > 0 {
					r.balance--
					backlog--
					expectError(t, d.Deliver(id, 1), nil)
					expectError(t, d.Hint(id, backlog), nil)
					inUse.Add(-1)
					expectError(t, d.Finish(id, 1), nil)
				}
				if r.recall != nil {
					returned := min(r.recall.Amount, r.balance)
					r.balance -= returned
					inUse.Add(-int64(returned))
					expectError(t, d.Confirm(id, r.recall.ID, returned), nil)
					r.recall = nil
				}
				r.Unlock()
				send(credit.Rotation{Grants: must(d.Refill())})
				send(must(d.Rotate()))
			}

			r.Lock()
			defer r.Unlock()
			r.isClosed = true
			inUse.Add(-int64(r.balance))
			expectError(t, d.Disconnect(id), nil)
		}()
	}
	running.Wait()
	expectEqual(t, must(d.Usage()), credit.Usage{Free: capacity})
}

// Each goroutine connects with a limit and keeps changing it, while the others refill and list.
func TestNoGrantSlipsPastALimit(t *testing.T) {
	const capacity, most = 10, 3
	d := must(credit.New(capacity))
	defer d.Close()

	var running sync.WaitGroup
	for range 8 {
		running.Add(1)
		go func() {
			defer running.Done()
			for round := range 200 {
				id := must(d.ConnectWithLimit(round % (most + 1)))
				expectError(t, d.Hint(id, 1000), nil)
				must(d.Refill())
				delivered := must(d.CreditOf(id))
				expectError(t, d.Deliver(id, delivered), nil)
				expectError(t, d.SetLimit(id, most-round%(most+1)), nil)
				must(d.Rotate())

				total := 0
				for _, holding := range must(d.Holdings()) {
					held := holding.Credit + holding.Unfinished
					total += held
					if held > most || total > capacity || holding.IsConnected != (holding.Limit != nil) {
						t.Errorf("got %+v, with %d in use", holding, total)
					}
				}
				expectError(t, d.Disconnect(id), nil)
				expectError(t, d.Finish(id, delivered), nil)
			}
		}()
	}
	running.Wait()
	expectEqual(t, must(d.Usage()), credit.Usage{Free: capacity})
}

// Each goroutine keeps lowering and raising the capacity, while the others hold credit and refill.
func TestGoroutinesChangeTheCapacity(t *testing.T) {
	const least, most = 3, 40
	d := must(credit.New(most))
	defer d.Close()

	var running sync.WaitGroup
	for range 8 {
		running.Add(1)
		go func() {
			defer running.Done()
			for round := range 200 {
				id := must(d.Connect())
				expectError(t, d.Hint(id, 1000), nil)
				expectError(t, d.SetCapacity(most-round%10), nil)
				must(d.Refill())
				granted := must(d.CreditOf(id))
				expectError(t, d.SetCapacity(least), nil)
				must(d.Rotate())
				expectError(t, d.Deliver(id, granted), nil)

				usage := must(d.Usage())
				total := usage.Free + usage.Outstanding + usage.Unfinished
				if usage.Free < 0 || total < least || total > most {
					t.Errorf("got %+v", usage)
				}
				expectError(t, d.Disconnect(id), nil)
				expectError(t, d.Finish(id, granted), nil)
			}
		}()
	}
	running.Wait()
	expectEqual(t, must(d.Usage()), credit.Usage{Free: least})
}

func TestCloseDuringCalls(t *testing.T) {
	d := must(credit.New(8))
	var started, running sync.WaitGroup
	for range 8 {
		started.Add(1)
		running.Add(1)
		go func() {
			defer running.Done()
			id := must(d.Connect())
			started.Done()
			var err error
			for err == nil {
				if err = d.Hint(id, 5); err == nil {
					_, err = d.Rotate()
				}
			}
			expectError(t, err, credit.ErrClosed)
		}()
	}
	started.Wait()
	d.Close()
	running.Wait()
}

// One operation is a message's Deliver and Finish, and then a Refill, with every broker busy.
func BenchmarkMessage(b *testing.B) {
	for _, brokers := range []int{50, 1000, 100_000} {
		b.Run(fmt.Sprint(brokers, " brokers"), func(b *testing.B) {
			d := must(credit.New(20 * brokers))
			defer d.Close()
			for range brokers {
				must(0, d.Hint(must(d.Connect()), 1<<30))
			}
			grants := must(d.Refill())
			b.ResetTimer()
			for range b.N {
				id := grants[0].Broker
				must(0, d.Deliver(id, 1))
				must(0, d.Finish(id, 1))
				grants = append(grants[1:], must(d.Refill())...)
			}
		})
	}
}
