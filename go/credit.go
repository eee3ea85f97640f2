// Package credit divides a consumer's capacity for messages among brokers, which send only when
// granted credit. One credit lets a broker send one message.
//
// The client owns the connections and the clock. It reports what happens, and is told whose credit
// to raise or recall. All of the decisions are made in credit.stet, which this package calls.
package credit

// #include "lib/credit.h"
import "C"

import (
	"sync"
	"unsafe"
)

// BrokerID names one connection. It's never 0, and a Distributor never uses one twice.
type BrokerID int64

// Grant tells the client to raise a broker's credit by Amount.
type Grant struct {
	Broker BrokerID
	Amount int
}

// RecallID tells a broker's recalls apart, so that a repeated answer can't free credit twice.
type RecallID int64

// Recall tells the client to ask a broker to give up Amount of its credit, or as much as it has
// left. Pass the broker's answer to Confirm.
type Recall struct {
	Broker BrokerID
	ID     RecallID
	Amount int
}

// Rotation is what the client has to send at the start of a rotation.
type Rotation struct {
	Grants  []Grant
	Recalls []Recall
}

// Usage says where the capacity is. Its three parts always add up to the one that's in force.
type Usage struct {
	Free        int
	Outstanding int
	Unfinished  int
}

// Holding is what one broker holds. One that has disconnected has only unfinished messages.
type Holding struct {
	Broker      BrokerID
	IsConnected bool
	Credit      int
	Unfinished  int
	Limit       *int        // nil if it has none
	Recall      *OpenRecall // nil if it has none to answer
}

// OpenRecall is a recall that has yet to be answered.
type OpenRecall struct {
	ID  RecallID
	Age int // the number of rotations since the one that made it
}

// Distributor keeps the credit of one consumer. Any number of goroutines may call it at once.
type Distributor struct {
	mutex sync.Mutex
	state *native // nil once closed
}

// New makes a Distributor for a consumer that can hold capacity messages. Close it when done.
func New(capacity int) (*Distributor, error) {
	d := &Distributor{state: newNative()}
	var result C.credit_DistributorOrRefusal
	err := d.call(func(s *native) status {
		return C.credit_try_Distributor_new(&s.heap, C.int64_t(capacity), &result)
	})
	if err == nil && result.kind == C.credit_DistributorOrRefusal_failed {
		err = refusal(unsafe.Pointer(&result.anon0))
	}
	if err != nil {
		d.Close()
		return nil, err
	}
	d.state.handle = *(*C.credit_Distributor)(unsafe.Pointer(&result.anon0))
	return d, nil
}

// Close frees the Distributor's memory, after which its other methods return ErrClosed.
func (d *Distributor) Close() {
	d.mutex.Lock()
	defer d.mutex.Unlock()
	if d.state != nil {
		freeNative(d.state)
		d.state = nil
	}
}

// SetCapacity sets a new capacity, which Refill and Rotate divide from then on. If more than that
// is in use, the capacity only falls as room comes back: nothing is granted meanwhile, but messages
// on earlier credit are still accepted. So keep the old room until Usage adds up to the new capacity.
func (d *Distributor) SetCapacity(capacity int) error {
	return d.report(func(s *native, result *C.credit_NothingOrRefusal) status {
		return C.credit_try_Distributor_set_capacity(&s.heap, &s.handle, C.int64_t(capacity), result)
	})
}

// Connect adds a broker, with no credit. Call it for each new connection, even to the same broker.
// Another goroutine's Refill or Rotate may grant it credit before this returns, and that grant has
// to be sent like any other.
func (d *Distributor) Connect() (BrokerID, error) {
	var id C.int64_t
	err := d.call(func(s *native) status {
		return C.credit_try_Distributor_connect(&s.heap, &s.handle, &id)
	})
	return BrokerID(id), err
}

// ConnectWithLimit is Connect for a broker that has a limit from the start, so that no grant can
// come before it. See SetLimit. A limit covers only this connection, so if the broker is
// reconnecting, take its earlier connections' unfinished messages off the limit, and raise it as
// they finish.
func (d *Distributor) ConnectWithLimit(limit int) (BrokerID, error) {
	var result C.credit_IntOrRefusal
	err := d.call(func(s *native) status {
		return C.credit_try_Distributor_connect_with_limit(&s.heap, &s.handle, C.int64_t(limit), &result)
	})
	if err == nil && result.kind == C.credit_IntOrRefusal_failed {
		err = refusal(unsafe.Pointer(&result.anon0))
	}
	if err != nil {
		return 0, err
	}
	return BrokerID(*(*C.int64_t)(unsafe.Pointer(&result.anon0))), nil
}

// SetLimit sets the most that a broker's credit and unfinished messages may add up to, for as long
// as it's connected. A limit of 0 is a pause. This frees nothing: the next Rotate recalls any credit
// that's over the limit, and until the broker gives that up, its messages are still accepted.
func (d *Distributor) SetLimit(broker BrokerID, limit int) error {
	return d.report(func(s *native, result *C.credit_NothingOrRefusal) status {
		return C.credit_try_Distributor_set_limit(
			&s.heap, &s.handle, C.int64_t(broker), C.int64_t(limit), result)
	})
}

// RemoveLimit removes a broker's limit, if it has one.
func (d *Distributor) RemoveLimit(broker BrokerID) error {
	return d.report(func(s *native, result *C.credit_NothingOrRefusal) status {
		return C.credit_try_Distributor_remove_limit(&s.heap, &s.handle, C.int64_t(broker), result)
	})
}

// Disconnect reports that a connection is closed, which frees its credit. Its unfinished messages
// count until they're finished, and any that turn up later are refused.
func (d *Distributor) Disconnect(broker BrokerID) error {
	return d.report(func(s *native, result *C.credit_NothingOrRefusal) status {
		return C.credit_try_Distributor_disconnect(&s.heap, &s.handle, C.int64_t(broker), result)
	})
}

// Deliver reports that count messages arrived. If it returns an error there's no room for them, so
// the client mustn't keep them.
func (d *Distributor) Deliver(broker BrokerID, count int) error {
	return d.report(func(s *native, result *C.credit_NothingOrRefusal) status {
		return C.credit_try_Distributor_deliver(
			&s.heap, &s.handle, C.int64_t(broker), C.int64_t(count), result)
	})
}

// Finish reports that count of a broker's messages have left memory. It may have disconnected since.
func (d *Distributor) Finish(broker BrokerID, count int) error {
	return d.report(func(s *native, result *C.credit_NothingOrRefusal) status {
		return C.credit_try_Distributor_finish(
			&s.heap, &s.handle, C.int64_t(broker), C.int64_t(count), result)
	})
}

// Hint reports how many messages a broker has waiting for this consumer. Hints are optional, and a
// wrong one can only cost throughput. If one comes with a delivery, report the delivery first.
func (d *Distributor) Hint(broker BrokerID, backlog int) error {
	return d.report(func(s *native, result *C.credit_NothingOrRefusal) status {
		return C.credit_try_Distributor_hint(
			&s.heap, &s.handle, C.int64_t(broker), C.int64_t(backlog), result)
	})
}

// Confirm reports that a broker answered a recall by giving up returned credits, which may be more
// or less than it was asked for. Pass the broker's own number, and never the recall's Amount, since
// the difference may be messages on their way. Those can be reported before this call or after it.
func (d *Distributor) Confirm(broker BrokerID, recall RecallID, returned int) error {
	return d.report(func(s *native, result *C.credit_NothingOrRefusal) status {
		return C.credit_try_Distributor_confirm(
			&s.heap, &s.handle, C.int64_t(broker), C.int64_t(recall), C.int64_t(returned), result)
	})
}

// Refill hands out free credit. Call it after a report, or a batch of them. The grants count as
// outstanding at once, so send each one, or else disconnect its broker.
func (d *Distributor) Refill() ([]Grant, error) {
	var grants []Grant
	err := d.call(func(s *native) status {
		var list C.credit_GrantList
		ended := C.credit_try_Distributor_refill(&s.heap, &s.handle, &list)
		if ended != C.credit_RETURNED {
			return ended
		}
		grants = copyGrants(list)
		return C.credit_try_drop_GrantList(&s.heap, &list)
	})
	return grants, err
}

// Rotate starts a new rotation, which hands out free credit and recalls unused credit that others
// need, and any that's over a limit. Call it on a timer, with a period of a few round trips to a
// broker.
func (d *Distributor) Rotate() (Rotation, error) {
	var rotation Rotation
	err := d.call(func(s *native) status {
		var lists C.credit_Rotation
		ended := C.credit_try_Distributor_rotate(&s.heap, &s.handle, &lists)
		if ended != C.credit_RETURNED {
			return ended
		}
		rotation = Rotation{Grants: copyGrants(lists.grants), Recalls: copyRecalls(lists.recalls)}
		return C.credit_try_drop_Rotation(&s.heap, &lists)
	})
	return rotation, err
}

// Usage says how much of the capacity is free, out with brokers, and taken by unfinished messages.
func (d *Distributor) Usage() (Usage, error) {
	var usage C.credit_Usage
	err := d.call(func(s *native) status {
		return C.credit_try_Distributor_usage(&s.heap, &s.handle, &usage)
	})
	return Usage{
		Free:        int(usage.free),
		Outstanding: int(usage.outstanding),
		Unfinished:  int(usage.unfinished),
	}, err
}

// Holdings lists each broker that's connected or has unfinished messages, in the order of their
// ids. The list is as of one moment, and adds up to that moment's Usage.
func (d *Distributor) Holdings() ([]Holding, error) {
	var holdings []Holding
	err := d.call(func(s *native) status {
		var list C.credit_HoldingList
		ended := C.credit_try_Distributor_holdings(&s.heap, &s.handle, &list)
		if ended != C.credit_RETURNED {
			return ended
		}
		holdings = copyHoldings(list)
		return C.credit_try_drop_HoldingList(&s.heap, &list)
	})
	return holdings, err
}

// CreditOf returns a broker's outstanding credit, which is 0 once it has disconnected.
func (d *Distributor) CreditOf(broker BrokerID) (int, error) {
	var credit C.int64_t
	err := d.call(func(s *native) status {
		return C.credit_try_Distributor_credit_of(&s.heap, &s.handle, C.int64_t(broker), &credit)
	})
	return int(credit), err
}

func copyGrants(list C.credit_GrantList) []Grant {
	grants := make([]Grant, list.size)
	for i, grant := range unsafe.Slice(list.data, list.size) {
		grants[i] = Grant{Broker: BrokerID(grant.broker), Amount: int(grant.amount)}
	}
	return grants
}

func copyRecalls(list C.credit_RecallList) []Recall {
	recalls := make([]Recall, list.size)
	for i, recall := range unsafe.Slice(list.data, list.size) {
		recalls[i] = Recall{
			Broker: BrokerID(recall.broker),
			ID:     RecallID(recall.id),
			Amount: int(recall.amount),
		}
	}
	return recalls
}

func copyHoldings(list C.credit_HoldingList) []Holding {
	holdings := make([]Holding, list.size)
	for i, holding := range unsafe.Slice(list.data, list.size) {
		holdings[i] = Holding{
			Broker:      BrokerID(holding.broker),
			IsConnected: bool(holding.is_connected),
			Credit:      int(holding.credit),
			Unfinished:  int(holding.unfinished),
		}
		if holding.limit.is_some {
			limit := int(holding.limit.value)
			holdings[i].Limit = &limit
		}
		if recall := holding.recall; recall.is_some {
			holdings[i].Recall = &OpenRecall{ID: RecallID(recall.value.id), Age: int(recall.value.age)}
		}
	}
	return holdings
}
