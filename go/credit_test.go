package credit_test

import (
	"errors"
	"math"
	"reflect"
	"testing"

	"credit"
)

func must[T any](value T, err error) T {
	if err != nil {
		panic(err)
	}
	return value
}

func errorOf[T any](_ T, err error) error { return err }

func expectEqual[T any](t *testing.T, got, want T) {
	t.Helper()
	if !reflect.DeepEqual(got, want) {
		t.Errorf("got %+v, want %+v", got, want)
	}
}

func expectError(t *testing.T, got, want error) {
	t.Helper()
	if !errors.Is(got, want) {
		t.Errorf("got error %v, want %v", got, want)
	}
}

func TestCreditGoesRound(t *testing.T) {
	d := must(credit.New(10))
	defer d.Close()
	a, b, c := must(d.Connect()), must(d.Connect()), must(d.Connect())
	expectEqual(t, must(d.Refill()), []credit.Grant{{a, 1}, {b, 1}, {c, 1}})

	expectError(t, d.Deliver(b, 1), nil)
	expectEqual(t, must(d.Usage()), credit.Usage{Free: 7, Outstanding: 2, Unfinished: 1})
	expectEqual(t, must(d.CreditOf(a)), 1)
	expectEqual(t, must(d.CreditOf(b)), 0)

	expectError(t, d.Disconnect(a), nil)
	expectError(t, d.Finish(b, 1), nil)
	expectEqual(t, must(d.Usage()), credit.Usage{Free: 9, Outstanding: 1})
}

func TestRefusalsLeaveTheDistributorUsable(t *testing.T) {
	_, err := credit.New(0)
	expectError(t, err, credit.ErrBadCapacity)

	d := must(credit.New(1))
	defer d.Close()
	a := must(d.Connect())
	expectError(t, d.SetCapacity(0), credit.ErrBadCapacity)
	expectError(t, d.SetCapacity(-1), credit.ErrBadCapacity)
	expectError(t, d.Deliver(a, -1), credit.ErrNegativeCount)
	expectError(t, d.Deliver(a, 1), credit.ErrExceedsCredit)
	expectError(t, d.Finish(a, 1), credit.ErrExceedsUnfinished)
	expectError(t, d.Disconnect(-7), credit.ErrNotConnected)
	expectError(t, d.Deliver(-7, 1), credit.ErrNotConnected)
	expectError(t, d.Finish(a, -1), credit.ErrNegativeCount)
	expectError(t, d.Hint(a, -1), credit.ErrNegativeCount)
	expectError(t, d.Hint(-7, 1), credit.ErrNotConnected)
	expectError(t, d.Confirm(a, 1, -1), credit.ErrNegativeCount)
	expectError(t, d.Confirm(-7, 1, 0), credit.ErrNotConnected)
	expectError(t, d.Confirm(a, 1, 0), credit.ErrNoSuchRecall)
	expectError(t, d.SetLimit(-7, -1), credit.ErrNegativeCount)
	expectError(t, d.SetLimit(-7, 0), credit.ErrNotConnected)
	expectError(t, d.RemoveLimit(-7), credit.ErrNotConnected)
	expectError(t, errorOf(d.ConnectWithLimit(-1)), credit.ErrNegativeCount)
	expectEqual(t, must(d.Refill()), []credit.Grant{{a, 1}})
}

func TestCallsAfterCloseAreRefused(t *testing.T) {
	d := must(credit.New(1))
	a := must(d.Connect())
	d.Close()
	d.Close()
	expectError(t, d.Deliver(a, 1), credit.ErrClosed)
	expectError(t, d.Finish(a, 1), credit.ErrClosed)
	expectError(t, d.Hint(a, 1), credit.ErrClosed)
	expectError(t, d.Confirm(a, 1, 1), credit.ErrClosed)
	expectError(t, d.Disconnect(a), credit.ErrClosed)
	expectError(t, d.SetCapacity(1), credit.ErrClosed)
	expectError(t, d.SetLimit(a, 1), credit.ErrClosed)
	expectError(t, d.RemoveLimit(a), credit.ErrClosed)
	expectError(t, errorOf(d.ConnectWithLimit(1)), credit.ErrClosed)
	expectError(t, errorOf(d.Connect()), credit.ErrClosed)
	expectError(t, errorOf(d.Refill()), credit.ErrClosed)
	expectError(t, errorOf(d.Rotate()), credit.ErrClosed)
	expectError(t, errorOf(d.Usage()), credit.ErrClosed)
	expectError(t, errorOf(d.CreditOf(a)), credit.ErrClosed)
	expectError(t, errorOf(d.Holdings()), credit.ErrClosed)
}

func TestRecalledCreditWaitsForItsConfirmation(t *testing.T) {
	d := must(credit.New(2))
	defer d.Close()
	a, b, c := must(d.Connect()), must(d.Connect()), must(d.Connect())
	expectEqual(t, must(d.Rotate()).Grants, []credit.Grant{{a, 1}, {b, 1}})
	expectEqual(t, must(d.Rotate()).Recalls, []credit.Recall{{a, 2, 1}, {b, 2, 1}})
	expectEqual(t, len(must(d.Refill())), 0)

	expectError(t, d.Confirm(a, 2, 1), nil)
	expectError(t, d.Confirm(a, 2, 1), credit.ErrNoSuchRecall)
	expectEqual(t, must(d.Refill()), []credit.Grant{{c, 1}})
}

func TestHoldingsShowWhoHoldsWhat(t *testing.T) {
	d := must(credit.New(10))
	defer d.Close()
	expectEqual(t, must(d.Holdings()), []credit.Holding{})

	a, b := must(d.Connect()), must(d.Connect())
	expectError(t, d.Hint(a, 3), nil)
	expectError(t, d.Hint(b, 7), nil)
	must(d.Refill())
	expectError(t, d.Deliver(a, 3), nil)
	expectError(t, d.Disconnect(a), nil)
	for range 3 {
		must(d.Rotate())
	}
	expectEqual(t, must(d.Holdings()), []credit.Holding{
		{Broker: a, Unfinished: 3},
		{Broker: b, IsConnected: true, Credit: 7, Recall: &credit.OpenRecall{ID: 2, Age: 1}},
	})
}

func TestLimitsAreSetListedAndRemoved(t *testing.T) {
	const unit = 1<<40 + 1
	d := must(credit.New(10 * unit))
	defer d.Close()
	limit, pause := 4*unit, 0
	a, b := must(d.ConnectWithLimit(limit)), must(d.Connect())
	expectError(t, d.Hint(a, 500*unit), nil)
	expectError(t, d.Hint(b, 500*unit), nil)
	expectEqual(t, must(d.Refill()), []credit.Grant{{a, 4 * unit}, {b, 6 * unit}})

	expectError(t, d.SetLimit(b, pause), nil)
	expectEqual(t, must(d.Rotate()).Recalls, []credit.Recall{{b, 1, 6 * unit}})
	expectError(t, d.Confirm(b, 1, 6*unit), nil)
	expectEqual(t, must(d.Holdings()), []credit.Holding{
		{Broker: a, IsConnected: true, Credit: 4 * unit, Limit: &limit},
		{Broker: b, IsConnected: true, Limit: &pause},
	})

	expectError(t, d.SetLimit(a, 7*unit), nil)
	expectEqual(t, must(d.Refill()), []credit.Grant{{a, 3 * unit}})
	expectError(t, d.RemoveLimit(a), nil)
	expectEqual(t, must(d.Refill()), []credit.Grant{{a, 3 * unit}})
}

func TestTheCapacityIsRaisedAndLowered(t *testing.T) {
	d := must(credit.New(10))
	defer d.Close()
	a := must(d.Connect())
	expectError(t, d.Hint(a, 500), nil)
	must(d.Refill())
	expectError(t, d.SetCapacity(math.MaxInt), nil)
	expectEqual(t, must(d.Usage()), credit.Usage{Free: math.MaxInt - 10, Outstanding: 10})

	expectError(t, d.SetCapacity(4), nil)
	expectEqual(t, must(d.Usage()), credit.Usage{Outstanding: 10})
	expectError(t, d.Deliver(a, 10), nil)
	expectError(t, d.Finish(a, 7), nil)
	expectEqual(t, must(d.Usage()), credit.Usage{Free: 1, Unfinished: 3})
	expectEqual(t, must(d.Refill()), []credit.Grant{{a, 1}})
}

func TestHintsDecideTheShares(t *testing.T) {
	d := must(credit.New(101))
	defer d.Close()
	quiet, busy, busier := must(d.Connect()), must(d.Connect()), must(d.Connect())
	expectError(t, d.Hint(busy, 125), nil)
	expectError(t, d.Hint(busier, 425), nil)
	expectEqual(t, must(d.Refill()), []credit.Grant{{quiet, 1}, {busy, 35}, {busier, 65}})
}

// No two numbers are alike and each needs over 32 bits, so none can be swapped or cut short unseen.
func TestLargeCountsPassBothWays(t *testing.T) {
	const unit = 1<<40 + 1
	d := must(credit.New(100 * unit))
	defer d.Close()
	a := must(d.Connect())
	expectError(t, d.Hint(a, 70*unit), nil)
	expectEqual(t, must(d.Rotate()).Grants, []credit.Grant{{a, 70 * unit}})
	expectEqual(t, must(d.Rotate()).Recalls, []credit.Recall{{a, 2, 70*unit - 1}})

	expectError(t, d.Deliver(a, 20*unit), nil)
	expectError(t, d.Finish(a, 3*unit), nil)
	expectError(t, d.Confirm(a, 2, 11*unit), nil)
	expectEqual(t, must(d.CreditOf(a)), 39*unit)
	expectEqual(t, must(d.Usage()),
		credit.Usage{Free: 44 * unit, Outstanding: 39 * unit, Unfinished: 17 * unit})

	// It sat on its credit, so only a new backlog is believed.
	expectEqual(t, must(d.Refill()), []credit.Grant{})
	expectError(t, d.Hint(a, 0), nil)
	expectError(t, d.Hint(a, 50*unit), nil)
	expectEqual(t, must(d.Refill()), []credit.Grant{{a, 11 * unit}})
}

func TestLongListsArriveWholeAndOutliveTheDistributor(t *testing.T) {
	const brokers = 1000
	d := must(credit.New(brokers))
	var grants []credit.Grant
	var recalls []credit.Recall
	for range brokers {
		id := must(d.Connect())
		grants = append(grants, credit.Grant{Broker: id, Amount: 1})
		recalls = append(recalls, credit.Recall{Broker: id, ID: 2, Amount: 1})
	}
	must(d.Connect()) // There's nothing left for this one, so all of the credit is recalled.

	first, second := must(d.Rotate()), must(d.Rotate())
	d.Close()
	expectEqual(t, first.Grants, grants)
	expectEqual(t, second.Recalls, recalls)
}
