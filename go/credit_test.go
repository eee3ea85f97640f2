package credit_test

import (
	"errors"
	"reflect"
	"testing"

	"credit"
)

func must[T any](value T, err error) T {
	if err != nil {
		panic(err)
	}
	return value
}

func expectEqual[T any](t *testing.T, got, want T) {
	t.Helper()
	if !reflect.DeepEqual(got, want) {
		t.Errorf("got %+v, want %+v", got, want)
	}
}

func expectError(t *testing.T, got, want error) {
	t.Helper()
	if !errors.Is(got, want) {
		t.Errorf("got error %v, want %v", got, want)
	}
}

func TestCreditGoesRound(t *testing.T) {
	d := must(credit.New(10))
	defer d.Close()
	a, b, c := must(d.Connect()), must(d.Connect()), must(d.Connect())
	expectEqual(t, must(d.Refill()), []credit.Grant{{a, 1}, {b, 1}, {c, 1}})

	expectError(t, d.Deliver(b, 1), nil)
	expectEqual(t, must(d.Usage()), credit.Usage{Free: 7, Outstanding: 2, Unfinished: 1})
	expectEqual(t, must(d.CreditOf(a)), 1)
	expectEqual(t, must(d.CreditOf(b)), 0)

	expectError(t, d.Disconnect(a), nil)
	expectError(t, d.Finish(b, 1), nil)
	expectEqual(t, must(d.Usage()), credit.Usage{Free: 9, Outstanding: 1})
}

func TestRefusalsLeaveTheDistributorUsable(t *testing.T) {
	_, err := credit.New(0)
	expectError(t, err, credit.ErrBadCapacity)

	d := must(credit.New(1))
	defer d.Close()
	a := must(d.Connect())
	expectError(t, d.Deliver(a, -1), credit.ErrNegativeCount)
	expectError(t, d.Deliver(a, 1), credit.ErrExceedsCredit)
	expectError(t, d.Finish(a, 1), credit.ErrExceedsUnfinished)
	expectError(t, d.Disconnect(-7), credit.ErrNotConnected)
	expectEqual(t, must(d.Refill()), []credit.Grant{{a, 1}})
}

func TestCallsAfterCloseAreRefused(t *testing.T) {
	d := must(credit.New(1))
	a := must(d.Connect())
	d.Close()
	d.Close()
	expectError(t, d.Deliver(a, 1), credit.ErrClosed)
	_, err := d.Refill()
	expectError(t, err, credit.ErrClosed)
}

func TestRecalledCreditWaitsForItsConfirmation(t *testing.T) {
	d := must(credit.New(2))
	defer d.Close()
	a, b, c := must(d.Connect()), must(d.Connect()), must(d.Connect())
	expectEqual(t, must(d.Rotate()).Grants, []credit.Grant{{a, 1}, {b, 1}})
	expectEqual(t, must(d.Rotate()).Recalls, []credit.Recall{{a, 2, 1}, {b, 2, 1}})
	expectEqual(t, len(must(d.Refill())), 0)

	expectError(t, d.Confirm(a, 2, 1), nil)
	expectError(t, d.Confirm(a, 2, 1), credit.ErrNoSuchRecall)
	expectEqual(t, must(d.Refill()), []credit.Grant{{c, 1}})
}

func TestHintsDecideTheShares(t *testing.T) {
	d := must(credit.New(101))
	defer d.Close()
	quiet, busy, busier := must(d.Connect()), must(d.Connect()), must(d.Connect())
	expectError(t, d.Hint(busy, 125), nil)
	expectError(t, d.Hint(busier, 425), nil)
	expectEqual(t, must(d.Refill()), []credit.Grant{{quiet, 1}, {busy, 35}, {busier, 65}})
}
