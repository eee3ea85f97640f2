package credit

import (
	"errors"
	"testing"
)

// churn has brokers come, be granted credit by both calls, be recalled and listed, deliver and go.
func churn(d *Distributor, rounds int) error {
	for range rounds {
		first, _ := d.Connect()
		d.Refill()
		second, _ := d.Connect()
		third, _ := d.Connect()
		d.Rotate()
		rotation, err := d.Rotate()
		if err == nil && len(rotation.Recalls) != 2 {
			err = errors.New("the two brokers with credit weren't recalled")
		}
		d.Holdings()
		err = errors.Join(err, d.Deliver(first, 1),
			d.Disconnect(first), d.Disconnect(second), d.Disconnect(third), d.Finish(first, 1))
		if err != nil {
			return err
		}
	}
	return nil
}

func TestMemoryDoesNotGrowWithUse(t *testing.T) {
	d, _ := New(2)
	defer d.Close()
	if err := churn(d, 1000); err != nil {
		t.Fatal(err)
	}

	before := d.state.heap.size
	if err := churn(d, 10_000); err != nil {
		t.Fatal(err)
	}
	if after := d.state.heap.size; after > before {
		t.Errorf("the heap grew from %d bytes to %d", before, after)
	}
}

func TestNothingIsGrantedAfterMemoryRunsOut(t *testing.T) {
	d, _ := New(1_000_000)
	defer d.Close()
	d.state.heap.limit = 1 << 16

	var err error
	for i := 0; err == nil && i < 1<<16; i++ {
		_, err = d.Connect()
	}
	grants, refillErr := d.Refill()
	rotation, rotateErr := d.Rotate()
	for _, err := range []error{err, refillErr, rotateErr, d.Deliver(1, 0)} {
		if !errors.Is(err, ErrLost) {
			t.Errorf("got error %v, want %v", err, ErrLost)
		}
	}
	if len(grants)+len(rotation.Grants) > 0 {
		t.Errorf("got grants %v and %v", grants, rotation.Grants)
	}
}
