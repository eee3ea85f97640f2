package main

import (
	"slices"
	"testing"
)

// consumeAll checks that every message arrives just once, and within the capacity.
func consumeAll(t *testing.T, capacity int, brokers []profile) summary {
	t.Helper()
	result, err := consume(capacity, slices.Clone(brokers))
	if err != nil {
		t.Fatal(err)
	}
	isBacklog := func(count int, b profile) bool { return count == b.backlog }
	if !slices.EqualFunc(result.received, brokers, isBacklog) || result.mostUnfinished > capacity {
		t.Errorf("with capacity %d, got %+v", capacity, result)
	}
	return result
}

func TestEveryMessageArrivesWithinTheCapacity(t *testing.T) {
	brokers := []profile{0: {backlog: 200}, 3: {backlog: 1}, 5: {backlog: 50}, 7: {backlog: 2}}
	for _, capacity := range []int{1, 4, 64} {
		consumeAll(t, capacity, brokers)
	}
}

// Room for 3 makes the limit a pause, so the broker can only finish if that's lifted.
func TestAStalledBrokerIsLimitedUntilItsWorkMoves(t *testing.T) {
	for _, capacity := range []int{3, 16} {
		result := consumeAll(t, capacity, []profile{{backlog: 200}, {backlog: 50, stall: 20}})
		if !slices.Contains(result.limited, 1) {
			t.Errorf("with capacity %d, got %+v", capacity, result)
		}
	}
}

// The deaf broker is granted the only credit, so nothing arrives until it's closed.
func TestAConnectionIsClosedWhenItsRecallIsOverdue(t *testing.T) {
	result := consumeAll(t, 1, []profile{{isDeaf: true}, {backlog: 20}})
	if !slices.Contains(result.closed, 0) {
		t.Errorf("got %+v", result)
	}
}
