package main

import (
	"slices"
	"testing"
)

func TestEveryMessageArrivesWithinTheCapacity(t *testing.T) {
	backlogs := []int{200, 0, 0, 1, 0, 50, 0, 2}
	for _, capacity := range []int{1, 4, 64} {
		result, err := consume(capacity, backlogs)
		if err != nil {
			t.Fatal(err)
		}
		if !slices.Equal(result.received, backlogs) || result.mostHeld > capacity {
			t.Errorf("with capacity %d, got %+v", capacity, result)
		}
	}
}
