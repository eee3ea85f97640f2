// Demo is a small messaging client. It reads from 30 simulated brokers with room for 16 messages.
package main

import (
	"fmt"
	"log"
	"time"

	"credit"
)

const (
	rotationPeriod = 5 * time.Millisecond
	workTime       = 200 * time.Microsecond
)

func main() {
	const capacity = 16
	backlogs := make([]int, 30)
	backlogs[0], backlogs[1], backlogs[15], backlogs[29] = 4000, 1000, 3, 1

	fmt.Printf("Reading from %d brokers, with room for %d messages.\n", len(backlogs), capacity)
	result, err := consume(capacity, backlogs)
	if err != nil {
		log.Fatal(err)
	}
	for i, count := range result.received {
		if count > 0 {
			fmt.Printf("broker %2d: %4d received\n", i, count)
		}
	}
	fmt.Printf("Sent %d recalls, and held at most %d messages.\n", result.recalls, result.mostHeld)
}

type summary struct {
	received []int
	recalls  int
	mostHeld int
}

// consume connects to a broker for each backlog, and runs until all of their messages are finished.
func consume(capacity int, backlogs []int) (summary, error) {
	result := summary{received: make([]int, len(backlogs))}
	d, err := credit.New(capacity)
	if err != nil {
		return result, err
	}
	defer d.Close()

	frames := make(chan any)
	connections := map[credit.BrokerID]chan<- any{}
	remaining := 0
	for number, backlog := range backlogs {
		id, err := d.Connect()
		if err != nil {
			return result, err
		}
		connections[id] = dial(number, id, backlog, frames)
		defer close(connections[id])
		remaining += backlog
	}

	ticker := time.NewTicker(rotationPeriod)
	defer ticker.Stop()
	finished := make(chan credit.BrokerID, capacity)
	for held := 0; remaining > 0; {
		// Report one event.
		var rotation credit.Rotation
		select {
		case frame := <-frames:
			switch frame := frame.(type) {
			case message:
				if err := d.Deliver(frame.from, 1); err != nil {
					return result, err
				}
				time.AfterFunc(workTime, func() { finished <- frame.from })
				held++
				result.mostHeld = max(result.mostHeld, held)
				result.received[frame.brokerNumber]++
				err = d.Hint(frame.from, frame.backlog)
			case confirmation:
				err = d.Confirm(frame.from, frame.recall, frame.returned)
			}
		case id := <-finished:
			held--
			remaining--
			err = d.Finish(id, 1)
		case <-ticker.C:
			rotation, err = d.Rotate()
		}
		if err != nil {
			return result, err
		}

		// Then send all that the library asks for.
		grants, err := d.Refill()
		if err != nil {
			return result, err
		}
		for _, grant := range append(rotation.Grants, grants...) {
			connections[grant.Broker] <- grant
		}
		for _, recall := range rotation.Recalls {
			connections[recall.Broker] <- recall
			result.recalls++
		}
	}
	return result, nil
}
