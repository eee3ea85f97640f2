// Demo is a small messaging client. It reads from 30 simulated brokers with room for 16 messages.
// The work on one broker's messages stalls for a while, and another never answers a recall.
//
// The files to copy are client.go, which has the event loop, and stalls.go. The others simulate the
// world around the client, and print what happened.
package main

import (
	"fmt"
	"log"
)

func main() {
	const capacity = 16
	brokers := []profile{
		0:  {backlog: 4000},
		1:  {backlog: 1000, stall: 60},
		7:  {isDeaf: true},
		15: {backlog: 3},
		29: {backlog: 1},
	}

	fmt.Printf("Reading from %d brokers, with room for %d messages.\n", len(brokers), capacity)
	result, err := consume(capacity, brokers)
	if err != nil {
		log.Fatal(err)
	}
	for i, count := range result.received {
		if count > 0 {
			fmt.Printf("broker %2d: %4d received\n", i, count)
		}
	}
	fmt.Printf("Sent %d recalls, and held at most %d messages.\n", result.recalls, result.mostUnfinished)
	fmt.Println("Limited while their work was stalled:", result.limited)
	fmt.Println("Closed for an overdue recall:", result.closed)
}
