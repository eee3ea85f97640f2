// Demo is a small messaging client. It reads from 30 simulated brokers with room for 16 messages.
// The work on one broker's messages stalls for a while, and another never answers a recall.
package main

import (
	"errors"
	"fmt"
	"log"
	"time"

	"credit"
)

const (
	rotationPeriod = 5 * time.Millisecond

	// A connection is closed once its recall is this many rotations old.
	recallTimeout = 20
)

func main() {
	const capacity = 16
	brokers := []profile{
		0:  {backlog: 4000},
		1:  {backlog: 1000, stall: 60},
		7:  {isDeaf: true},
		15: {backlog: 3},
		29: {backlog: 1},
	}

	fmt.Printf("Reading from %d brokers, with room for %d messages.\n", len(brokers), capacity)
	result, err := consume(capacity, brokers)
	if err != nil {
		log.Fatal(err)
	}
	for i, count := range result.received {
		if count > 0 {
			fmt.Printf("broker %2d: %4d received\n", i, count)
		}
	}
	fmt.Printf("Sent %d recalls, and held at most %d messages.\n", result.recalls, result.mostHeld)
	fmt.Println("Limited while their work was stalled:", result.limited)
	fmt.Println("Closed for an overdue recall:", result.closed)
}

// A profile says how one simulated broker behaves, and the work on its messages.
type profile struct {
	backlog int
	isDeaf  bool // Its first connection ignores recalls.
	stall   int  // Work on its messages is at first stuck for this many rotations.
}

type summary struct {
	received []int
	recalls  int
	mostHeld int
	limited  []int
	closed   []int
}

type client struct {
	summary
	capacity    int
	d           *credit.Distributor
	brokers     []broker
	workers     []worker
	accounts    []account
	connections map[credit.BrokerID]*connection
	frames      chan any
	finished    chan job
	held        int
}

type connection struct {
	number   int
	commands chan<- any
}

// A job is the work on one message.
type job struct {
	number int
	from   credit.BrokerID
}

// consume connects to each broker, and runs until all of their messages are finished.
func consume(capacity int, brokers []profile) (summary, error) {
	c, err := newClient(capacity, brokers)
	if err != nil {
		return summary{}, err
	}
	defer c.close()
	err = c.run()
	return c.summary, err
}

func newClient(capacity int, brokers []profile) (*client, error) {
	d, err := credit.New(capacity)
	if err != nil {
		return nil, err
	}
	c := &client{
		summary:     summary{received: make([]int, len(brokers))},
		capacity:    capacity,
		d:           d,
		accounts:    make([]account, len(brokers)),
		connections: map[credit.BrokerID]*connection{},
		frames:      make(chan any),
		finished:    make(chan job, capacity),
	}
	for _, profile := range brokers {
		c.brokers = append(c.brokers, broker{backlog: profile.backlog, isDeaf: profile.isDeaf})
		c.workers = append(c.workers, worker{stall: profile.stall})
	}
	return c, nil
}

func (c *client) close() {
	for _, connection := range c.connections {
		close(connection.commands)
	}
	c.d.Close()
}

func (c *client) run() error {
	remaining := 0
	for number, broker := range c.brokers {
		if err := c.connect(number); err != nil {
			return err
		}
		remaining += broker.backlog
	}

	ticker := time.NewTicker(rotationPeriod)
	defer ticker.Stop()
	for remaining > 0 {
		// Report one event.
		var rotation credit.Rotation
		var err error
		select {
		case frame := <-c.frames:
			// What comes from a closed connection is dropped, and its broker sends it again.
			if err = c.receive(frame); errors.Is(err, credit.ErrNotConnected) {
				continue
			}
		case job := <-c.finished:
			remaining--
			err = c.finish(job)
		case <-ticker.C:
			for number := range c.brokers {
				c.workers[number].tick(c.finished)
			}
			if err = c.inspect(); err == nil {
				rotation, err = c.d.Rotate()
			}
		}
		if err != nil {
			return err
		}

		// Then send all that the library asks for.
		grants, err := c.d.Refill()
		if err != nil {
			return err
		}
		for _, grant := range append(rotation.Grants, grants...) {
			c.connections[grant.Broker].commands <- grant
		}
		for _, recall := range rotation.Recalls {
			c.connections[recall.Broker].commands <- recall
			c.recalls++
		}
	}
	return nil
}

func (c *client) connect(number int) error {
	account := &c.accounts[number]
	if err := c.openAccount(account); err != nil {
		return err
	}
	id := account.open
	commands := c.brokers[number].dial(id, c.received[number], c.frames)
	c.connections[id] = &connection{number: number, commands: commands}
	return nil
}

func (c *client) receive(frame any) error {
	switch frame := frame.(type) {
	case message:
		if err := c.d.Deliver(frame.from, 1); err != nil {
			return err
		}
		number := c.connections[frame.from].number
		c.workers[number].start(job{number: number, from: frame.from}, c.finished)
		c.accounts[number].unfinished++
		c.held++
		c.mostHeld = max(c.mostHeld, c.held)
		c.received[number]++
		return c.d.Hint(frame.from, frame.backlog)
	case confirmation:
		return c.d.Confirm(frame.from, frame.recall, frame.returned)
	}
	return nil
}

func (c *client) finish(job job) error {
	if err := c.d.Finish(job.from, 1); err != nil {
		return err
	}
	c.held--
	return c.settle(job)
}

// inspect looks for brokers that are holding up the rest.
func (c *client) inspect() error {
	holdings, err := c.d.Holdings()
	if err != nil {
		return err
	}
	for _, holding := range holdings {
		if holding.Recall != nil && holding.Recall.Age >= recallTimeout {
			if err := c.reconnect(holding.Broker); err != nil {
				return err
			}
		}
	}
	for number := range c.accounts {
		if err := c.limitWhileStalled(number); err != nil {
			return err
		}
	}
	return nil
}

// reconnect closes a connection, which is the only way to get back credit without an answer.
func (c *client) reconnect(id credit.BrokerID) error {
	connection := c.connections[id]
	close(connection.commands)
	delete(c.connections, id)
	c.closed = append(c.closed, connection.number)
	if err := c.d.Disconnect(id); err != nil {
		return err
	}
	return c.connect(connection.number)
}
