// This file is the client to copy. To use it, implement world with your own connections and work.

package main

import (
	"errors"
	"time"

	"credit"
)

const (
	// Make this a few round trips to the farthest broker.
	rotationPeriod = 5 * time.Millisecond
	// A connection is closed once its recall is this many rotations old.
	recallTimeout = 20
)

// An address is the client's own name for a broker, and stays the same when it reconnects. A
// credit.BrokerID names just one connection. Here the addresses count up from 0.
type address int

// A world is all that the client deals with, apart from the library.
type world interface {
	// dial opens a connection, which sends its messages and confirmations to frames.
	dial(to address, id credit.BrokerID, frames chan<- any)
	// send takes a credit.Grant or a credit.Recall.
	send(to address, command any)
	hangUp(on address)
	// startWork begins a job, and sends it to finished when it's done.
	startWork(job job, finished chan<- job)
	isDone() bool

	// These are only notices, such as a real client might log.
	onRotation()
	onStall(of address)
	onOverdueRecall(from address)
}

// A message comes with a hint of how many more are waiting.
type message struct {
	from    credit.BrokerID
	backlog int
}

type confirmation struct {
	from     credit.BrokerID
	recall   credit.RecallID
	returned int
}

// A job is the work on one message.
type job struct {
	address address
	from    credit.BrokerID
}

type client struct {
	world    world
	capacity int
	d        *credit.Distributor
	// The broker at the other end of each open connection.
	addresses map[credit.BrokerID]address
	accounts  []account // by address
	frames    chan any
	finished  chan job
}

func newClient(world world, capacity, brokers int) (*client, error) {
	d, err := credit.New(capacity)
	if err != nil {
		return nil, err
	}
	return &client{
		world:     world,
		capacity:  capacity,
		d:         d,
		addresses: map[credit.BrokerID]address{},
		accounts:  make([]account, brokers),
		frames:    make(chan any),
		finished:  make(chan job, capacity),
	}, nil
}

func (c *client) close() {
	for _, address := range c.addresses {
		c.world.hangUp(address)
	}
	c.d.Close()
}

// run connects to every broker. It then reports each event, and sends all that the library asks for.
func (c *client) run() error {
	for address := range address(len(c.accounts)) {
		if err := c.connect(address); err != nil {
			return err
		}
	}

	ticker := time.NewTicker(rotationPeriod)
	defer ticker.Stop()
	for !c.world.isDone() {
		var rotation credit.Rotation
		var err error
		select {
		case frame := <-c.frames:
			// What comes from a closed connection is dropped, and its broker sends it again.
			if err = c.receive(frame); errors.Is(err, credit.ErrNotConnected) {
				continue
			}
		case job := <-c.finished:
			err = c.finish(job)
		case <-ticker.C:
			c.world.onRotation()
			if err = c.inspect(); err == nil {
				rotation, err = c.d.Rotate()
			}
		}
		if err != nil {
			return err
		}

		grants, err := c.d.Refill()
		if err != nil {
			return err
		}
		for _, grant := range append(rotation.Grants, grants...) {
			c.world.send(c.addresses[grant.Broker], grant)
		}
		for _, recall := range rotation.Recalls {
			c.world.send(c.addresses[recall.Broker], recall)
		}
	}
	return nil
}

func (c *client) connect(address address) error {
	account := &c.accounts[address]
	if err := c.openAccount(account); err != nil {
		return err
	}
	c.addresses[account.open] = address
	c.world.dial(address, account.open, c.frames)
	return nil
}

func (c *client) receive(frame any) error {
	switch frame := frame.(type) {
	case message:
		if err := c.d.Deliver(frame.from, 1); err != nil {
			return err
		}
		address := c.addresses[frame.from]
		c.accounts[address].unfinished++
		c.world.startWork(job{address: address, from: frame.from}, c.finished)
		return c.d.Hint(frame.from, frame.backlog)
	case confirmation:
		return c.d.Confirm(frame.from, frame.recall, frame.returned)
	}
	return nil
}

func (c *client) finish(job job) error {
	if err := c.d.Finish(job.from, 1); err != nil {
		return err
	}
	return c.settle(job)
}

// inspect looks for brokers that are holding up the rest.
func (c *client) inspect() error {
	holdings, err := c.d.Holdings()
	if err != nil {
		return err
	}
	for _, holding := range holdings {
		if holding.Recall != nil && holding.Recall.Age >= recallTimeout {
			c.world.onOverdueRecall(c.addresses[holding.Broker])
			if err := c.reconnect(holding.Broker); err != nil {
				return err
			}
		}
	}
	for address := range address(len(c.accounts)) {
		if err := c.limitWhileStalled(address); err != nil {
			return err
		}
	}
	return nil
}

// reconnect closes a connection, which is the only way to get back credit without an answer.
func (c *client) reconnect(id credit.BrokerID) error {
	address := c.addresses[id]
	c.world.hangUp(address)
	delete(c.addresses, id)
	if err := c.d.Disconnect(id); err != nil {
		return err
	}
	return c.connect(address)
}
