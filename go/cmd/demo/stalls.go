// This file keeps a broker whose work has stalled from filling the consumer. Copy it along with
// client.go if your work can stall.

package main

import "credit"

// Work has stalled once none of a broker's messages has finished for this many rotations.
const stallTimeout = 4

// An account covers all of one broker's connections, which the library can't tell are the same.
type account struct {
	open credit.BrokerID
	// Its unfinished messages, and how many of those came by connections that are now closed.
	unfinished, earlier int
	// The rotations for which it has had unfinished messages, and none has finished.
	stalledFor int
	isLimited  bool
}

// openAccount tells the library of a broker's new connection, which takes over any limit.
func (c *client) openAccount(account *account) (err error) {
	account.earlier = account.unfinished
	if account.isLimited {
		account.open, err = c.d.ConnectWithLimit(c.limitFor(account))
	} else {
		account.open, err = c.d.Connect()
	}
	return err
}

// settle takes a finished job off its broker's account.
func (c *client) settle(job job) error {
	account := &c.accounts[job.address]
	account.unfinished--
	account.stalledFor = 0
	if job.from == account.open {
		return nil
	}

	// It came by a closed connection, so the open one may now have its room.
	account.earlier--
	if account.isLimited {
		return c.d.SetLimit(account.open, c.limitFor(account))
	}
	return nil
}

// limitWhileStalled keeps a broker to a quarter of the capacity until its work moves again. If it
// already holds more, it keeps that, so a client that can't risk it should use ConnectWithLimit.
func (c *client) limitWhileStalled(address address) error {
	account := &c.accounts[address]
	if account.unfinished > 0 {
		account.stalledFor++
	}
	switch isStalled := account.stalledFor >= stallTimeout; {
	case isStalled && !account.isLimited:
		account.isLimited = true
		c.world.onStall(address)
		return c.d.SetLimit(account.open, c.limitFor(account))
	case account.isLimited && !isStalled:
		account.isLimited = false
		return c.d.RemoveLimit(account.open)
	}
	return nil
}

// limitFor returns the limit for a stalled broker's open connection. A limit covers only that one,
// so the unfinished messages of its earlier ones have to come off it.
func (c *client) limitFor(account *account) int {
	return max(c.capacity/4-account.earlier, 0)
}
