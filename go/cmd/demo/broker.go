package main

import (
	"time"

	"credit"
)

// A broker is simulated, along with the work on its messages.
type broker struct {
	backlog int
	// Whether its next connection ignores recalls.
	isDeaf bool
	// The rotations for which work on its messages is stuck, from when the first one arrives.
	stall int
	stuck []job
}

// A message comes with a hint of how many more are waiting.
type message struct {
	from    credit.BrokerID
	backlog int
}

type confirmation struct {
	from     credit.BrokerID
	recall   credit.RecallID
	returned int
}

// dial opens a connection, which takes grants and recalls until its channel is closed. It sends the
// messages that the client has yet to receive.
func (b *broker) dial(id credit.BrokerID, received int, frames chan<- any) chan<- any {
	backlog, isDeaf := b.backlog-received, b.isDeaf
	b.isDeaf = false
	commands := make(chan any)
	go func() {
		balance := 0
		var wire []any
		for {
			for balance > 0 && backlog > 0 {
				balance--
				backlog--
				wire = append(wire, message{from: id, backlog: backlog})
			}

			var out chan<- any
			var next any
			if len(wire) > 0 {
				out, next = frames, wire[0]
			}
			select {
			case out <- next:
				wire = wire[1:]
			case command, isOpen := <-commands:
				if !isOpen {
					return
				}
				switch command := command.(type) {
				case credit.Grant:
					balance += command.Amount
				case credit.Recall:
					if isDeaf {
						continue
					}
					returned := min(command.Amount, balance)
					balance -= returned
					wire = append(wire, confirmation{from: id, recall: command.ID, returned: returned})
				}
			}
		}
	}()
	return commands
}

// work starts on a message, and sends its job to finished when it's done.
func (b *broker) work(job job, finished chan<- job) {
	if b.stall > 0 {
		b.stuck = append(b.stuck, job)
		return
	}
	time.AfterFunc(workTime, func() { finished <- job })
}

// tick counts one rotation of a stall, and restarts the work at its end.
func (b *broker) tick(finished chan<- job) {
	if len(b.stuck) == 0 {
		return
	}
	if b.stall--; b.stall == 0 {
		for _, job := range b.stuck {
			b.work(job, finished)
		}
		b.stuck = nil
	}
}
