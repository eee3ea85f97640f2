package main

import "credit"

// A broker is a simulated remote server.
type broker struct {
	backlog int
	// Whether its next connection ignores recalls.
	isDeaf bool
}

// dial opens a connection, which takes grants and recalls until its channel is closed. It sends the
// messages that the client has yet to receive.
func (b *broker) dial(id credit.BrokerID, received int, frames chan<- any) chan<- any {
	backlog, isDeaf := b.backlog-received, b.isDeaf
	b.isDeaf = false
	commands := make(chan any)
	go func() {
		balance := 0
		var wire []any
		for {
			for balance > 0 && backlog > 0 {
				balance--
				backlog--
				wire = append(wire, message{from: id, backlog: backlog})
			}

			var out chan<- any
			var next any
			if len(wire) > 0 {
				out, next = frames, wire[0]
			}
			select {
			case out <- next:
				wire = wire[1:]
			case command, isOpen := <-commands:
				if !isOpen {
					return
				}
				switch command := command.(type) {
				case credit.Grant:
					balance += command.Amount
				case credit.Recall:
					if isDeaf {
						continue
					}
					returned := min(command.Amount, balance)
					balance -= returned
					wire = append(wire, confirmation{from: id, recall: command.ID, returned: returned})
				}
			}
		}
	}()
	return commands
}
