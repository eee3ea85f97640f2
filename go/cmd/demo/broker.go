package main

import "credit"

// A message comes with a hint of how many more are waiting.
type message struct {
	from         credit.BrokerID
	brokerNumber int
	backlog      int
}

type confirmation struct {
	from     credit.BrokerID
	recall   credit.RecallID
	returned int
}

// dial starts a simulated broker, which takes grants and recalls until its channel is closed.
func dial(number int, id credit.BrokerID, backlog int, frames chan<- any) chan<- any {
	commands := make(chan any)
	go func() {
		balance := 0
		var wire []any
		for {
			for balance > 0 && backlog > 0 {
				balance--
				backlog--
				wire = append(wire, message{from: id, brokerNumber: number, backlog: backlog})
			}

			var out chan<- any
			var next any
			if len(wire) > 0 {
				out, next = frames, wire[0]
			}
			select {
			case out <- next:
				wire = wire[1:]
			case command, isOpen := <-commands:
				if !isOpen {
					return
				}
				switch command := command.(type) {
				case credit.Grant:
					balance += command.Amount
				case credit.Recall:
					returned := min(command.Amount, balance)
					balance -= returned
					wire = append(wire, confirmation{from: id, recall: command.ID, returned: returned})
				}
			}
		}
	}()
	return commands
}
