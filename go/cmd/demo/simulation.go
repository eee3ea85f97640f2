package main

import "credit"

// A profile says how one simulated broker behaves, and the work on its messages.
type profile struct {
	backlog int
	isDeaf  bool // Its first connection ignores recalls.
	stall   int  // Work on its messages is at first stuck for this many rotations.
}

// A summary has the figures to print.
type summary struct {
	received       []int // by address
	recalls        int
	mostUnfinished int
	limited        []address
	closed         []address
}

// A simulation is the demo's world. Its clock is the client's rotations.
type simulation struct {
	summary
	client *client
	// The messages that the client has yet to receive.
	backlog int
	// These are by address.
	brokers     []broker
	connections []chan<- any
	workers     []worker
}

// consume runs a client until all of the brokers' messages are finished.
func consume(capacity int, profiles []profile) (summary, error) {
	s, err := newSimulation(capacity, profiles)
	if err != nil {
		return summary{}, err
	}
	defer s.client.close()
	err = s.client.run()
	return s.summary, err
}

func newSimulation(capacity int, profiles []profile) (s *simulation, err error) {
	s = &simulation{
		summary:     summary{received: make([]int, len(profiles))},
		connections: make([]chan<- any, len(profiles)),
	}
	for _, profile := range profiles {
		s.backlog += profile.backlog
		s.brokers = append(s.brokers, broker{backlog: profile.backlog, isDeaf: profile.isDeaf})
		s.workers = append(s.workers, worker{stall: profile.stall})
	}
	s.client, err = newClient(s, capacity, len(profiles))
	return s, err
}

func (s *simulation) dial(to address, id credit.BrokerID, frames chan<- any) {
	s.connections[to] = s.brokers[to].dial(id, s.received[to], frames)
}

func (s *simulation) send(to address, command any) {
	if _, isRecall := command.(credit.Recall); isRecall {
		s.recalls++
	}
	s.connections[to] <- command
}

func (s *simulation) hangUp(on address) { close(s.connections[on]) }

func (s *simulation) startWork(job job, finished chan<- job) {
	s.backlog--
	s.received[job.address]++
	s.mostUnfinished = max(s.mostUnfinished, s.unfinished())
	s.workers[job.address].start(job, finished)
}

func (s *simulation) isDone() bool { return s.backlog <= 0 && s.unfinished() == 0 }

func (s *simulation) onRotation() {
	for address := range s.workers {
		s.workers[address].tick(s.client.finished)
	}
}

func (s *simulation) onStall(of address) { s.limited = append(s.limited, of) }

func (s *simulation) onOverdueRecall(from address) { s.closed = append(s.closed, from) }

// unfinished counts the messages in the consumer's memory, without asking the library.
func (s *simulation) unfinished() int {
	total := 0
	for _, account := range s.client.accounts {
		total += account.unfinished
	}
	return total
}
