package main

import "time"

const workTime = 200 * time.Microsecond

// A worker simulates the consumer's own work on one broker's messages.
type worker struct {
	// The rotations for which it's stuck, from when its first job arrives.
	stall int
	stuck []job
}

// start begins a job, and sends it to finished when it's done.
func (w *worker) start(job job, finished chan<- job) {
	if w.stall > 0 {
		w.stuck = append(w.stuck, job)
		return
	}
	time.AfterFunc(workTime, func() { finished <- job })
}

// tick counts one rotation of a stall, and restarts the work at its end.
func (w *worker) tick(finished chan<- job) {
	if len(w.stuck) == 0 {
		return
	}
	if w.stall--; w.stall == 0 {
		for _, job := range w.stuck {
			w.start(job, finished)
		}
		w.stuck = nil
	}
}
