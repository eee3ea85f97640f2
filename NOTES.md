# Notes

## Open questions about the spec
- **What is a rotation?** The library has no clock, so it's one call of `rotate`, which the client makes on a timer.
- **What is a turn?** Holding at least one credit. A broker that hasn't confirmed a recall still holds that credit, so it's still on its turn. If the recall or its answer is lost on a live connection, that broker may never get another, since a recall isn't repeated. The client has to time it out.
- **What does a confirmation say?** We take it to say how much credit the broker gave up. The rest stays reserved, since it may be messages on their way.
- **Can a message arrive after its broker disconnects?** Its credit may have been reused by then, so it's refused, and the client has to drop it. We take it that the broker will send it again.
- **How strongly are busy brokers favored?** The spec gives no numbers. README.md has ours: a quarter for quiet brokers, and a forced turn after four rotations. When busy brokers outnumber the credits and the consumer is slow, they're served almost equally, whatever their backlogs. Favoring the busiest then would take a weighted line.
- **Should a broker whose messages never finish still get turns?** The spec says that every broker does, so it gains a message with each forced turn, and in the end fills the consumer. Before that, quiet brokers' turns can take all the room that it leaves, ahead of another busy one. The alternative is a limit on one broker's unfinished messages, beyond which it loses its turns.

## Rules that must always hold
1. **The consumer is never flooded.** Outstanding credit plus unfinished messages never exceeds its capacity.
2. **Recalled credit isn't reused early.** It's free only once the broker confirms that recall, or disconnects.
3. **A message that was sent on credit is never turned away** while its broker is connected, even after a recall.
4. **No credit is lost or invented.** The books change by exactly what the client reported or was told to send, and a refused report changes nothing.
5. **No broker is starved.** While credit keeps coming back, every connected broker gets a turn within a bounded number of rotations, and has a whole rotation to use it.
6. **Busy brokers are favored.** A busier broker never has a smaller share, and credit that sits unused is recalled for those that need it.

## Other rules
- The capacity is at least 1, counts messages and not bytes, and is fixed for a distributor's life.
- A grant adds to a broker's credit. One list may have two for the same broker, and both count.
- A broker has at most one recall to answer at a time. Until it does, it gets no grants apart from its forced turn.
- A confirmation may give up more than the recall asked for, as a broker that can only drain would, but not more than the broker has.
- A negative count is refused. A delivery or a finish of 0 does nothing.
- A report with several faults is refused for the first of these: a negative count, a broker that isn't connected, a recall that isn't awaited, and a count that's too large.
- A hint replaces the last one, and deliveries count it down. It's dropped once the broker delivers more than it said.
- A broker with no hint is expected to send as many messages as it has delivered lately, up to the capacity. That number is halved by each rotation in which it leaves credit unused, and forgotten once it has been quiet for a whole one. After deliveries in two rotations, it also counts where it's more than the hint.
- A broker that leaves credit unused for a whole rotation is doubted: its hint counts for no more than that number, or for 2 if the number is 1. If it sent nothing at all, it's quiet, whatever it hinted.
- If a doubted broker uses up its credit with a recall still to answer, its messages were only late, and that number doubles. It's believed again once the number reaches the capacity, or its backlog goes from nothing to something.
- Until a busy broker has delivered in two rotations, it's offered no more than its hint, if it has one, and its credit counts against the quiet brokers' places. Some credit can sit free meanwhile, though quiet brokers are waiting.
- Free credit goes to brokers in the order of their last grants, each up to its share. Shares are rounded up, so the last in line may get less than its share, even if it's the busiest.
- A busy broker whose unfinished messages fill its share gets only forced turns until some of them finish.
