# Notes

## Open questions about the spec
None.

## Rules that must always hold
1. **The consumer is never flooded.** Outstanding credit plus unfinished messages never exceeds the capacity that's in force, and no grant takes them over the one that was last set.
2. **Recalled credit isn't reused early.** It's free only once the broker confirms that recall, or disconnects.
3. **A message that was sent on credit is never turned away** while its broker is connected, even after a recall.
4. **No credit is lost or invented.** The books change by exactly what the client reported or was told to send, and a refused report changes nothing.
5. **No broker is starved.** While credit keeps coming back, every connected broker that isn't full gets a turn within a bounded number of rotations, counted from when it was last full, whatever is done to other brokers' limits. It has a whole rotation to use that turn, unless its own limit is lowered. If a capacity is set below what's in use, turns wait until it's in force.
6. **Busy brokers are favored.** Among shares that no limit or unanswered recall cuts, a busier broker's is never smaller, and credit that sits unused is recalled for those that need it.
7. **No grant takes a broker over its limit,** counting its credit and its unfinished messages.
8. **A change of capacity drops no connection, limit, hint or unanswered recall.** A refused one changes nothing, and nor does setting the capacity that was last set.
9. **Rounding up comes last.** No broker is granted a credit that only rounding up gives it, beyond its first, while a busy one with no recall to answer is short of its share rounded down.

## Other rules
These are the ones that neither SPEC.md nor README.md gives. README.md explains the terms.

### Reports
- A negative count or limit is refused. On connecting, that adds no broker and uses no id. A delivery or a finish of 0 does nothing.
- A report with several faults is refused for the first of these: a negative count, a broker that isn't connected, a recall that isn't awaited, and a count that's too large.
- A message that arrives after its broker disconnects is refused, since its credit may have been reused. The client drops it, and the broker is expected to send it again.
- A confirmation may give up more than the recall asked for, as a broker that can only drain would, but not more than the broker has. The rest of its credit stays reserved.
- The list of holdings is as of one moment, and reading it changes nothing. It names an unanswered recall by its id, with an age that's 0 until the next rotation.

### Estimates
- A hint replaces the last one, and deliveries count it down. It's dropped once the broker delivers more than it said.
- A broker with no hint is expected to send as many messages as its recent deliveries, which count up to the capacity that was last set. That number is halved by each rotation in which it leaves credit unused. After deliveries in two rotations, it also counts where it's more than the hint.
- A rotation forgets those recent deliveries only if the broker sent nothing in it, and either left credit unused throughout, or was quiet from its start to its end and was at no moment full with no credit.
- A broker that leaves credit unused for a whole rotation is doubted, even if it's full: its hint counts for no more than that number, or for 2 if the number is 1. If it sent nothing at all, it's quiet, whatever it hinted.
- If a doubted broker uses up its credit with a recall still to answer, its messages were only late, and that number doubles. It's believed again once the number reaches the capacity, or its backlog goes from nothing to something.
- Lowering the capacity cuts each broker's number of recent deliveries down to it, and a doubted one whose number then reaches it is believed again. Raising it again doesn't undo either.

### Turns and places
- A turn is holding at least one credit. A broker that hasn't confirmed a recall still holds that credit, so it's still on its turn.
- The line isn't weighted. When busy brokers outnumber the credits and the consumer is slow, they're served almost equally, whatever their backlogs.
- The second time down the line goes by the order that the first time left, so brokers that got nothing then come first.
- In so little room that some shares are below 1, the first credits of small brokers can still leave the last in line short of its share rounded down, even if it's the busiest.
- A busy broker whose unfinished messages fill its share gets only forced turns until some of them finish.
- Until a busy broker has delivered in two rotations, it's offered no more than its hint, if it has one, and its credit counts against the quiet brokers' places. Some credit can sit free meanwhile, though quiet brokers are waiting. It doesn't count while they have extra places because limits or unanswered recalls cut the busy brokers' shares.
- Quiet brokers' turns can take all the room that a stalled broker leaves, ahead of another busy one. If unfinished messages leave none of the capacity that was last set, there are no quiet places.
- An unresponsive broker that's quiet and has no credit takes no quiet place. It doesn't count as full, so idle credit is still recalled for its forced turns.
- A full broker keeps its place in line, but holds up nobody and gets no forced turn. It takes no quiet place even if it has credit, and nothing is recalled from others on its behalf.

### Limits
- A limit may be above the capacity, and a limited broker's reports are taken like any other's, hints included.
- A limit doesn't make a broker count as less busy, and changes nothing until it's reached. That's when the broker's share would be more than it, or the broker is full or holds more than it. So a limit can raise the others' shares before its own broker has been granted that much.
- Credit that's over a limit is recalled even if nobody needs it. If the broker already has a recall to answer, that waits for the first rotation after its answer.
