# Notes

## Open questions about the spec
None.

## Rules that must always hold
1. **The consumer is never flooded.** Outstanding credit plus unfinished messages never exceeds the capacity that's in force. One that's set below what's in use comes into force as room comes back, so the client has to keep its old room until then.
2. **Recalled credit isn't reused early.** It's free only once the broker confirms that recall, or disconnects.
3. **A message that was sent on credit is never turned away** while its broker is connected, even after a recall.
4. **No credit is lost or invented.** The books change by exactly what the client reported or was told to send, and a refused report changes nothing.
5. **No broker is starved.** While credit keeps coming back, every connected broker that isn't full gets a turn within a bounded number of rotations, counted from when it was last full, whatever is done to other brokers' limits. It has a whole rotation to use that turn, unless its own limit is lowered. If a capacity is set below what's in use, turns wait until it's in force.
6. **Busy brokers are favored.** Among shares that no limit or unanswered recall cuts, a busier broker's is never smaller, and credit that sits unused is recalled for those that need it.
7. **No grant takes a broker over its limit,** counting its credit and its unfinished messages.
8. **A change of capacity drops no connection, limit, hint or unanswered recall.** A refused one changes nothing, and nor does setting the capacity that was last set.
9. **Rounding up comes last.** No broker is granted a credit that only rounding up gives it, beyond its first, while a busy one with no recall to answer is short of its share rounded down.

## Other rules
- The library has no clock, so a rotation is one call of `rotate`, which the client makes on a timer.
- A turn is holding at least one credit. A broker that hasn't confirmed a recall still holds that credit, so it's still on its turn.
- A recall is never repeated. If it or its answer is lost on a live connection, that broker may never get another turn, so the client has to time it out.
- A confirmation says how much credit the broker gave up. The rest stays reserved, since it may be messages on their way.
- A message that arrives after its broker disconnects is refused, since its credit may have been reused. The client drops it, and the broker is expected to send it again.
- The line isn't weighted. When busy brokers outnumber the credits and the consumer is slow, they're served almost equally, whatever their backlogs.
- A broker with no limit gets its turns even if its messages never finish, so in the end it fills the consumer. Before that, quiet brokers' turns can take all the room that it leaves, ahead of another busy one.
- The capacity is at least 1, and counts messages and not bytes.
- A grant adds to a broker's credit. One list may have two for the same broker, and both count.
- A broker has at most one recall to answer at a time. Until it does, it gets no grants apart from its forced turn.
- From the rotation that makes a recall one rotation old, until it's answered, no free credit is kept back for its broker. Its share stops at the credit and unfinished messages that it holds, and the rest goes to the others as a limit's cut does. If it's quiet and has no credit, it takes no quiet place. It doesn't count as full, so idle credit is still recalled for its forced turns. Once it answers, its share is as usual.
- A confirmation may give up more than the recall asked for, as a broker that can only drain would, but not more than the broker has.
- A negative count is refused. A delivery or a finish of 0 does nothing.
- A report with several faults is refused for the first of these: a negative count, a broker that isn't connected, a recall that isn't awaited, and a count that's too large.
- A hint replaces the last one, and deliveries count it down. It's dropped once the broker delivers more than it said.
- A broker with no hint is expected to send as many messages as it has delivered lately, up to the capacity. That number is halved by each rotation in which it leaves credit unused. After deliveries in two rotations, it also counts where it's more than the hint.
- A rotation forgets those recent deliveries only if the broker sent nothing in it, and either left credit unused throughout, or was quiet from its start to its end and was at no moment full with no credit.
- A broker that leaves credit unused for a whole rotation is doubted: its hint counts for no more than that number, or for 2 if the number is 1. If it sent nothing at all, it's quiet, whatever it hinted.
- If a doubted broker uses up its credit with a recall still to answer, its messages were only late, and that number doubles. It's believed again once the number reaches the capacity, or its backlog goes from nothing to something.
- Until a busy broker has delivered in two rotations, it's offered no more than its hint, if it has one, and its credit counts against the quiet brokers' places. Some credit can sit free meanwhile, though quiet brokers are waiting. It doesn't count while they have extra places because limits or unanswered recalls cut the busy brokers' shares.
- After any forced turn, free credit goes down the line twice. The first time, each busy broker gets up to its share rounded down, or 1 if that's more, and quiet ones get their places. The second time, what's left brings busy brokers up to their shares rounded up. Recalls go by shares rounded up.
- The line is in the order of the last grants, so the second time, brokers that got nothing the first time come first.
- In so little room that some shares are below 1, the first credits of small brokers can still leave the last in line short of its share rounded down, even if it's the busiest.
- A busy broker whose unfinished messages fill its share gets only forced turns until some of them finish.

### Limits
- A limit is the most that a broker's credit and unfinished messages may add up to. It can be given on connecting, and set, changed or removed while the broker is connected. It covers one connection and ends with it, so the unfinished messages of a broker's earlier connections count against it only if the client takes them off.
- A limit of 0 is a pause, and one above the capacity is allowed. A negative one is refused as a negative count, and on connecting that adds no broker and uses no id.
- Setting a limit frees nothing, and a limited broker's reports are taken like any other's, hints included.
- A limit is only a ceiling. It doesn't make a broker count as less busy, and one that's never reached changes nothing. What it cuts from a share goes to other brokers, within their own limits, and doesn't sit free while they want it.
- What a limit cuts goes to the busy brokers first, in proportion to what they still want, so that none of their shares shrinks. Quiet ones get what the busy ones can't take. A paused or full broker is the exception: the shares are worked out without it, which can shrink another's.
- A limit is reached when the broker's share would be more than it, or the broker is full or holds more than it. So a limit can raise the others' shares before its own broker has been granted that much.
- A broker is full while its unfinished messages are at or above its limit, so a paused one always is. It gets no turns, not even forced ones, holds up nobody in line and takes no quiet place. Nothing is recalled from others on its behalf, and its unfinished messages come off the capacity first.
- Time spent full with no credit doesn't count against a broker: it keeps its place in line, and its recent deliveries aren't forgotten. Credit that it leaves unused while it's full counts as usual.
- A rotation recalls the credit that's over a broker's limit, however new and even if nobody needs it, or more if the other rules ask for more. If the broker already has a recall to answer, that waits for the first rotation after its answer.
- The list of holdings has each broker that's connected or has unfinished messages, by id and as of one moment. It adds up to the usage figures, and reading it changes nothing. It names an unanswered recall by its id, with an age that's 0 until the next rotation.

### Changing the capacity
- The client may set any capacity of 1 or more, at any time, even one below what's in use, and the latest one stands. The call makes no grants or recalls, moves nobody in line, and isn't a rotation.
- The capacity in force is the one that was last set, or the outstanding credit plus the unfinished messages if that's more. That's the one that the usage figures add up to. Until the two are the same, room that comes back lowers it, and none is free for a grant or a forced turn.
- Shares, quiet places and what a broker is expected to send all go by the capacity that was last set, at once. If unfinished messages leave none of it, there are no quiet places.
- Credit that's beyond a new share is recalled by the usual rules, so only once it has been unused for a whole rotation.
- Lowering the capacity cuts each broker's number of recent deliveries down to it, and a doubted one whose number then reaches it is believed again. Raising it again doesn't undo either.
