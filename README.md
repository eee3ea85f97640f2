# credit

Divides a consumer's limited room for messages among many brokers, each of which sends only when granted credit. It favors busy brokers, rotates credit through quiet ones when there isn't enough for all, and reclaims unused credit without being flooded by deliveries that are already on their way. The client can limit or pause any one broker, so that it can't hold up the rest, and can change the capacity without reconnecting.

It's a library written in Stet, for a Go client. The client owns the connections and the clock: it reports what happens, and sends the grants and recalls that it's handed.

## Build it
You need Stet, Go 1.22 or later, and a C compiler for cgo.

    stet release credit.stet --lib c -o go/lib
    cd go
    go run ./cmd/demo    # a small client, reading from 30 simulated brokers
    go test ./...

To use it in your own Go module, where DIR is this folder:

    go mod edit -require credit@v0.0.0 -replace credit=DIR/go

If you vendor your dependencies, build the library first, and run `go mod vendor` again after each rebuild. The vendored copy then needs neither this folder nor Stet.

## Use it
This follows one recall. For a client to start from, with its event loop and its errors, see [go/cmd/demo/main.go](go/cmd/demo/main.go). It also limits a broker whose work stalls, closes a connection whose recall is overdue, and keeps the limit across that reconnection.

```go
package main

import (
	"fmt"

	"credit"
)

func main() {
	d := must(credit.New(10)) // There's room for 10 messages.
	defer d.Close()

	a := must(d.Connect())
	check(d.Hint(a, 500))
	fmt.Println(must(d.Rotate()).Grants) // [{1 10}]: a gets all of it.

	b := must(d.Connect())
	check(d.Hint(b, 500))
	recall := must(d.Rotate()).Recalls[0] // Nothing has come from a, so its credit is recalled.
	fmt.Println(must(d.Refill()))         // []: b has to wait for a's answer.

	check(d.Confirm(a, recall.ID, 7)) // a had already sent 3 messages, and gives up 7.
	fmt.Println(must(d.Refill()))     // [{2 7}]
	check(d.Deliver(a, 3))            // There's still room for those 3.
	check(d.Finish(a, 3))
}

func check(err error) {
	if err != nil {
		panic(err)
	}
}

func must[T any](value T, err error) T { check(err); return value }
```

| When | Call |
|-|-|
| A connection opens | `Connect()`, which returns a new id each time |
| It should have a limit from the start | `ConnectWithLimit(limit)`, in place of `Connect` |
| A broker should be limited, paused or let go again | `SetLimit(broker, limit)`, where 0 is a pause, and `RemoveLimit(broker)` |
| The consumer has more room, or should use less | `SetCapacity(capacity)`. See below before you give up any room |
| Messages arrive | `Deliver(broker, count)`. If that's refused, don't keep them |
| Messages leave memory | `Finish(broker, count)`, even if the broker has gone |
| A broker says how much it has waiting | `Hint(broker, backlog)`, which is optional |
| A broker answers a recall | `Confirm(broker, recallID, returned)`, with what the broker says it gave up |
| A connection has closed | `Disconnect(broker)` |
| After any of those, or a batch of them | `Refill()`, and send its grants |
| On a timer, every few round trips to the farthest broker | `Rotate()`, and send its grants and recalls |

`Usage()` and `CreditOf(broker)` read the books, and `Holdings()` lists what each broker holds, with the age of any recall that it has yet to answer. Any goroutine may make any call. A broker that never answers a recall keeps that credit, which may be most of it, so close its connection once that age is too high. If it has a limit, reconnect it as below.

A limit is the most that a broker's credit and unfinished messages may add up to. Setting one frees nothing: the next rotation recalls any credit that's over it, and messages that the broker has already sent keep their room until they're finished. So if a broker's work may stall, limit it before it does.

**A limit covers one connection,** since only the client knows that two connections are one broker. Unfinished messages outlast their connection, so a stalled broker that reconnects with the same limit takes that much room again each time, until the others have none. To keep it within its limit:
1. After `Disconnect`, count the unfinished messages of all its earlier connections. `Holdings` lists them by their old ids.
2. Call `ConnectWithLimit` with its limit less that count, or with 0 if they fill it.
3. As those messages finish, raise the new connection's limit to match, with `SetLimit`.

With 50 brokers, a message's `Deliver`, `Finish` and `Refill` take about 2 µs together (`go test -bench .`). `Refill` and `Rotate` look at every broker, so with 1,000 that's about 25 µs.

## Change the capacity
Call `SetCapacity` *after* you add room, and *before* you take any away. You can call it at any time, and the latest call stands. It hands back nothing, so follow it with `Refill` as you would a report. Connections, limits, hints, places in line and unanswered recalls all carry on.

- **If the new capacity covers what's in use,** which is the outstanding credit and the unfinished messages, it's in force at once, and `Usage` shows the rest as free. A broker with no hint grows into a higher one by doubling.
- **If it doesn't, it isn't in force yet,** though the call succeeds. Brokers may still send on the credit that they have, so **keep the old room until `Usage`'s three figures add up to the new capacity.** Until then nothing is free, nobody is granted anything, and their sum falls with each finish, confirmation and disconnect.

Rotations recall the credit that's beyond the new shares once it has been unused for a whole rotation, so expect those recalls from the first or second `Rotate`. Messages that never finish, or a recall that's never answered, can keep a lower capacity from coming into force, and so hold up every broker. `Holdings` shows whose they are, and setting a higher capacity ends the wait.

## How credit is divided
- A broker is **busy** if it has hinted at a backlog or has been delivering, and otherwise **quiet**. Without hints, its credit doubles each time it's used up.
- A broker that leaves credit unused for a whole rotation is judged by what it delivers, however large its backlog, until it shows that it can use more.
- A broker is **full** while its unfinished messages are at or above its limit. It's then passed over, and counts as neither busy nor quiet, but keeps its place in line.
- Unfinished messages from brokers that are quiet, full or gone come first off the capacity that was last set, which leaves the **usable** capacity.
- Quiet brokers get one credit each, called a **place**. They may have a quarter of the usable capacity, rounded down, or more if the busy ones don't need it. If that isn't enough for all, they take turns.
- Busy brokers share the rest: half evenly, and the remainder in proportion to what they still want. A **share** covers a broker's unfinished messages as well as its credit.
- A share stops at its broker's limit. What that cuts goes to the other busy brokers, in the same proportions, and to quiet ones if the busy ones can't take it.
- A broker is **unresponsive** from the rotation that makes its recall one rotation old, until it answers. Its share then stops at the credit and unfinished messages that it holds, and what that cuts goes to the others in the same way.
- Brokers are served in a **line**, and each grant sends its broker to the back. If the first one with no credit has waited there for four rotations, it gets the next free credit, whatever the shares say. That's a **forced turn**.
- Other free credit goes down the line twice: first for quiet places and for shares rounded down, though not below 1, and then for shares rounded up. So one list may have two grants for a broker. Recalls go by shares rounded up.

## What's proved
For any calls, in any order:

**The books**
- What's in use, which is the outstanding credit plus the unfinished messages, never exceeds the capacity, unless the client sets a capacity below it.
- A recall frees nothing. A broker's credit rises by just the grants that the client is handed, and falls only by its deliveries, what it gives up in a confirmation, or a disconnect.
- A delivery within a connected broker's credit is always accepted, recall or not. A refused report changes nothing, and gets the error that NOTES.md gives for its fault.
- `Holdings` lists each broker that's connected or has unfinished messages, once and by id, with just what the books have for it.

**Changing the capacity**
- No grant takes what's in use over the capacity that was last set.
- While more than that is in use, nothing is free, nothing is granted, and what's in use never rises.
- Setting the capacity changes no broker's connection, credit, unfinished messages, limit, hint, place in line or recall, and isn't a rotation.
- Only a capacity below 1 is refused. A refused call changes nothing, and nor does setting the same capacity again.

**Limits**
- No grant takes a broker's credit plus its unfinished messages over its limit, so a full broker gets none.
- Setting or removing a limit changes nothing else, except to note if it leaves its broker full with no credit. A limit lasts until it's changed or its connection ends.
- After a rotation, every broker with credit over its limit has a recall to answer. If that recall is new, it's for at least that credit.

**Recalls**
- The client is handed every recall that the library waits for, once. It can be confirmed only once.
- A broker has at most one recall to answer. Until it answers, it's granted nothing but forced turns.
- Credit isn't recalled until its broker has had it for a whole rotation, unless it's over the limit. A broker may still give up newer credit of its own accord.
- Idle credit is recalled when another broker has nothing. Suppose that a broker that isn't paused has neither credit nor unfinished messages after a `Rotate`. Then every broker that held credit for the whole rotation and sent nothing has a recall to answer, whatever it hinted. If that recall is new, it's for all of that credit.
- A broker that leaves credit unused for a whole rotation is asked for that credit, unless it already has a recall to answer. It's spared some only if that leaves it with at most half of its recent deliveries, or at most 2 credits. With 2 each, many slow brokers can still hold most of the capacity.

**Turns**
- A connected broker that has no credit and isn't full waits at most **4 × n** rotations for some, whatever is done to other brokers' limits. Here n is the number of brokers connected when its wait began, or when it stopped being full.
- A rotation counts toward that only if some credit was free during it, even for a moment, and lowering the capacity didn't take the last of it. So there's no bound while stalled messages or unanswered recalls hold all of the room, or while more is in use than a lowered capacity allows, even if messages are finishing.

**Shares**
- The number of messages that a broker is expected to send follows its hints, its deliveries and the capacity as NOTES.md says, for a hint of any size. A busy broker's demand is that number plus its unfinished messages.
- If a broker left no credit unused for a whole rotation, that rotation forgets its recent deliveries just if it sent nothing, was quiet from start to end, and was at no moment full with no credit. Otherwise it leaves them as they are.
- Of the busy brokers that aren't unresponsive, one with a larger demand never has a smaller share, unless that share is its whole limit. If the usable capacity covers every demand and a credit for each quiet broker, each of their shares is the whole demand, or the limit if that's less.
- The room that's set aside for quiet brokers is at most a quarter of the usable capacity, or what the busy ones can't take if that's more. While no limit is below its broker's demand and no broker is unresponsive, the pool that busy brokers divide is all of the rest.
- Apart from a forced turn, no grant takes a busy broker beyond its share rounded up, or a quiet one beyond one credit.
- `Refill` and `Rotate` bring each busy broker up to its share rounded up, unless it has a recall to answer or the free credit runs out. Each time down the line, if it runs out, none of that time's credit went to a broker behind one that's left short.
- While a busy broker with no recall to answer is left short of its share rounded down, no broker is granted a credit that only rounding up gives it, beyond its first and forced turns aside.
- A rotation asks each busy broker that has no recall to answer for just the unused credit that's beyond its share rounded up, or for the credit that's over its limit if that's more.

The rules that span several calls are in proved.stet, and the rest are claims on the calls in credit.stet.

### Only tested
- **The size of a share when there isn't enough for all.** The formula is proved to give half evenly and the rest in proportion, and the demands that it's given to have the right total, but that each is its own broker's is only tested.
- **Where the cut goes, for a limit or an unresponsive broker.** For a given pool and demands, the formula is proved to shrink no other share, to take just the limit from the pool for a share that's cut, and to change nothing if none is. That leaves out a broker that's paused or full: the shares are worked out without it, which can shrink another's. That the formula is given the right pool and limits, including what an unresponsive broker holds, that nothing is left free while a broker wants it, and that a limit that's never reached changes no grant or recall, are only tested.
- **How many quiet brokers get a credit, and which,** other than by a forced turn. A quarter of the usable capacity is proved to be set aside, as far as they need it and unfinished messages leave room. That they're handed that much, and no more, is only tested.
- **That the list's totals match `Usage`,** though each of its entries is proved.
- **Throughput, fairness over time, and how soon a lower capacity comes into force,** on simulated workloads. A share is a target: while credit is short, a busier broker can hold less than one that was ahead of it in line.
- **The Go wrapper,** its use of memory, and its locking, with the race detector. The example above is run from a module of its own, with and without vendoring.
- **The demo,** including that it keeps a stalled broker's limit across reconnections.

For the first three, every grant and recall is compared with a plain model's, for drawn capacities, changes of capacity, hints, limits and reports.

That a grant goes to a connected broker is also checked on every call. If that check failed, or memory ran out, the call would return `ErrLost`. The library can only count what it's told, so all of this depends on the client's reports being true.

## Where things are
| File | What it has |
|-|-|
| credit.stet | The calls, the books and the guaranteed turn |
| broker.stet | One broker's credit and limit, and the estimate of how busy it is |
| policy.stet, division.stet | Who should have more or less |
| proved.stet | The proofs over whole runs of calls |
| tests/ | A plain model of the rules, cases for each part of the policy, and simulated brokers with reordered packets and steady loads |
| go/ | The Go package, its tests and the demo |
| test/ | Scripts that run the Go tests, and the example above with and without vendoring |
