# credit

A messaging client may read from dozens of brokers, the servers that hold queued messages, but it can keep only so many messages in memory. This library divides that room among the brokers. It favors the busy ones, gives the quiet ones turns, and takes back room that isn't being used, without being flooded by messages that are already on their way.

It's written in Stet, for a Go client. The client owns the connections and the clock. It reports what happens, and the library tells it what to send to each broker.

## How it works
The **capacity** is the number of messages that the client has room for. A broker may send only when it has **credit**, and each message uses up one credit. A message is **unfinished** from when it arrives until it leaves memory. Credit and unfinished messages are **in use**, and the rest of the capacity is **free**. If a broker says how many messages it has waiting, the client can pass that on as a **hint**.

The library hands the client two kinds of instruction. A **grant** gives a broker more credit. A **recall** asks a broker to give some back, and the broker **confirms** it by saying how much it gave up. That may be less than was asked for, since it may have just sent messages.

The client calls `Refill` after its reports, to grant the room that's free. It also calls `Rotate` on a timer, which both grants and recalls. The time from one `Rotate` to the next is a **rotation**, and is the library's only measure of time.

The client may also give a broker a **limit**, which is the most that its credit and unfinished messages may add up to. A limit of 0 is a **pause**. A broker is **full** while its unfinished messages are at or above its limit, so a paused one always is.

## What you can rely on
These five promises are proved for any calls, in any order. The library can only count what it's told, so they depend on the client's reports being true.

1. **The client is never flooded.** What's in use never exceeds the capacity, unless the client itself sets a capacity below it.
2. **Recalled credit isn't reused early.** It's free only once the broker confirms the recall, or disconnects.
3. **A message that was sent on credit is never turned away** while its broker is connected, even after a recall.
4. **No broker is starved.** As long as some credit is free during each rotation, a connected broker that has none and isn't full gets some within 4 × n rotations, where n is the number of brokers.
5. **No grant takes a broker over its limit.**

[What's proved](#whats-proved) has the details, and says what is only tested.

## Build it
You need Stet, Go 1.22 or later, and a C compiler for cgo.

    stet release credit.stet --lib c -o go/lib
    cd go
    go run ./cmd/demo    # a small client, reading from 30 simulated brokers
    go test ./...

To use it in your own Go module, where DIR is this folder:

    go mod edit -require credit@v0.0.0 -replace credit=DIR/go

If you vendor your dependencies, build the library first, and run `go mod vendor` again after each rebuild. The vendored copy then needs neither this folder nor Stet.

## Use it
This program follows one recall. Save it as main.go in a module that's set up as above, and run it with `go run .`. Its comments show the three lines that it prints.

```go
package main

import (
	"fmt"

	"credit"
)

func main() {
	d := must(credit.New(10)) // There's room for 10 messages.
	defer d.Close()

	a := must(d.Connect())
	check(d.Hint(a, 500))
	fmt.Println(must(d.Rotate()).Grants) // [{1 10}]: a gets all of it.

	b := must(d.Connect())
	check(d.Hint(b, 500))
	recall := must(d.Rotate()).Recalls[0] // Nothing has come from a, so its credit is recalled.
	fmt.Println(must(d.Refill()))         // []: b has to wait for a's answer.

	check(d.Confirm(a, recall.ID, 7)) // a had already sent 3 messages, and gives up 7.
	fmt.Println(must(d.Refill()))     // [{2 7}]
	check(d.Deliver(a, 3))            // There's still room for those 3.
	check(d.Finish(a, 3))
}

func check(err error) {
	if err != nil {
		panic(err)
	}
}

func must[T any](value T, err error) T { check(err); return value }
```

| When | Call |
|-|-|
| A connection opens | `Connect()`, which returns a new id each time |
| It should have a limit from the start | `ConnectWithLimit(limit)`, in place of `Connect` |
| A broker should be limited, paused or let go again | `SetLimit(broker, limit)`, where 0 is a pause, and `RemoveLimit(broker)` |
| The consumer has more room, or should use less | `SetCapacity(capacity)`. See below before you give up any room |
| Messages arrive | `Deliver(broker, count)`. If that's refused, don't keep them |
| Messages leave memory | `Finish(broker, count)`, even if the broker has gone |
| A broker says how much it has waiting | `Hint(broker, backlog)`, which is optional |
| A broker answers a recall | `Confirm(broker, recallID, returned)`, with what the broker says it gave up |
| A connection has closed | `Disconnect(broker)` |
| After any of those, or a batch of them | `Refill()`, and send its grants |
| On a timer, every few round trips to the farthest broker | `Rotate()`, and send its grants and recalls |

`Usage()` says how much is free, out with brokers as credit, and unfinished. `CreditOf(broker)` gives one broker's credit. `Holdings()` lists what each broker holds, with the age in rotations of any recall that it has yet to answer. Any goroutine may make any call.

For a whole client to start from, copy the demo's [client.go](go/cmd/demo/client.go), which has the event loop and closes a connection whose recall is overdue, and [stalls.go](go/cmd/demo/stalls.go), which limits a broker whose work stalls. The demo's other files simulate the world around them, and print what happened.

With 50 brokers, a message's `Deliver`, `Finish` and `Refill` take about 2 µs together (`go test -bench .`). `Refill` and `Rotate` look at every broker, so with 1,000 that's about 25 µs.

## What to watch out for
### Lowering the capacity
Call `SetCapacity` *after* you add room, and *before* you take any away. You can call it at any time, and the latest call stands. It hands back nothing, so follow it with `Refill` as you would a report.

If the new capacity covers what's in use, it's **in force** at once. Otherwise the call succeeds, but the capacity in force is whatever is in use, since brokers may still send on the credit that they have. So **keep the old room until `Usage`'s three figures add up to the new capacity.** Until then nothing is free and nobody is granted anything, and that sum falls as messages finish and as brokers give up credit or disconnect.

Credit that no longer fits is recalled once it has been unused for a whole rotation, so expect those recalls from the first or second `Rotate`. Messages that never finish, or a recall that's never answered, can keep a lower capacity from coming into force, and so hold up every broker. `Holdings` shows whose they are, and setting a higher capacity ends the wait.

### Unanswered recalls
A recall is never repeated. A broker that doesn't answer one keeps that credit, which may be most of the capacity, and if the recall or its answer was lost, that broker may never get another turn. So **close the connection once its recall is too old,** going by the age in `Holdings`. If the broker has a limit, reconnect it as below.

### Stalled work
A broker with no limit goes on getting turns even if its messages never finish, so in the end they fill the capacity. Setting a limit frees nothing. The next `Rotate` recalls any credit that's over it, but messages that were already sent keep their room until they're finished. So **if a broker's work may stall, limit it before it does.**

### Reconnecting with a limit
**A limit covers one connection,** since only the client knows that two connections are one broker. Unfinished messages outlast their connection, so a stalled broker that reconnects with the same limit takes that much room again each time, until the others have none. To keep it within its limit:
1. After `Disconnect`, count the unfinished messages of all its earlier connections. `Holdings` lists them by their old ids.
2. Call `ConnectWithLimit` with its limit less that count, or with 0 if they fill it.
3. As those messages finish, raise the new connection's limit to match, with `SetLimit`.

## How credit is divided
**Busy and quiet brokers.** The library estimates how many messages each broker would send, from its hint and from its **recent deliveries**, a count of what it has sent lately. A broker is **busy** if that estimate is above 0, and otherwise **quiet**. Without hints, its credit doubles each time it's used up. A broker that leaves credit unused for a whole rotation is judged by what it delivers, however large its backlog, until it shows that it can use more. A full broker counts as neither busy nor quiet, and is passed over.

**Places.** The unfinished messages of brokers that are quiet, full or gone come first off the capacity that was last set, which leaves the **usable** capacity. Quiet brokers get one credit each, called a **place**. They may have a quarter of the usable capacity, rounded down, or more if the busy ones don't need it. If that isn't enough for all of them, they take turns.

**Shares.** Each busy broker gets a **share** of the rest, which covers its unfinished messages as well as its credit. Its **demand** is its estimate plus those messages. Half of the room goes evenly, and the remainder goes in proportion to the demand that's still unmet.

**Cuts.** A share stops at its broker's limit. What that cuts goes to the other busy brokers in the same proportions, and to quiet ones if the busy ones can't take it. So a limit shrinks no other share, unless its broker is paused or full. The shares are then worked out without that broker, which can shrink another's.

A broker is **unresponsive** from the `Rotate` that makes its recall one rotation old, until it answers. Its share stops at the credit and unfinished messages that it holds, and what that cuts goes to the others in the same way.

**The line.** Brokers are served in a **line**, and each grant sends its broker to the back. If the first one with no credit has waited there for four rotations, it gets the next free credit, whatever the shares say. That's a **forced turn**.

Other free credit goes down the line twice. The first time is for places and for shares rounded down, though not below 1, and the second is for shares rounded up. So one list may have two grants for a broker, and both count. Recalls go by shares rounded up.

[NOTES.md](NOTES.md) has the finer rules.

## What's proved
Besides the five promises, all of this is proved for any calls, in any order.

**No credit is lost or invented.** A broker's credit rises by just the grants that the client is handed. It falls only by its deliveries, by what it gives up in a confirmation, or by a disconnect. A refused call changes nothing, and gets the error that NOTES.md gives for its fault. `Holdings` lists each broker that's connected or has unfinished messages, once and by id, with just what it holds.

**The capacity can be changed safely.** No grant takes what's in use over the capacity that was last set. While more than that is in use, nothing is free and what's in use never rises. Setting the capacity starts no rotation, and changes no broker's connection, credit, unfinished messages, limit, hint, place in line or recall. Only a capacity below 1 is refused, and setting the same one again changes nothing.

**Limits are kept.** A limit lasts until it's changed or its connection ends, and setting one moves no credit. After a `Rotate`, every broker with credit over its limit has a recall to answer. If that recall is new, it's for at least that credit.

**Recalls are orderly.** The client is handed each recall once, and it can be confirmed only once. A broker has at most one to answer, and until it does, it's granted nothing but forced turns. Credit isn't recalled until its broker has had it for a whole rotation, unless it's over the limit.

**Unused credit is asked for.** A broker that has no recall to answer, and leaves credit unused for a whole rotation, is asked for that credit. It's spared some only if that leaves it with at most half of its recent deliveries, or at most 2 credits. With 2 each, many slow brokers can still hold most of the capacity. If it sent nothing at all, it's spared none while another broker that isn't paused has neither credit nor unfinished messages.

**The wait for a turn is bounded,** whatever is done to other brokers' limits. In the 4 × n rotations, n is the number of brokers that were connected when the wait began, or when the broker stopped being full. A rotation counts only if some credit was free during it, even for a moment, and lowering the capacity didn't take the last of it. So there's no bound while stalled messages or unanswered recalls hold all of the room. Nor is there while more is in use than a lowered capacity allows, even if messages are finishing.

**Busy brokers are favored.** Each estimate follows its broker's hints and deliveries as NOTES.md says, including when recent deliveries are forgotten. Of the busy brokers that aren't unresponsive, one with a larger demand never has a smaller share, unless that share is its whole limit. If the usable capacity covers every demand and a place for each quiet broker, each of those shares is the whole demand, or the limit if that's less. The room that's set aside for quiet brokers is at most their quarter, or what the busy ones can't take if that's more.

**Grants and recalls follow the shares.** Apart from a forced turn, no grant takes a busy broker beyond its share rounded up, or a quiet one beyond one credit. Busy brokers with no recall to answer are brought up to their shares, in the order of the line, until the free credit runs out. While one of them is short of its share rounded down, nobody gets a credit from rounding up, beyond its first. A `Rotate` asks each of them for just the unused credit that's beyond its share, or for the credit that's over its limit if that's more.

### What's only tested
Three parts of the division are tested by comparing every grant and recall with a plain model's, for random capacities, hints, limits and reports.
- **The size of a share is only tested when there isn't enough for all.** The formula is proved to give half evenly and the rest in proportion, and the demands that it's given are proved to have the right total. That each demand is its own broker's is only tested.
- **Where a cut goes is only tested.** For given room and demands, the formula is proved to shrink no other share, and to change nothing if no share is cut. It isn't proved that the formula is given the right room and limits, or what an unresponsive broker holds. Nor is it proved that nothing is left free while a broker wants it, or that a limit that's never reached changes no grant or recall.
- **Which quiet brokers get a place is only tested.** Their quarter is proved to be set aside, as far as they need it and unfinished messages leave room. That they're handed that much, and no more, is only tested.

Simulated workloads test throughput, fairness over time, and how soon a lower capacity comes into force. A share is only a target, so while credit is short, a busier broker can hold less than one that was ahead of it in line.

Tests also cover that the totals of `Holdings` match `Usage`, the Go wrapper with its memory and its locking, and the demo. The example above is run from a module of its own, with and without vendoring.

That a grant goes to a connected broker is checked on every call. If that check failed, or memory ran out, the call would return `ErrLost`.

## Where things are
| File | What it has |
|-|-|
| credit.stet | The public calls, and what each one claims |
| distributor/ | The rest of that module: the books, the line, grants, recalls, estimates and limits, each with the terms for its claims |
| broker.stet | One broker's credit and limit, and the estimate of how busy it is |
| policy.stet, division.stet | Who should have more or less |
| proved.stet | The proofs over whole runs of calls |
| credit.tests, division.tests | The tests of the books, and of the formula for shares |
| tests/ | A file of tests for each other topic, a plain model of the rules, and simulated brokers with reordered packets and steady loads |
| go/ | The Go package, its tests and the demo |
| test/ | Scripts that run the Go tests, and the example above |

To check a change, run `stet prove --thorough`, and then `stet test --thorough --scripts`.
