# credit

Divides a consumer's limited room for messages among many brokers, each of which sends only when granted credit. It favors busy brokers, rotates credit through quiet ones when there isn't enough for all, and reclaims unused credit without being flooded by deliveries that are already on their way.

It's a library written in Stet, for a Go client. The client owns the connections and the clock: it reports what happens, and sends the grants and recalls that it's handed.

## Build it
You need Stet, Go 1.22 or later, and a C compiler for cgo.

    stet release credit.stet --lib c -o go/lib
    cd go
    go run ./cmd/demo    # a small client, reading from 30 simulated brokers
    go test ./...

To use it in your own Go module, where DIR is this folder:

    go mod edit -require credit@v0.0.0 -replace credit=DIR/go

## Use it
This follows one recall. For a client to start from, with its event loop and its errors, see [go/cmd/demo/main.go](go/cmd/demo/main.go). Its brokers always answer and never disconnect, so it has no timeout on recalls.

```go
package main

import (
	"fmt"

	"credit"
)

func main() {
	d := must(credit.New(10)) // There's room for 10 messages.
	defer d.Close()

	a := must(d.Connect())
	check(d.Hint(a, 500))
	fmt.Println(must(d.Rotate()).Grants) // [{1 10}]: a gets all of it.

	b := must(d.Connect())
	check(d.Hint(b, 500))
	recall := must(d.Rotate()).Recalls[0] // Nothing has come from a, so its credit is recalled.
	fmt.Println(must(d.Refill()))         // []: b has to wait for a's answer.

	check(d.Confirm(a, recall.ID, 7)) // a had already sent 3 messages, and gives up 7.
	fmt.Println(must(d.Refill()))     // [{2 7}]
	check(d.Deliver(a, 3))            // There's still room for those 3.
	check(d.Finish(a, 3))
}

func check(err error) {
	if err != nil {
		panic(err)
	}
}

func must[T any](value T, err error) T { check(err); return value }
```

| When | Call |
|-|-|
| A connection opens | `Connect()`, which returns a new id each time |
| Messages arrive | `Deliver(broker, count)`. If that's refused, don't keep them |
| Messages leave memory | `Finish(broker, count)`, even if the broker has gone |
| A broker says how much it has waiting | `Hint(broker, backlog)`, which is optional |
| A broker answers a recall | `Confirm(broker, recallID, returned)`, with what the broker says it gave up |
| A connection has closed | `Disconnect(broker)` |
| After any of those, or a batch of them | `Refill()`, and send its grants |
| On a timer, every few round trips to the farthest broker | `Rotate()`, and send its grants and recalls |

`Usage()` and `CreditOf(broker)` read the books, and `Holdings()` lists what each broker holds, with the age of any recall that it has yet to answer. Any goroutine may make any call. A broker that never answers a recall keeps that credit, which may be most of it, so give recalls a timeout and then close the connection.

With 50 brokers, a message's `Deliver`, `Finish` and `Refill` take about 2 µs together (`go test -bench .`). `Refill` and `Rotate` look at every broker, so with 1,000 that's about 25 µs.

## How credit is divided
- A broker is **busy** if it has hinted at a backlog or has been delivering, and otherwise **quiet**. Without hints, its credit doubles each time it's used up.
- A broker that leaves credit unused for a whole rotation is judged by what it delivers, however large its backlog, until it shows that it can use more.
- Unfinished messages from brokers that are quiet or gone come off the capacity first, which leaves the **usable** capacity.
- Quiet brokers get one credit each. They may have a quarter of the usable capacity, rounded down, or more if the busy ones don't need it. If that isn't enough for all, they take turns.
- Busy brokers share the rest: half evenly, and the remainder in proportion to what they still want. A share covers a broker's unfinished messages as well as its credit.
- If the broker at the front of the line has waited there for four rotations, it gets the next free credit, whatever the shares say.

## What's proved
For any calls, in any order:

**The books**
- Outstanding credit plus unfinished messages never exceeds the capacity.
- A recall frees nothing. A broker's credit rises by just the grants that the client is handed, and falls only by its deliveries, what it gives up in a confirmation, or a disconnect.
- A delivery within a connected broker's credit is always accepted, recall or not. A refused report changes nothing, and gets the error that NOTES.md gives for its fault.

**Recalls**
- The client is handed every recall that the library waits for, once. It can be confirmed only once.
- A broker has at most one recall to answer, and until it does, it's granted nothing but the one credit of a forced turn.
- Credit isn't recalled until its broker has had it for a whole rotation. A broker may still give up newer credit of its own accord.
- If a rotation leaves some broker with neither credit nor unfinished messages, then every broker that held credit throughout the last one and sent nothing has a recall to answer, whatever it hinted. If that recall is new, it's for all of that credit.
- Sending a little doesn't help a broker keep credit. If it leaves some unused for a whole rotation and has no recall to answer, it's asked for all of that, or for enough to leave it half of its recent deliveries or 2 credits, whichever is more.

**Turns**
- A connected broker with no credit sits through at most **4 × n** rotations before it gets some, where n is the number of brokers connected when its wait began. That counts the rotations in which some credit was free, if only for a moment.

**Shares**
- The number of messages that a broker is expected to send follows its hints and deliveries as NOTES.md says, for a hint of any size. A busy broker's demand is that number plus its unfinished messages.
- A busy broker with a larger demand never has a smaller share. If the usable capacity covers every demand and a credit for each quiet broker, each share is the whole demand.
- The pool that busy brokers divide is the usable capacity, less the quiet brokers' places. Those are at most a quarter of it, or what the busy ones don't need.
- Apart from a forced turn, no grant takes a busy broker beyond its share, or a quiet one beyond one credit.
- A busy broker with no recall to answer is topped up to its share, unless the free credit runs out. Then none went to a broker behind it in line, forced turns aside.
- A rotation asks each busy broker that has no recall to answer for just the unused credit that's beyond its share.

The rules that span several calls are in proved.stet, and the rest are claims on the calls in credit.stet.

### Only tested
- **The size of a share when there isn't enough for all.** The formula is proved to give half evenly and the rest in proportion, and the demands that it's given to have the right total, but that each is its own broker's is only tested.
- **Which quiet brokers get a credit,** other than by a forced turn. A quarter of the usable capacity is proved to be left out of the busy brokers' pool, as far as quiet ones need it and unfinished messages leave room, but handing it out is only tested.
- **Throughput, and fairness over time,** on simulated workloads. A share is a target: while credit is short, a busier broker can hold less than one that was ahead of it in line.
- **The Go wrapper,** its use of memory, and its locking, with the race detector.

For the first two, every grant and recall is compared with a plain model's, for drawn capacities, hints and reports.

That a grant goes to a connected broker is also checked on every call. If that check failed, or memory ran out, the call would return `ErrLost`. The library can only count what it's told, so all of this depends on the client's reports being true.

## Where things are
| File | What it has |
|-|-|
| credit.stet | The calls, the books and the guaranteed turn |
| broker.stet | One broker's credit, and the estimate of how busy it is |
| policy.stet, division.stet | Who should have more or less |
| proved.stet | The proofs over whole runs of calls |
| tests/ | A plain model of the rules, and simulated brokers with reordered packets and steady loads |
| go/ | The Go package, its tests and the demo |
