# Reviews

## 2027-01-08, at 08a74fa
**No bug found.** I tried these through the Go package, with callers that aren't committed:
- 7 million random calls against separate books, with changing limits and capacities, and counts up to the largest integer. Usage, holdings, refusals, the size of recalls and the 4 × n wait were right throughout. A twin that also got refused, empty and repeated calls gave the same grants and recalls.
- 300,000 first refills, each with and without one more limit. No credit sat free while a broker wanted it, and only a pause shrank another's share (3 below).
- 1,500 simulated workloads of quiet, trickling, bursty and slow brokers beside a busy one, with and without hints and limits. At most a tenth of the capacity sat free.
- A million brokers, tied or with limits that cut one after another (a rotation takes under 0.3 s), 3 million reconnections (memory stays flat), and 100,000 distributors at once.
- The README's example from another Go module, and the demo 40 times.

### For the owner to decide
Each follows from a rule in NOTES.md or README.md, but could hurt a user. Worst first:
1. **Lowering the capacity can stop every broker, for longer than the bound on a turn.** This is the open question in NOTES.md.
   - Room for 1,000, all unfinished messages of A's. B connects and hints 500, and the capacity is set to 10. One message finishes in each rotation, so room keeps coming back, but B's first turn is at rotation 992. With two brokers, the bound is otherwise 8.
   - A limit doesn't guard against it. With room for 100, A is stalled at its limit of 20 and B is busy. The capacity is set to 16, and B gets nothing in 1,000 rotations.
2. **Many slow brokers can hold nearly all of the credit,** since each may keep 2. With room for 100, fifty brokers hint 1,000,000. Forty-nine send one message in each rotation, and the other sends all that it may. It gets 2 credits, while half of theirs go unused in each rotation. In the worst simulated workload, which had 59 slow brokers and room for 50, throughput was 11% of what the fast one could have sent alone.
3. **Pausing a broker can shrink another's share,** though NOTES.md says of a limit's cut that "none of their shares shrinks". With room for 1,000, A hints 1,000,000, B hints 1,000, and eight more hint 2. A refill grants A 934 and B 51. If the eight have limits of 1, that's 942 and 51, but if they're paused, it's 750 and 250. Those are the shares without the eight, as the rule on full brokers asks, so NOTES.md may just need the exception.
4. **An unanswered recall idles its broker's share as well as its credit.** With room for 100, A and B each hint 1,000,000 and get 50. A is late, and is recalled. It never answers, but then sends on all the credit that it gets. After 1,000 rotations B still gets 50, and 49 are free. And if a silent broker holds all of the credit, the others get none. The client has to time it out.
5. **A stalled broker with no limit fills the consumer.** With room for 100 and two busy brokers, it has all 100 after 198 rotations.
6. **A passing dip in capacity makes a slow broker believed again.** With room for 100, a slow broker has settled at 2 credits and a fast one at 98, each hinting 1,000,000. The capacity is set to 1 and straight back to 100. After the next refill the slow one has 51, and the fast one 49.

## 2027-01-08, at 46a72fd
**One small bug found.** It costs a few round trips, and loses no credit or message. I looked where the review above didn't, through the Go package, with callers that aren't committed:
- 8 million random calls against the versions from before limits and before changes of capacity. With neither used, or the same capacity set again, every grant and recall was the same, and the benchmark is about as fast. The ticket's eight cases are right.
- 2,000 simulated networks with delays, bursts and work that outlasts a rotation. Each ran again without hints, and again after a storm of pauses, reconnections, false hints and changes of capacity. No true report was refused, the last capacity was in force within 9 rotations, and on average at most 4% of it sat free while a broker had messages to send.
- Memory running out in 30,000 runs, in six kinds of call. Each gave `ErrLost` and no grants, and so did the calls after it. The address sanitizer and Go's strict pointer checks found nothing.
- Two million brokers that shrink to 50, a million that have gone with unfinished messages, and 300,000 in awkward orders, on a 128 KB stack. The slowest call took 0.1 s.
- Static and position-independent builds, and the demo 96 times, 24 at once, with the race detector.

### Bug
**A rotation that a broker spends full can make its recent deliveries be forgotten,** if it stops being full before that rotation ends.
- **Input.** Room for 100. A hints 40, a refill grants it 40, and it delivers and finishes them. It's paused, and there's a rotation. Its limit is removed just before the next rotation, which grants it 1. It delivers and finishes that, and there's a refill.
- **Right answer.** The refill grants 41. NOTES.md says that time spent full with no credit doesn't count against a broker, that "its recent deliveries aren't forgotten", and that they're forgotten only once it has been quiet for a whole rotation. A was paused with no credit for all but the last moment of that one. It does get 41 if the limit is removed just after the second rotation, and a refill grants it the 1.
- **What it did.** The refill granted 1. A's grants then went 2, 4, 8, 16, 32, 64 and 100, where they'd have gone 82 and 100. The demo removes limits at just this moment, right before `Rotate`.
- **Without a pause,** it's the same for a broker that's full at a limit of 40, and whose messages finish just before the second rotation: it gets 1 where 40 is right.
- **Without a limit,** a broker's deliveries are likewise forgotten after only a moment of being quiet. Room for 40. A hints 1,000, and delivers the 40 that it's granted. There's a rotation, A hints 0, and there's another. The 40 finish, a refill grants A 1, and it delivers and finishes that. The next refill grants 1, where 40 is right, as it is if the hint comes just after the second rotation.

### For the owner to decide
These are besides the six above. None breaks a written rule, but each could hurt a user. Worst first:
1. **A stalled broker gets round its limit by reconnecting,** since the limit ends with the connection and the messages don't. With room for 100, A always connects with a limit of 20, and its messages never finish. With each connection, busy B's credit falls: 80, 60, 40, 20 and then 0, where it stayed for 1,000 rotations. The client has to take the old connections' unfinished messages off the new limit, and README.md doesn't say so.
2. **A program that vendors its modules doesn't build.** Add the package as README.md says, and run `go mod vendor`. The build then fails with "lib/credit.h: No such file or directory", as only the archive was copied from go/lib.
3. **One short stall can cost a busy broker many rotations, whatever it hints.** Of fifty brokers, A and B each hint 1,000,000. A sends nothing until its credit has been recalled, gives it all up, and repeats its hint in each rotation. It waits 23 rotations for its next credit with room for 16, and 194 with room for 3. That's within the bound, but it's served like the 48 that have nothing.
4. **A broker whose hint keeps passing through 0 is believed each time, though it never sends.** With room for 100, B is busy. A answers each recall, and then hints 0 and 1,000,000,000. After 200 rotations B still has about half of the credit, where it has 99 if A leaves out the 0.
5. **A new burst can leave half of the capacity free while quiet brokers wait.** With room for 100, A hints 50 and is granted 50. Sixty more connect, and a refill grants nothing. If A sends one message in each rotation, the first rotation grants just 2, and the rest wait for the second. NOTES.md names this gap, but not its size.
