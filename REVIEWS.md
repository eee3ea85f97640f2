# Reviews

## 2027-01-08, at 08a74fa
**No bug found.** I tried these through the Go package, with callers that aren't committed:
- 7 million random calls against separate books, with changing limits and capacities, and counts up to the largest integer. Usage, holdings, refusals, the size of recalls and the 4 × n wait were right throughout. A twin that also got refused, empty and repeated calls gave the same grants and recalls.
- 300,000 first refills, each with and without one more limit. No credit sat free while a broker wanted it, and only a pause shrank another's share (3 below).
- 1,500 simulated workloads of quiet, trickling, bursty and slow brokers beside a busy one, with and without hints and limits. At most a tenth of the capacity sat free.
- A million brokers, tied or with limits that cut one after another (a rotation takes under 0.3 s), 3 million reconnections (memory stays flat), and 100,000 distributors at once.
- The README's example from another Go module, and the demo 40 times.

### For the owner to decide
Each follows from a rule in NOTES.md or README.md, but could hurt a user. Worst first:
1. **Lowering the capacity can stop every broker, for longer than the bound on a turn.** This is the open question in NOTES.md.
   - Room for 1,000, all unfinished messages of A's. B connects and hints 500, and the capacity is set to 10. One message finishes in each rotation, so room keeps coming back, but B's first turn is at rotation 992. With two brokers, the bound is otherwise 8.
   - A limit doesn't guard against it. With room for 100, A is stalled at its limit of 20 and B is busy. The capacity is set to 16, and B gets nothing in 1,000 rotations.
2. **Many slow brokers can hold nearly all of the credit,** since each may keep 2. With room for 100, fifty brokers hint 1,000,000. Forty-nine send one message in each rotation, and the other sends all that it may. It gets 2 credits, while half of theirs go unused in each rotation. In the worst simulated workload, which had 59 slow brokers and room for 50, throughput was 11% of what the fast one could have sent alone.
3. **Pausing a broker can shrink another's share,** though NOTES.md says of a limit's cut that "none of their shares shrinks". With room for 1,000, A hints 1,000,000, B hints 1,000, and eight more hint 2. A refill grants A 934 and B 51. If the eight have limits of 1, that's 942 and 51, but if they're paused, it's 750 and 250. Those are the shares without the eight, as the rule on full brokers asks, so NOTES.md may just need the exception.
4. **An unanswered recall idles its broker's share as well as its credit.** With room for 100, A and B each hint 1,000,000 and get 50. A is late, and is recalled. It never answers, but then sends on all the credit that it gets. After 1,000 rotations B still gets 50, and 49 are free. And if a silent broker holds all of the credit, the others get none. The client has to time it out.
5. **A stalled broker with no limit fills the consumer.** With room for 100 and two busy brokers, it has all 100 after 198 rotations.
6. **A passing dip in capacity makes a slow broker believed again.** With room for 100, a slow broker has settled at 2 credits and a fast one at 98, each hinting 1,000,000. The capacity is set to 1 and straight back to 100. After the next refill the slow one has 51, and the fast one 49.
