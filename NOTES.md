# Notes

## Open questions about the spec
- **What is a rotation?** The library has no clock, so it's one call of `rotate`, which the client makes on a timer.
- **What is a turn?** Holding at least one credit. A broker that hasn't confirmed a recall still holds that credit, so it's still on its turn.
- **What does a confirmation say?** We take it to say how much credit the broker gave up. The rest stays reserved, since it may be messages on their way.

## Rules that must always hold
1. **The consumer is never flooded.** Outstanding credit plus unfinished messages never exceeds its capacity.
2. **Recalled credit isn't reused early.** It's free only once the broker confirms that recall, or disconnects.
3. **A message that was sent on credit is never turned away** while its broker is connected, even after a recall.
4. **No credit is lost or invented.** The books change by exactly what the client reported or was told to send, and a refused report changes nothing.
5. **No broker is starved.** While credit keeps coming back, every connected broker gets a turn within a bounded number of rotations, and has a whole rotation to use it.
6. **Busy brokers are favored.** A busier broker never has a smaller share, and credit that sits unused is recalled for those that need it.
