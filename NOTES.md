# Notes

## Open questions about the spec
- **When does a message reach its receiver?** It may be passed at any time in a meeting, so routes
  count it as there when the meeting ends. The next meeting has to end after that, though it may
  have begun. Once a hop is confirmed, the route is found again from the real time.
- **What takes up a net's quota?** The quota is for each meeting, and a message takes a place when
  its hop is claimed. Later hops aren't reserved, so they change if their meetings fill up first.
- **Who is a net manager?** Any operator may enter a net, and is then its manager. Nobody checks
  that a call sign belongs to the person who signs up with it.
- **Which clock do schedules follow?** UTC. The manager of a net that follows daylight saving time
  has to move it twice a year.

## What must always hold
1. My message has exactly one holder until it's delivered, and none after that.
2. It only changes hands when the receiver of the claimed hop confirms the original's word count.
3. No route uses a meeting that ends before my message can reach it.
4. No route or claim uses a meeting that already has its full quota.
5. No other route would get my message to its town sooner than the one that's offered.
6. The chain of custody shows everyone who has held my message, and is never rewritten.
7. Nobody can read my message here, or see its word count, until they've held it.
