# Notes

## Open questions about the spec
None.

## What must always hold
1. My message has exactly one holder until it's delivered, and none after that.
2. It only changes hands when the receiver of the claimed hop confirms the original's word count. No
   receiver gets more than three tries at that without the holder claiming again.
3. No route uses a meeting that ends before my message can reach it. No route, offer or standing claim
   uses a cancelled meeting, or one that either operator has said they won't be at.
4. No hop is offered or claimed at a meeting that already has its full quota, and only the messages that
   are claimed for a meeting or were passed at it count toward that.
5. No route would get my message to its town sooner than the one that's offered, or than the one through
   any other receiver whom I'm allowed to name.
6. The chain of custody shows everyone who has held my message, and is never rewritten.
7. Nobody can read my message here, or see its word count, until they've held it.
8. My claim stands for as long as its hop can be made, even if its meeting's length changes, and no
   longer, unless I release it or its receiver uses up their tries.
9. I can claim any hop that I'm offered, unless the board has changed since.
10. An offer only says `pass` when the message has a route to its town.
11. Every wrong count that's given for my message stays on its record, once: in the present claim, a
    handover or a missed hop.
12. Nobody else's claims can stop me from editing a net that I manage, cancelling one of its
    meetings, leaving a net, changing my days or going away.
13. Only I and the net's manager can take me off its roster.
14. Nobody else is shown the dates when I'm away, or can change them or my days.
15. A meeting's traffic list has exactly the messages that are claimed for it or were passed at it,
    each once. Asking for it changes nothing.

## Other rules

### Routes
- A message reaches its receiver at the meeting's end, since it may be passed at any time until then.
  The next meeting has to end after that, though it may have begun. So a net at 18:00-19:00 doesn't
  connect to one at 18:30-19:00. Once a hop is confirmed, the route is found again from the real time.
- Among equally early routes, the one that's offered isn't always the one with the fewest hops.
- Only the claimed hop is reserved, so a route's later hops change if their meetings fill up first.
- After a miss, the next route may have the same receiver.
- A route passes over the meetings that an operator will miss, so it can show others exactly which
  meetings those are.

### Making a claim
- A holder can only claim the meeting that's on offer. Another receiver there is just as soon if the
  message would arrive no later through them, counting from the meeting's end.
- A message takes one place at a meeting, even if it's passed there twice.
- After three wrong counts, the holder may claim again, with three fresh tries. They may claim the same
  meeting only if it's still the one on offer, which takes a free place.

### How a claim ends
- A claim ends at once, and gives back its place, when a change rules out its hop. Undoing the change
  doesn't bring it back. Handovers stand, and a claim whose meeting was already over is still a miss.
- A claim stands if a sooner route appears, or if the rest of its route is lost. So `no_route_onward` is
  only a warning, and the claim may still be confirmed. Its holder has to release it before they claim
  another hop, or deliver the message themselves.
- If only a meeting's length changes, its claims take the new end, and keep their places and wrong
  counts. If the new end has come, they end as if they were released.
- Lowering a quota ends the newest messages' claims until each meeting fits. A claim to pass a message
  there again frees no place, so it only ends if the handovers alone are over the quota.
- A miss has the times that its claim had before the change that ended it, and counts toward the
  message's 1,000 hops. A claim that ends with neither a handover nor a miss leaves no record, and nor
  does an offer that was never claimed.

### Messages
- A word is whatever lies between white space, in the text alone. The addressee isn't counted.
- A message with no route is accepted, and waits for one. It can't be edited or withdrawn, or taken
  back from a silent holder.
- Only a wrong count uses one of a claim's tries. A confirmation that's refused for another reason
  uses none.
- A past hop keeps its times, but is shown with its net's present name and frequency. One from before
  wrong counts were kept shows 0 of them.

### Nets
- A net's meetings can't overlap, and last from a minute to a day. An empty schedule closes a net. Its
  manager doesn't attend it unless they say so.
- A meeting whose start is moved counts as a new one, with all of its places free. If it's moved back,
  the messages that were passed at the old start still have their places there.
- A meeting can be cancelled or restored until it ends. It stays cancelled through edits that keep its
  start, even one that puts it back on the air after it had ended. If its start leaves the schedule,
  the cancellation is forgotten.
- Nets, their cancelled meetings and their rosters are shown to everyone who's signed in.
- Whoever is on a net's roster now may list any of its meetings' traffic, even from before they joined,
  and whatever their days and time away are. They see each item's id, sender, town and hop, whether
  or not they've had a part in that message.
- A traffic list's `starts` is read first, so its 400 comes before a 404 or a 403. It may have any
  offset from UTC. One that isn't on the minute gives an empty list.

### Operators
- An operator's days may include one on which the net doesn't meet. They're forgotten when the
  operator leaves the net or is taken off its roster. `"days": null` means every day.
- An operator who's away keeps their messages, and may send, deliver, and claim later meetings. Their
  periods may overlap, repeat or lie in the past, and are kept until they replace the list.
- An operator who lists one town in several spellings keeps the last.

### Limits
- There are at most 10,000 operators. Each may manage 50 nets, attend 30, deliver to 100 towns, list 20
  periods away, have 32 requests under way, and send 50,000 messages, of which 1,000 may be undelivered,
  whoever holds them.
- A net has up to 28 meetings a week, and a quota of 1 to 1,000.
- A net has up to 5,000 claims waiting, and an operator up to 10,000, to and from them together. A claim
  counts as one more for each 10 hops that its message has tried. Routes go around a net or an operator
  that has that many, and the messages that such an operator holds wait for a route.
- A message has up to 2,000 bytes of text and 500 of addressee. Names of nets and towns, and
  frequencies, have up to 100 characters.
- A message may try 1,000 hops. After that it can only be delivered by its holder. One with any hops
  left is shown its route, however long that is.
- A period's end, and a cancelled meeting's start, may be up to 366 days ahead.
- Four routes are looked for at once, and operators take turns. A request that has waited 25 s for
  its turn gets 429 `busy`.
