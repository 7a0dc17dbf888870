# Notes

## Open questions
None.

## Rules that must always hold
1. Events with the same timestamp never prove an order, and nor does the order in which they arrive.
2. An open case is never counted as a completion, quick or otherwise.
3. Every case belongs to exactly one variation.
4. A simplified view says exactly how many cases it leaves out.
5. Each stretch of a case's time is counted once, and an applicant is never blamed for time when
   nothing had been asked of them.
6. An event that the server has confirmed is never lost, and sending it again never counts it twice.
7. Once an opening is marked, a case that lacks one changes nothing in WORKFLOW but its first line,
   which says exactly how many cases are left out, and why.
8. No new event from before 1971 is stored.
9. An answer about one topic never settles a request about another, and while no topic is marked,
   any answer settles every earlier request.
10. Each finished wait that DELAYS gives to the applicant is in exactly one `alone` or `shared` line
    of REQUESTS, and no other wait is.
11. A round that's waiting, closed or unclear never counts as a quick answer.
12. An event that's set aside isn't a step. Every report but ACTIVITIES and CASE's list of events
    goes by a case's other events alone.
13. Setting an activity aside loses nothing. Once it has its old mark back, every report is as if it
    had never been set aside.
14. Every event is a step, unless it's set aside or is a late answer. If every step at some
    timestamp closes the case, and every later step is an answer, those answers are late.
15. A late answer changes no report but ACTIVITIES and CASE's list of events, and any other step
    after a closing still reopens the case.
16. A case with no steps is counted in every total, as an `open` case with an empty route. It has no
    opening, no waits and no age, and DURATIONS says how many such cases there are.
17. The server never carries out a line that was cut off.
18. A shortage of memory never costs a request its reply. An event is refused for lack of memory only
    if there's no room for it alone either.

## Other rules
- An event doesn't say whether a case is finished or who has the next move. Staff's marks do, and
  they apply to past events too.
- A case that was closed at the same timestamp as other work is `unclear`, and isn't a completion.
- While any request is out, the time is the applicant's, even if the agency works on. One answer
  settles all the earlier requests that it fits, however often they were made.
- A MARK with several faults is told of the first from the left. A topic that isn't a name gets
  `ERR bad_name` after any role.
- Setting a request or an answer aside drops its topic, as any MARK without one does, so its old
  mark has to name the topic again.
- Until an opening is marked, WORKFLOW counts a case with no steps as shown, and among the cases
  that `percent` is taken of.
- REQUESTS lists a topic even if only an answer is marked with it, so a misspelt one shows. It lists
  `*` if an activity is marked `asks` with no topic, even one that has no events.
- A round that a closing ends is `closed` if the answers at that timestamp are about other topics.
- A round that had a request in doubt is `unclear`, and not `waiting`, while it goes on.
- All systems' times are taken as equally exact. A date that's sent as midnight comes before that
  day's other events, and doesn't tie with them.
- Rejoining a route is rework if the case has taken that step before. So after an appeal, a new
  review that leads to a second decision shows as rework from review to decision.
- All systems share the quotas. Only its sender is told of a refused event, and the case stays as it
  was. No command lists case numbers, so staff need the sender's help to forget a faulty system's.
- WORKFLOW has no time limit, and goes on after its client has left.
- The senders are trusted to keep case numbers anonymous.
- FORGET takes a case out of the reports at once, but it stays in the data folder until the store
  next rewrites its log.
- Two events are the same if their case, activity, office and instant are. Times are kept to the
  microsecond, so events that are closer than that can tie. All of a leap second is kept as
  23:59:59.999999 UTC.
- An event that's more than five minutes ahead of the server's clock is refused, so that a planned
  closing can't complete an open case.
- A new event from before 1971 gets `ERR too_old` even if the disk or memory is full, or its batch
  can't be saved.
- Capitals matter in names. A composed and a decomposed å are the same letter.
- An activity that several offices did at one timestamp is one step, and isn't rework.
- Cases that took parallel steps in different orders are in different variations.
- Variations, delays and handoffs that rank equally are listed by their alphabetically first case
  number, and then by which came first in that case.
- Alphabetical order goes by code point, so 10 is before 9, capitals are before small letters, and å
  is before æ and ø.
- The median and p90 are times that a case really took: the shortest that 50% or 90% don't exceed.
  Reports drop fractions of a second.
- A case that's `unclear` has no wait that's still going on.
- A report shows the data as it was when the report began. One WORKFLOW and one other report on all
  cases run at once, beside one CASE or ACTIVITIES. Another waits up to two minutes for its turn
  before it gets `ERR busy`.
- Once the disk has had no room for one event of a batch by itself, the batch's later new events get
  `ERR full` without being tried.
- If memory runs out just as a new event is saved, the event may get `OK duplicate`.
- A forgotten case begins again if more of its events arrive.
- The server closes a connection after a failed sign-in, a line that isn't a command (even an empty
  one), a line of over 1,024 bytes, or ten minutes of silence.
- A sign-in that's cut off gets no reply, and nor does a line that's still arriving when the server
  shuts down. A line of over 1,024 bytes gets `ERR too_long` even if it's cut off too.
