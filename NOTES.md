# Notes

## Open questions
SPEC.md is a short brief. These are the gaps that matter most, and what the program does for now.

- **How do we know that a case is finished, or that the applicant has the next move?** An event
  doesn't say. So staff mark each activity as one that opens a case, asks the applicant, is the
  applicant's answer, or closes a case. Marks apply to past events too.
- **Is a case finished if it was closed at the same timestamp as other work?** That would assume an
  order. It's reported as unclear, and isn't a completion.
- **Whose time is it when the agency works on while a request to the applicant is unanswered?** The
  applicant's, until an answer or a closing. One answer ends the wait, however often they were asked.
- **Do all systems give times equally exactly?** We assume so. If one sends only dates, as midnight,
  its events seem to come before that day's events from the others. So an appeal on the day of a
  decision would leave the case completed. The alternative is to tie it with all of that day.
- **Is rejoining a route rework?** Yes, if the case has taken that step before. So after an appeal,
  a new review that leads to a second decision shows as rework from review to decision. The
  alternative is to count only the move that begins the loop.
- **What if a quota refuses an event?** Only its sender is told. If it would have reopened a case,
  that case stays completed. One faulty system can use up the activities or the events for all, and
  no command lists case numbers, so staff need the sender's help to forget those cases.
- **How long may WORKFLOW take?** There's no limit, and it goes on after its client has left. Large
  ties can make it take over twenty minutes, in which other requests for it get `ERR busy`. The
  alternatives are a time limit, or fewer than 50 events at one timestamp.
- **Are case numbers really anonymous?** We trust the senders. The server can't tell.
- **Does FORGET have to erase?** We assume not. The case leaves the reports at once, but stays in
  the data folder until the store next rewrites its log. The alternative is to rewrite it each time.

## Rules that must always hold
1. Events with the same timestamp never prove an order, and nor does the order in which they arrive.
2. An open case is never counted as a completion, quick or otherwise.
3. Every case belongs to exactly one variation.
4. A simplified view says exactly how many cases it leaves out.
5. Each stretch of a case's time is counted once, and an applicant is never blamed for time when
   nothing had been asked of them.
6. An event that the server has confirmed is never lost, and sending it again never counts it twice.
7. Once an opening is marked, a case that lacks one changes nothing in WORKFLOW but its first line,
   which says exactly how many cases are left out, and why.
8. No new event from before 1971 is stored.

## Other rules
- Two events are the same if their case, activity, office and instant are. Times are kept to the
  microsecond, so events that are closer than that can tie. All of a leap second is kept as
  23:59:59.999999 UTC.
- An event that's more than five minutes ahead of the server's clock is refused, so that a planned
  closing can't complete an open case.
- A new event from before 1971 gets `ERR too_old` even if the disk or memory is full, or its batch
  can't be saved.
- Capitals matter in names. A composed and a decomposed å are the same letter.
- An activity that several offices did at one timestamp is one step, and isn't rework.
- Cases that took parallel steps in different orders are in different variations.
- Variations, delays and handoffs that rank equally are listed by their alphabetically first case
  number, and then by which came first in that case.
- Alphabetical order goes by code point, so 10 is before 9, capitals are before small letters, and å
  is before æ and ø.
- The median and p90 are times that a case really took: the shortest that 50% or 90% don't exceed.
  Reports drop fractions of a second.
- A case that's `unclear` has no wait that's still going on.
- A report shows the data as it was when the report began. One WORKFLOW and one other report on all
  cases run at once, and another waits up to two minutes for its turn before it gets `ERR busy`.
- A forgotten case begins again if more of its events arrive.
- The server closes a connection after a failed sign-in, a line that isn't a command (even an empty
  one), a line of over 1,024 bytes, or ten minutes of silence.
