# Notes

## Open questions
None.

## Rules that must always hold
1. Events with the same timestamp never prove an order, and nor does the order in which they arrive.
2. An open case is never counted as a completion, quick or otherwise. Nor is a round that's waiting,
   closed or unclear ever counted as a quick answer.
3. Every case belongs to exactly one variation, and is counted in every total. One with no steps is
   `open`, with an empty route and no opening, waits or age, and DURATIONS says how many there are.
4. A simplified view says exactly how many cases it leaves out. Once an opening is marked, a case
   that lacks one changes nothing in WORKFLOW but its first line, which counts such cases apart.
5. Each stretch of a case's time is counted once. So each finished wait that DELAYS gives to the
   applicant is in exactly one `alone` or `shared` line of REQUESTS, and no other wait is.
6. An applicant is never blamed for time when nothing had been asked of them.
7. An answer about one topic never settles a request about another.
8. Every report but ACTIVITIES and CASE's list of events goes by a case's steps alone, and every
   event is a step unless it's set aside or is a late answer. If every step at some timestamp closes
   the case, and every later step is an answer, those answers are late. Any other step after a
   closing reopens the case.
9. Setting an activity aside loses nothing. Once it has its old mark back, every report is as if it
   had never been set aside.
10. An event that the server has confirmed is never lost, and sending it again never counts it twice.
11. No new event from before 1971 is stored.
12. The server never carries out a line that was cut off.
13. A shortage of memory never costs a request its reply. An event is refused for lack of memory only
    if there's no room for it alone either.

## Other rules
### Connections
- The server closes a connection after a failed sign-in, a line that isn't a command (even an empty
  one), a line of over 1,024 bytes, or ten minutes of silence.
- A sign-in that's cut off gets no reply, and nor does a line that's still arriving when the server
  shuts down. A line of over 1,024 bytes gets `ERR too_long` even if it's cut off too.

### Events and marks
- The senders are trusted to keep case numbers anonymous.
- Capitals matter in names. A composed and a decomposed å are the same letter.
- Two events are the same if their case, activity, office and instant are. Times are kept to the
  microsecond, so events that are closer than that can tie. All of a leap second is kept as
  23:59:59.999999 UTC.
- A new event from before 1971 gets `ERR too_old` even if the disk or memory is full, or its batch
  can't be saved.
- Once the disk has had no room for one event of a batch by itself, the batch's later new events get
  `ERR full` without being tried.
- If memory runs out just as a new event is saved, the event may get `OK duplicate`.
- A forgotten case begins again if more of its events arrive.
- No command lists case numbers, so staff need the sender's help to forget a faulty system's cases.
- A MARK with several faults is told of the first from the left. A topic that isn't a name gets
  `ERR bad_name` after any role.

### Reports
- A report shows the data as it was when the report began. One WORKFLOW and one other report on all
  cases run at once, beside one CASE or ACTIVITIES. Another waits up to two minutes for its turn
  before it gets `ERR busy`.
- An activity that several offices did at one timestamp is one step, and isn't rework.
- Cases that took parallel steps in different orders are in different variations.
- Until an opening is marked, WORKFLOW counts a case with no steps as shown, and among the cases
  that `percent` is taken of.
- Variations, delays and handoffs that rank equally are listed by their alphabetically first case
  number, and then by which came first in that case.
- Alphabetical order goes by code point, so 10 is before 9, capitals are before small letters, and å
  is before æ and ø.
- The median and p90 are times that a case really took: the shortest that 50% or 90% don't exceed.
  Reports drop fractions of a second.
