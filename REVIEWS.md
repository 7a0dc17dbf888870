# Reviews

## 2027-01-09, after the role `aside`
One bug, which needs long cases and a server near its memory limit. I saw no wrong number in a
report, and the server lost no confirmed event.

### Bug: near the memory limit, a batch of events gets no reply, however often it's sent
**Input.** Start an empty server with `STET_MEMORY=64M`. Give each of the cases 0 to 199 990 events,
such as `EVENT 0 notat oslo TIME` an hour apart. All get `OK new`, and the process uses 29 MB. Then,
as a system, send these 201 lines in one write:

    EVENT 0 notat oslo 1970-01-01T00:00:00Z
    EVENT 0 vedtak oslo 2026-01-01T00:00:00Z
    …
    EVENT 199 vedtak oslo 2026-01-01T00:00:00Z

**Right answer.** `ERR too_old`, and then `OK new` 200 times, which is what the same lines get one
at a time. At worst, some get `ERR full`. README.md lets a client send many requests without waiting.
NOTES.md promises `ERR too_old` even if memory is full, and doesn't give this among its reasons to
close a connection.

**What it did.** It reset the connection with no reply, and stored nothing. It did so three times
running, and again after a restart. README.md says to send an event again after no reply, so a system
that resends its backlog never gets past this batch, and isn't told why.

The first line isn't needed. It also happens with 5,600 cases of 300 events in 256 MB, and with about 4,200
cases of 100 events in 64 MB, which is full. With cases of 10 or 30 events, a full server replied
`ERR full`.

### For the owner to decide
I tried these, and each works as README.md, NOTES.md or the ticket says, but could hurt a user. Days
are in January 2026, and the marks are the ticket's.
1. **An appealed case can stay `completed`.** `søknad` 1, `vedtak` at 09:00 on day 10 and `klage` sent
   as midnight on day 10 give `completed` and `søknad>klage>vedtak`. It also stays so if `klage` is
   refused because 1,000 activities are in use. No report shows that an event was refused.
2. **Notes can keep a case open for good.** After `søknad` and 999 `notat`, `vedtak` gets
   `ERR case_full`, though the notes are set aside.
3. **Cases with only a call count as open.** A hundred of them, one open case and one completed give
   `open cases=101 … no_steps=100`, and the commonest variation is `route=`. If no opening is marked,
   they also make the real cases rare: WORKFLOW gives just `cases total=102 shown=100 left_out=2
   no_opening=0`, with no steps.
4. **A misspelt topic blames the applicant.** With `MARK lege_inn answers leg`, the case `søknad` 1,
   `be_lege` 2, `lege_inn` 5, `vedtak` 30 gives the applicant 28 days and not 3. Bringing an answer back
   from `aside` means typing its topic again, which ACTIVITIES no longer shows.
5. **README.md's advice on archiving lengthens cases.** `søknad` 1, `vedtak` 5, `arkiv` 200 took 199
   days with `arkiv closes`, as it advises, and 4 days with `arkiv aside`.
6. **Parallel branches of two steps aren't found.** If one case has `be_lege>lege_inn` before
   `be_inntekt>inntekt_inn` and another has it after, WORKFLOW has no `either` line, and draws a circle
   of `next` links that no case went round.
7. **A second decision shows as rework from a new step.** `søknad>vurdering>vedtak>klage>ny>vedtak`
   gives `rework from=ny to=vedtak`, and no rework at the appeal.
8. **Missing or wrong dates pass unseen.** An opening in 1980 gave a completion of 16,806 days. With
   the first request missing, an answer a day after the reminder counted as taking one day.
9. **Abandoned WORKFLOWs hold up the next.** With 300 cases of twenty 50-way ties, one took 26 seconds.
   After eight clients asked and left, the next waited two minutes and got `ERR busy`.
10. **A forgotten case's number was still in the data folder** until a restart rewrote the log.
11. **Guesses at a token aren't slowed from loopback:** 2,000 took 0.1 seconds.

### What else I tried, on the built server
- Six reports and ACTIVITIES against a new model written from README.md, on 3,000 random states with
  ties, topics, `aside`, changed marks, FORGET and restarts. All matched. Ages were compared in whole
  days, and WORKFLOW's lines in any order.
- Odd times, names, limits and percentages, lines at 1,024 bytes or cut off, wrong tokens, staff's
  commands from a system, and silent strangers in every connection slot.
- Twelve kills or stops while six systems sent overlapping events. All 1.7 million confirmed events
  were kept, and none was new twice.
- A full disk, a second server on the folder, a folder that's linked or replaced, and a log that's cut,
  changed or removed. A damaged log is refused, except that one that's cut after a kill opens with
  what's left, and the server logs that.
- Reports that run out of memory while systems send, and the full quota, both as ten million cases and
  as 500,000 with about a million offices. The slowest of those reports took 24 seconds.
- Long cases are slow to store: 200 cases of 1,000 events, sent in time order, took 38 seconds and
  wrote 4 GB.

## 2027-01-09, a second look at the same code
One small bug, which needs a long case and a full server with a low memory limit. It's like the one
above, which is still open, but needs no batch. I saw no wrong number and no lost event.

### Bug: on a full server, a long case can't be shown or forgotten, and there's no reply
**Input.** Start an empty server with `STET_MEMORY=32M`. Give the case `long` 1,000 events an hour
apart, with an activity and an office of 100 letters each. Send other cases of ten events, such as
`EVENT 0 steg oslo TIME`, until one gets `ERR full`, which takes about 96,000 cases. Then send each of
these alone, as staff: `FORGET long`, `CASE long`, and the first event of `long` again.

**Right answer.** `OK` for FORGET, which is staff's only way to make room. The case for CASE, or else
`ERR full`, which README.md promises for a report that doesn't fit. `OK duplicate` for the event.
NOTES.md doesn't give any of these as a reason to close a connection.

**What it did.** It reset the connection with no reply to all three, in three runs out of three. FORGET
and CASE did the same after a restart, and the case stayed. In one run FORGET worked once 15,000 short
cases had been forgotten, and in another 20,000 weren't enough.

With `notat` at `oslo` as the names, CASE and a first FORGET were reset in one run of two. At 48 and
64 MB, only CASE was, with the long names, and not in every run. At 128 and 256 MB, all three worked.

### For the owner to decide
Each of these works as documented, or isn't covered, but could hurt a user. Days count from 1 January
2026, and the marks are the ticket's.
1. **Two systems that use the same case number share one case.** An open case 7 in Oslo (`søknad` 1)
   and another case 7 in Bodø (`søknad` 2, `vedtak` 3) became one case, completed in 2 days. README.md
   doesn't say that numbers must be unique across systems, and nothing records who sent an event.
2. **An answer that's sent as a date can blame the applicant.** With `be_lege` in the morning of day 2,
   `lege_inn` as midnight on that day and `vedtak` 30, the applicant got 27 days for a same-day answer.
3. **Dates without times hide quick cases.** Of three cases decided after 0, 2 and 29 days, the first two
   had another step on the day of the decision. They were `unclear`, and DURATIONS gave `shortest=29d`.
4. **An answer after the decision reopens the case.** `søknad` 1, `be_lege` 2, `vedtak` 20, `lege_inn` 22
   is open, and its 352 days of waiting on the agency are still growing.
5. **A second application counts the closed time.** `søknad` 1, `vedtak` 5, `søknad` 300, `vedtak` 304 is
   one completion of 303 days.
6. **HANDOFFS misses a case that never arrives.** One that was sent on from Bodø a year ago, with no event
   since, is `unaffected`. So is one that moves office while a request is out.
7. **The default WORKFLOW can be empty.** With 600 cases of 60 equally common kinds, each with its own
   assessment step, it gave just `shown=0 left_out=600`.
8. **One missing event can make two steps parallel.** A hundred cases had `vurdering>kontroll`, and one
   more lacked its first `vurdering` before it went round again. `WORKFLOW 0` dropped that `next` line
   for `either … a_first=100 b_first=1`.
9. **A step that's sent at two precisions is rework,** as with `09:30:00Z` and `09:30:00.412Z`.
10. **A last line with no line ending is dropped with no `ERR`.** demo/client.py exits with 0 then, and
    also when a blank line ends the connection with events still to go.
11. **Cases of 40 events take over four times the memory per event.** 64 MB held 1.9 million events as
    cases of ten, but 403,000 as cases of 40. README.md sizes only the first. Notes lengthen cases.
12. **A restart can take reports away.** With 64 MB full of ordinary cases, every report worked. After a
    restart, DURATIONS and REQUESTS got `ERR full`, and still did after another.

### What else I tried, on the built server
- Restarts with memory full, on twelve mixes of case length and limit, with the events sent in time
  order. Each started, with the right number of events. Forgetting cases gave the room back.
- The builds from before topics and before `aside`, back and forth on one folder. Each refuses it as
  README.md says, even once the mark is undone, and nothing is lost. Twenty kills, spread over the
  first second of an upgrade, lost nothing either.
- The full quota with 100-byte names and millions of different handoffs. No report took over 51 seconds.
  `HANDOFFS 10000000` gave 7.9 million lines, took the server to 13.5 GB, and held up systems for 5 seconds.
- The largest batch (200 cases of about 1,000 events, with 100-byte names), from eight systems at once.
- Five staff asking for huge reports at once in 64 and 256 MB, and staff who don't read theirs. Each got a
  whole report or `ERR full`. Three million duplicates and 20,000 connections leaked no memory.
- A slow WORKFLOW on one core, with its client half closed, and with a stop in the middle. Strangers who
  send one byte each didn't lock a system out.
- The order of equal lines for 30,000 cases with odd numbers, Sami and look-alike letters, leap seconds
  with an offset, microseconds in CASE, and README.md's demo.
- I couldn't try FORGET on a truly full disk. Under a limit on file size, it was refused.
