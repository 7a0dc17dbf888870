# Reviews

## 2027-01-09, after the role `aside`
One bug, which needs long cases and a server near its memory limit. I saw no wrong number in a
report, and the server lost no confirmed event.

### Bug: near the memory limit, a batch of events gets no reply, however often it's sent
**Input.** Start an empty server with `STET_MEMORY=64M`. Give each of the cases 0 to 199 990 events,
such as `EVENT 0 notat oslo TIME` an hour apart. All get `OK new`, and the process uses 29 MB. Then,
as a system, send these 201 lines in one write:

    EVENT 0 notat oslo 1970-01-01T00:00:00Z
    EVENT 0 vedtak oslo 2026-01-01T00:00:00Z
    …
    EVENT 199 vedtak oslo 2026-01-01T00:00:00Z

**Right answer.** `ERR too_old`, and then `OK new` 200 times, which is what the same lines get one
at a time. At worst, some get `ERR full`. README.md lets a client send many requests without waiting.
NOTES.md promises `ERR too_old` even if memory is full, and doesn't give this among its reasons to
close a connection.

**What it did.** It reset the connection with no reply, and stored nothing. It did so three times
running, and again after a restart. README.md says to send an event again after no reply, so a system
that resends its backlog never gets past this batch, and isn't told why.

The first line isn't needed. It also happens with 5,600 cases of 300 events in 256 MB, and with about 4,200
cases of 100 events in 64 MB, which is full. With cases of 10 or 30 events, a full server replied
`ERR full`.

### For the owner to decide
I tried these, and each works as README.md, NOTES.md or the ticket says, but could hurt a user. Days
are in January 2026, and the marks are the ticket's.
1. **An appealed case can stay `completed`.** `søknad` 1, `vedtak` at 09:00 on day 10 and `klage` sent
   as midnight on day 10 give `completed` and `søknad>klage>vedtak`. It also stays so if `klage` is
   refused because 1,000 activities are in use. No report shows that an event was refused.
2. **Notes can keep a case open for good.** After `søknad` and 999 `notat`, `vedtak` gets
   `ERR case_full`, though the notes are set aside.
3. **Cases with only a call count as open.** A hundred of them, one open case and one completed give
   `open cases=101 … no_steps=100`, and the commonest variation is `route=`. If no opening is marked,
   they also make the real cases rare: WORKFLOW gives just `cases total=102 shown=100 left_out=2
   no_opening=0`, with no steps.
4. **A misspelt topic blames the applicant.** With `MARK lege_inn answers leg`, the case `søknad` 1,
   `be_lege` 2, `lege_inn` 5, `vedtak` 30 gives the applicant 28 days and not 3. Bringing an answer back
   from `aside` means typing its topic again, which ACTIVITIES no longer shows.
5. **README.md's advice on archiving lengthens cases.** `søknad` 1, `vedtak` 5, `arkiv` 200 took 199
   days with `arkiv closes`, as it advises, and 4 days with `arkiv aside`.
6. **Parallel branches of two steps aren't found.** If one case has `be_lege>lege_inn` before
   `be_inntekt>inntekt_inn` and another has it after, WORKFLOW has no `either` line, and draws a circle
   of `next` links that no case went round.
7. **A second decision shows as rework from a new step.** `søknad>vurdering>vedtak>klage>ny>vedtak`
   gives `rework from=ny to=vedtak`, and no rework at the appeal.
8. **Missing or wrong dates pass unseen.** An opening in 1980 gave a completion of 16,806 days. With
   the first request missing, an answer a day after the reminder counted as taking one day.
9. **Abandoned WORKFLOWs hold up the next.** With 300 cases of twenty 50-way ties, one took 26 seconds.
   After eight clients asked and left, the next waited two minutes and got `ERR busy`.
10. **A forgotten case's number was still in the data folder** until a restart rewrote the log.
11. **Guesses at a token aren't slowed from loopback:** 2,000 took 0.1 seconds.

### What else I tried, on the built server
- Six reports and ACTIVITIES against a new model written from README.md, on 3,000 random states with
  ties, topics, `aside`, changed marks, FORGET and restarts. All matched. Ages were compared in whole
  days, and WORKFLOW's lines in any order.
- Odd times, names, limits and percentages, lines at 1,024 bytes or cut off, wrong tokens, staff's
  commands from a system, and silent strangers in every connection slot.
- Twelve kills or stops while six systems sent overlapping events. All 1.7 million confirmed events
  were kept, and none was new twice.
- A full disk, a second server on the folder, a folder that's linked or replaced, and a log that's cut,
  changed or removed. A damaged log is refused, except that one that's cut after a kill opens with
  what's left, and the server logs that.
- Reports that run out of memory while systems send, and the full quota, both as ten million cases and
  as 500,000 with about a million offices. The slowest of those reports took 24 seconds.
- Long cases are slow to store: 200 cases of 1,000 events, sent in time order, took 38 seconds and
  wrote 4 GB.
