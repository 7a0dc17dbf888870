# How Cases Really Move
A TCP server that collects an agency's case events, and discovers the workflow behind them: which steps follow one another, which happen in either order, where cases circle back, and whose time the delays were. Events may arrive late, twice or in any order.

## Try it
    stet build
    export SYSTEM_TOKENS=intake:a-system-token-for-the-demo STAFF_TOKENS=kari:a-staff-token-for-the-demo
    tmp/main --listen 127.0.0.1:7400 --data data

In another terminal, load 2,000 made-up cases and ask about them:

    export TOKEN=a-staff-token-for-the-demo
    demo/agency.py | demo/client.py 127.0.0.1:7400 staff | sort | uniq -c
    printf '%s\n' WORKFLOW 'VARIATIONS 3' DURATIONS DELAYS HANDOFFS REQUESTS | demo/client.py 127.0.0.1:7400 staff

The client ends its input's last line if need be. If any line gets no whole reply, it says so on standard error and exits with 1. An `ERR` is a reply, so look for those in its output.

Among the replies are these lines. Health and income are checked in either order, a quarter of the cases go back to assessment, and Bodø's cases take longest to reach the central office.

    cases total=2000 shown=1983 left_out=17 no_opening=0
    either a=helse b=inntekt a_first=779 b_first=698
    rework from=svar to=vurdering cases=502 times=684
    variation cases=513 status=completed route=søknad>helse>inntekt>vurdering>vedtak
    waited on=applicant cases=520 waits=708 time=9632d1h mean=13d14h30m35s
    handoff from=bodø to=sentral cases=619 waits=619 time=15207d12h mean=24d13h37m42s

For real use, make each token from 16 random bytes. Each variable takes `name:token` pairs, separated by commas. There's no TLS, and guesses at a token aren't limited from a private address, so keep the server on a trusted network or behind a tunnel.

## The protocol
A request is a line of UTF-8 words. The reply is `OK …` or `ERR reason explanation`, and a report is `OK n` followed by n lines. You can send many requests without waiting, as long as you read the replies meanwhile.

Every line needs its line ending. If you've signed in, and close your side or go silent for ten minutes partway through a line, it isn't carried out, since `FORGET 12` may be the start of `FORGET 123`. After the earlier replies you get `ERR cut_off`, and the connection is closed.

A connection begins with `AUTH system TOKEN` or `AUTH staff TOKEN`. A system may only send `EVENT`.

| Request | What it does |
|-|-|
| `EVENT case activity office time` | Replies `OK new` once the event is on disk, or `OK duplicate`. After `ERR down` or no reply, send it again, and after `ERR full` once there's room |
| `MARK activity role [topic]` | Says what an activity means, in past events too. It replaces both the role and the topic |
| `FORGET case` | Removes a case and its events |
| `ACTIVITIES` | Lists the activities, with their roles and any topics |
| `CASE case` | Shows a case's variation and events |
| `VARIATIONS [n]` | Lists the n commonest variations (10 by default) |
| `WORKFLOW [percent]` | Shows the workflow without its rare routes (2 by default, and 0 for all routes) |
| `DURATIONS` | Shows how long completed cases took and, separately, how old the open ones are |
| `DELAYS [n]` | Splits the waiting between applicant and agency, and lists the n places that cost most time |
| `HANDOFFS [n]` | Splits the agency's time between and within offices, and lists the n costliest handoffs |
| `REQUESTS` | Shows, for each topic, how long applicants took to answer, and the waiting that it alone caused |

A name is up to 100 bytes of letters, digits and `_ - . / :`. A time is in RFC 3339, such as `2026-03-01T09:30:00+01:00`.

**A new event from before `1971-01-01T00:00:00Z` gets `ERR too_old`,** even if a quota is used up too, since systems send such times when they have no date. A wrong date after that can't be told from a true one. An older event that's already stored stays in the reports, and gets `OK duplicate`, until its case is forgotten.

**Mark the activities first,** or every case is open and all of its time is the agency's. The roles are `opens`, `asks` (the applicant for something), `answers` (or the agency stops waiting for that), `closes`, `aside`, and the default, `work`. Any step after a closing reopens the case, but a late answer isn't a step (see below).

**Set notes and calls aside,** as in `MARK notat aside`. Their events are still stored, count towards the quotas, and show in ACTIVITIES and CASE's list of events. But they aren't steps, so they're in no route, tie, wait or handoff, and neither open nor reopen a case. Give the activity its old mark back, with any topic, and every report is as if it had never been set aside.

**Set housekeeping aside too,** as in `MARK arkiv aside`. A case's time runs to its last step, so if archiving were marked `closes`, a case that was decided in 4 days and archived months later would have taken all those months. Left as `work`, archiving would reopen the case.

**Give topics to requests that can be out together,** as in `MARK be_lege asks lege` and `MARK lege_inn answers lege`. A topic is a name, and says what's asked for or supplied. It's optional, and after any role but `asks` and `answers` it gets `ERR bad_topic`. The price is that if an answer is missing, came before its request or has a misspelt topic, the time stays the applicant's until something else settles that request.

## Reading the reports
All that follows goes by a case's *steps*, which are its events that are neither set aside nor late answers.

**An answer is *late*,** whatever its topic, if every step at some earlier timestamp closes the case, and every step after that timestamp is an answer. The reports treat it like an event that's set aside, so it's only in ACTIVITIES and CASE's list of events, and a letter that comes after the decision doesn't reopen the case. Once any other kind of step comes after that closing, those answers are steps again. The price is that a late answer that needs work shows no waiting until the agency takes a step.

**A case's status** goes by what happened at its latest timestamp.
- `completed`: all of that closes the case, and it was opened at its first timestamp.
- `partial`: all of that closes the case, but its opening is missing, so we don't know how long it took.
- `unclear`: only some of that closes the case, so other work may have come after.
- `open`: none of that closes the case. Quick cases finish first, so read the completed cases' times beside the ages of these.

**A case with no steps,** such as one that has had only a call so far, is still counted in every report. It's `open`, its route is empty (`route=`), and it has no opening, no waits and no age. If there are any, the `open` line of DURATIONS ends with their number, as in `no_steps=2`. They're among its `cases`, and its times are those of the others.

**A variation** is a route, such as `søknad>helse+inntekt>vedtak`. Steps that share a timestamp are joined by `+`, in alphabetical order.

**The workflow** begins with a line such as `cases total=100 shown=93 left_out=7 no_opening=5`. It leaves out two kinds of case, and `left_out` counts both.
- Once any activity is marked `opens`, it leaves out every case that wasn't opened at its first timestamp, whatever its status and even in `WORKFLOW 0`. `no_opening` counts these. Such a case may be first seen inside a loop, which would be drawn backwards. The price is that a case with any step before its opening is left out too.
- Of the remaining cases, it leaves out each that took a rare link, which is a first step or a move from one step to the next that less than `percent` of the remaining cases took.

The other lines count only the cases that are shown.
- `step`: how many cases took it, started with it, ended with it, stand at it now, and repeated it.
- `next`: cases went straight from one step to the other, unless the steps are parallel or that move was rework. If steps share a timestamp, each is linked to the steps before and after, and never to the others.
- `either`: the first time that they took these steps, some cases went straight from a to b, and others from b to a. These are the parallel steps.
- `rework`: cases took a step twice in a row, or went back to one that they first took before the one they were leaving. Between parallel steps, only a move that begins a new round of them counts.
- `tied`: the steps shared a timestamp, which shows neither an order nor that they're parallel.

**A request** is *out* until it's settled. An answer settles each earlier request in its case, unless both have topics and those differ, and a closing settles them all. If something that would settle a request shares its timestamp, it's instead *in doubt* until it's settled later.

**A wait** runs from one of a case's timestamps to the next. One that begins at a closing is `nobody`'s, or `unknown` if other work shares that timestamp. Any other is the `applicant`'s if a request is out, else `unknown` if one is in doubt, and else the `agency`'s. The lines `waited` and `delay` count waits that have ended, and `waiting` and `pending` count those that open cases are in now.

**A handoff** is a finished wait on the agency that began at one office and ended at another. If several offices share one of the two timestamps, it's `office_unknown`.

DELAYS and HANDOFFS begin by counting the cases whose waits are all listed (`shown`), partly listed, not listed (`left_out`), or that had none (`unaffected`). Their totals always cover every case.

**A round** is an unbroken time in which a case has some request of one topic out or in doubt, so a reminder doesn't restart it. It's `unclear` if any of its requests was in doubt, or if an answer and a closing ended it together. Otherwise it's `answered`, `closed` or still `waiting`.

REQUESTS begins with a line such as `cases total=9 asked=7`, where `asked` counts the cases with any request. Then it lists each marked topic, in alphabetical order. If any activity asks without a topic, those requests come first, as the topic `*`. Any line but `cases` and `topic` is left out if it has nothing to measure.
- `topic`: the cases that were asked for it, and how many of their rounds had each outcome.
- `answered`: how long those rounds took, from their first request.
- `waiting`: how long those have lasted so far. Quick answers come first, so read the two lines together.
- `alone`: the finished waits in which this topic was out, and no other was out or in doubt.
- `shared`, which comes once, at the end: the applicants' other finished waits.

## Limits
- An appealed case can be left `completed`. If a system sends only dates, as midnight, an appeal on the day of the decision seems to come before it. And if the appeal's event is refused, only its sender is told.
- If a case's first request was never sent to us, its round is measured from a reminder, and looks quicker than it was.
- Once a topic has been saved, a version from before topics refuses the data folder. So does one from before `aside`, once that role has been saved.
- All systems share the quotas (see Size), so one faulty system can use them up for the rest.
- FORGET doesn't erase the case from disk at once. It stays in the data folder until the store next rewrites its log.
- WORKFLOW has no time limit, and goes on after its client has left. Meanwhile, another WORKFLOW waits for up to two minutes, and then gets `ERR busy`.

## What's proved, and what's tested
Each rule below is proved of the part of the program that does that job. **That the parts are joined up rightly is only tested:** that every EVENT, MARK and FORGET is passed on to be saved, that WORKFLOW is drawn from all the cases that it counts as shown, and that each wait and each number ends up on the right line of its report.

The proofs trust the storage library, and the one that passes each MARK and FORGET to the task that saves it. They don't show that a request gets a reply, as when memory runs out.

**Proved about events**
- Recording an event adds just that event. One that's sent again or refused changes nothing.
- When saving works, each event that gets `OK` is stored, and a new one is refused only if it's from before 1971 or from the future, or a quota is used up. It's refused as too old exactly when it's new and from before 1971. The replies when saving fails, as on a full disk, are only tested.
- No new event from before 1971 is ever stored.
- Only FORGET removes events. It removes a whole case, and only the one that it names.
- Two cases with the same events are stored alike, whatever order those arrived in.
- Saving a mark sets that one activity's role and topic, and changes no event. EVENT, FORGET and a MARK that there's no room for leave every role and topic alone.
- A connection can send events only after it has signed in, and use any other command only if that was as staff. Signing in as staff needs a token that passed the check against staff's tokens, and likewise for systems.

**Proved about the reports' numbers**
- A case's steps are exactly its events that are neither set aside nor late answers. So two cases that differ only in such events have the same steps, and while nothing is set aside, the steps of a case with no late answer are the whole case. The rest of this list is proved of those steps.
- If a step that isn't an answer comes after all of a case's closings, the case is open, and none of its answers is late.
- A case with no steps is open, has an empty route, and has no waits or rounds.
- A case is completed, partial, unclear or open exactly as described above. In a completed one, each step that isn't a closing is strictly before the last closing.
- DURATIONS: the completion times are those of just the completed cases, from first step to last, and the ages are those of just the open ones that have a step. The counts are exact, and so are the shortest, median, p90 and longest.
- VARIATIONS: each count is the number of cases that took that variation, and they add up to all cases. The n commonest are shown, commonest first, and the cases in the rest are counted as left out.
- WORKFLOW: `no_opening` is exactly the number of cases that lack their opening, as described above. Any other case is left out exactly when it took a rare link, and those shown and left out add up to all cases.
- Each count on a `step`, `either`, `next`, `rework` or `tied` line is right for the cases that the workflow is drawn from, and each of their moves has a link.
- A tie proves no order: behind every `next`, `either` and `rework` link is a stored case in which the second step came straight after the first, at a strictly later time.
- Once any activity is marked `opens`, each `next` and `rework` link, and each order on an `either` line, was taken by a stored case that has its opening.
- A case with steps has one wait from each timestamp to the next, and one more if it's open, and they add up to its whole time.
- Each wait is the applicant's, the agency's, nobody's or `unknown` exactly as described above. So it's the applicant's only while a request is out.
- Answers about other topics never end the applicant's wait for a request that has a topic. While no topic is marked, any answer settles every earlier request.
- A wait is a handoff exactly as described above, so never the applicant's time, and never on the strength of a tie between offices.
- DELAYS and HANDOFFS: each line rightly adds up the cases, waits and time that are put on it. The n that took longest are listed, longest first, and the four counts at the top are exact.
- REQUESTS: each round is found once, with the outcome that's described above, and is counted under its own topic, with its own time. `asked` and each topic's `cases` are exact, and no request's topic is missing from the list.
- A round is timed as an answer only if none of its requests was in doubt, and an answer that fits came strictly later, and strictly before any closing since the round began.
- Each finished wait that's the applicant's is either one topic's `alone` or `shared`, exactly as described above, and no other wait is. Those lines add up their waits rightly too.

**Only tested**
- Whole reports are compared with a plain model, line by line and in order, on generated events, marks (`aside` among them), topics and forgotten cases (src/model.tests). That covers how a report's parts are joined up, the lines' text and order, the means, which other topics are listed, ACTIVITIES and CASE.
- On the same histories, forgetting the cases that have no opening changes only WORKFLOW's first line. On generated histories too, the `alone` and `shared` lines add up to the applicants' `waited` line in DELAYS, and topics don't change VARIATIONS, WORKFLOW or DURATIONS.
- Generated histories also test that a case's further notes and late answers change only ACTIVITIES and CASE's list of events, and that every report comes back with an activity's old mark. Examples test that `aside` survives a restart, and that its events count towards the quotas.
- Simulations test that confirmed events, topics and FORGET survive crashes and disk faults, and that clients can act at once (src/server_tests/).
- Examples test `ERR too_old` in every short batch, on a full disk too, and on data that was saved before there was an earliest time (test/old_data).
- Examples test which marks are refused for their topic, and that data from before there were topics opens with none (test/data_without_topics).
- A few lines are cut off after each of their bytes, to test that only whole ones are carried out, and that the rest gets `ERR cut_off`.
- The demo client's exit code is tested on every short input of a few kinds of line, and on replies that stop after any byte (test/client.py).
- Examples test parsing, gathering events into a batch and wording their replies, checking a token, the default limits and when a connection is closed. Generated times test that parsing keeps their order.
- Examples test the replies when disk, memory or connections run out, when a report has to wait, and when a stranger keeps guessing at a token (src/server_tests/, src/talk.tests and test/load.py).
- The built server is filled to its memory limit, and sent each kind of request about the longest cases, before and after a restart (test/memory.py). It's also tested with 200 callers at once, with staff who are slow to read large reports, and with batches that don't fit.

**Checked on every change,** and not proved: the saved totals of events match the cases.

## Size
The server holds up to ten million events of 1,000 activities. A case may have 1,000 events, and 50 at one timestamp. With a million cases of ten events, it used about 350 MB, restarted in 3 seconds, and made each report in 1 to 6 seconds while it went on answering systems. If those cases all take different routes, VARIATIONS and WORKFLOW need 1.9 GB.

**Give the server at least 32 MB,** whether by `STET_MEMORY` or by its container's limit, and never less than it had when its data was stored. The data may fill three quarters of that. A shortage of memory then costs no request its reply:
- A report that doesn't fit gets `ERR full`. That goes for CASE and ACTIVITIES too.
- A new event gets `ERR full` only if there's no room for it alone, whatever it was sent with. One that's already stored gets `OK duplicate`.
- FORGET works on a full server, however long the case is. If many others are busy there too, it may get `ERR full` or `ERR down`, so send it again.
- The server takes one connection for each MB, so that it has room to answer them all, and tells any more `ERR busy`.

Large ties are the slow input: with 400 cases of twenty 50-way ties, `WORKFLOW 0` took 48 seconds. With the quota full of such cases, `WORKFLOW` took 23 minutes on a busy machine, and the other reports under 5 seconds.

With the quota full of requests and answers about 498 topics, DELAYS took 9 to 16 seconds and REQUESTS 4 to 5, even with every topic out at once in each case. With a million cases of eight steps and two notes, each report took 1 to 6 seconds, whether or not the notes were set aside. slow/largest.sh runs all of these but the one that took 23 minutes.
