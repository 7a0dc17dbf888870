# How Cases Really Move
This server shows an agency how its cases really move, whatever the official flowchart says. The agency's systems send it *events* over TCP. Each event says that an activity happened in a case, at some office and time. Events may arrive late, twice or in any order.

Process staff then ask the server for reports. Those show which steps follow one another, which happen in either order, where cases circle back, and whether the time was spent waiting on applicants or on the agency.

## Try it
Build the server, and start it with one token for a system and one for a member of staff.

    stet build
    export SYSTEM_TOKENS=intake:a-system-token-for-the-demo STAFF_TOKENS=kari:a-staff-token-for-the-demo
    tmp/main --listen 127.0.0.1:7400 --data data

In another terminal, tell it what four activities mean, send it two cases, and ask for two reports. The activities are an application (`søknad`), a request to the applicant (`etterspør`), an answer (`svar`) and a decision (`vedtak`).

    export TOKEN=a-staff-token-for-the-demo
    demo/client.py 127.0.0.1:7400 staff <<END
    MARK søknad opens
    MARK etterspør asks
    MARK svar answers
    MARK vedtak closes
    EVENT a søknad oslo 2026-01-01T09:00:00Z
    EVENT a vedtak oslo 2026-01-05T09:00:00Z
    EVENT b søknad oslo 2026-01-01T09:00:00Z
    EVENT b etterspør oslo 2026-01-03T09:00:00Z
    EVENT b svar oslo 2026-01-13T09:00:00Z
    EVENT b vedtak oslo 2026-01-16T09:00:00Z
    VARIATIONS
    DELAYS 1
    END

The sign-in, the marks and the events each get a line that begins with `OK`. The two reports follow.

    OK 3
    cases total=2 shown=2 left_out=0
    variation cases=1 status=completed route=søknad>vedtak
    variation cases=1 status=completed route=søknad>etterspør>svar>vedtak
    OK 4
    cases total=2 shown=0 partly_shown=1 left_out=1 unaffected=0
    waited on=applicant cases=1 waits=1 time=10d mean=10d
    waited on=agency cases=2 waits=3 time=9d mean=3d
    delay from=etterspør to=svar on=applicant cases=1 waits=1 time=10d mean=10d

The two cases took different routes. They spent ten days waiting on an applicant and nine on the agency, and the longest delay was the wait for the answer.

To see a whole workflow, forget those two cases and load 2,000 made-up ones.

    printf '%s\n' 'FORGET a' 'FORGET b' | demo/client.py 127.0.0.1:7400 staff
    demo/agency.py | demo/client.py 127.0.0.1:7400 staff | sort | uniq -c
    printf '%s\n' WORKFLOW 'VARIATIONS 3' DURATIONS DELAYS HANDOFFS REQUESTS | demo/client.py 127.0.0.1:7400 staff

Among the replies are these lines. Health and income are checked in either order, a quarter of the cases go back to assessment, and Bodø's cases take longest to reach the central office.

    cases total=2000 shown=1983 left_out=17 no_opening=0
    either a=helse b=inntekt a_first=779 b_first=698
    rework from=svar to=vurdering cases=502 times=684
    variation cases=513 status=completed route=søknad>helse>inntekt>vurdering>vedtak
    waited on=applicant cases=520 waits=708 time=9632d1h mean=13d14h30m35s
    handoff from=bodø to=sentral cases=619 waits=619 time=15207d12h mean=24d13h37m42s

## The requests
| Request | What it does |
|-|-|
| `EVENT case activity office time` | Stores an event |
| `MARK activity role [topic]` | Says what an activity means, in past events too. It replaces both the role and the topic |
| `FORGET case` | Removes a case and its events |
| `ACTIVITIES` | Lists the activities, with their roles and any topics |
| `CASE case` | Shows a case's variation and events |
| `VARIATIONS [n]` | Lists the n commonest variations (10 by default) |
| `WORKFLOW [percent]` | Shows the workflow without its rare routes (2 by default, and 0 for all routes) |
| `DURATIONS` | Shows how long completed cases took and, separately, how old the open ones are |
| `DELAYS [n]` | Splits the waiting between applicant and agency, and lists the n places that cost most time |
| `HANDOFFS [n]` | Splits the agency's time between and within offices, and lists the n costliest handoffs |
| `REQUESTS` | Shows, for each topic, how long applicants took to answer, and the waiting that it alone caused |

Staff may send all of these, and a system may send only `EVENT`.

## Marking the activities
An event doesn't say whether a case is finished or who has the next move. So mark the activities first, or every case is open and all of its time is the agency's.

| Role | What it means |
|-|-|
| `opens` | A case begins with this activity |
| `asks` | The agency asks the applicant for something |
| `answers` | The applicant answers, or the agency stops waiting for that |
| `closes` | A case ends with this activity. Any step after it reopens the case |
| `aside` | The activity isn't a step at all |
| `work` | The activity is an ordinary step, as it is until you mark it |

**Set notes and calls aside,** as in `MARK notat aside`. Their events are still stored, count towards the quotas, and show in ACTIVITIES and CASE's list of events. But they aren't steps, so they're in no route, tie, wait or handoff, and neither open nor reopen a case. Give the activity its old mark back, with any topic, and every report is as if it had never been set aside.

**Set housekeeping aside too,** as in `MARK arkiv aside`. A case's time runs to its last step, so if archiving were marked `closes`, a case that was decided in 4 days and archived months later would have taken all those months. Left as `work`, archiving would reopen the case.

**Give topics to requests that can be out together,** as in `MARK be_lege asks lege` and `MARK lege_inn answers lege`. A topic is a name, and says what's asked for or supplied. It's optional, and after any role but `asks` and `answers` it gets `ERR bad_topic`. The price is that if an answer is missing, came before its request or has a misspelt topic, the time stays the applicant's until something else settles that request.

## Reading the reports
The reports go by a case's *steps*, which are its events that are neither set aside nor [late answers](#late-answers-and-cases-with-no-steps). Steps that share a timestamp are a *tie*, and the server never assumes that one of them came first.

### VARIATIONS and CASE
A *variation* is a route, such as `søknad>helse+inntekt>vedtak`, together with a status. The steps of a tie are joined by `+`, in alphabetical order. The status goes by what happened at the case's latest timestamp.
- It's `completed` if all of that closes the case, and the case was opened at its first timestamp.
- It's `partial` if all of that closes the case, but its opening is missing, so we don't know how long it took.
- It's `unclear` if only some of that closes the case, so other work may have come after.
- It's `open` if none of that closes the case.

### WORKFLOW
The first line, such as `cases total=100 shown=93 left_out=7 no_opening=5`, says how many cases the workflow is drawn from. The other lines count only those.
- A `step` line says how many cases took the step, started with it, ended with it, stand at it now, and repeated it.
- A `next` line counts the cases that went straight from one step to the other, unless the steps are parallel or that move was rework. The steps of a tie are each linked to the steps before and after, and never to each other.
- An `either` line shows two parallel steps. The first time that they took these steps, some cases went straight from a to b, and others from b to a.
- A `rework` line counts the cases that took a step twice in a row, or went back to one that they first took before the one they were leaving. Between parallel steps, a move counts only if the case has then taken the second more often than the first.
- A `tied` line counts the cases in which the steps shared a timestamp, which shows neither an order nor that they're parallel.

The workflow leaves out two kinds of case, and `left_out` counts both.
- Once any activity is marked `opens`, it leaves out every case that wasn't opened at its first timestamp, whatever its status and even in `WORKFLOW 0`. `no_opening` counts these. Such a case may be first seen inside a loop, which would be drawn backwards. The price is that a case with any step before its opening is left out too.
- Of the remaining cases, it leaves out each that took a rare link, which is a first step or a move from one step to the next that less than `percent` of the remaining cases took.

### DURATIONS
The `completed` line gives the shortest, median, 90th-percentile (`p90`) and longest times that completed cases took, from first step to last. The `open` line gives the ages of the open cases. Quick cases finish first, so read the two lines together. Unclear and partial cases are only counted.

### DELAYS and HANDOFFS
A request to the applicant is *out* until it's settled. An answer settles each earlier request in its case, unless both have topics and those differ, and a closing settles them all. If something that would settle a request shares its timestamp, the request is instead *in doubt* until it's settled later.

A *wait* runs from one of a case's timestamps to the next. One that begins at a closing is `nobody`'s, or `unknown` if other work shares that timestamp. Any other is the `applicant`'s if a request is out, even while the agency works on. Otherwise it's `unknown` if a request is in doubt, and the `agency`'s if none is. In DELAYS, the lines `waited` and `delay` count waits that have ended, and `waiting` and `pending` count those that open cases are in now.

A *handoff* is a finished wait on the agency that began at one office and ended at another. If several offices share one of the two timestamps, HANDOFFS counts the wait as `office_unknown`.

Both reports begin by counting the cases whose waits are all listed (`shown`), partly listed, not listed (`left_out`), or that had none (`unaffected`). Their totals always cover every case.

### REQUESTS
A *round* is an unbroken time in which a case has some request of one topic out or in doubt, so a reminder doesn't restart it. It's `unclear` if any of its requests was in doubt, or if an answer that fits it and a closing ended it together. Otherwise it's `answered`, `closed` or still `waiting`.

The first line is like `cases total=9 asked=7`, where `asked` counts the cases with any request. Then each marked topic is listed in alphabetical order, even if only an answer has it, so a misspelt one shows. If any activity is marked `asks` without a topic, those requests come first, as the topic `*`. Any line but `cases` and `topic` is left out if it has nothing to measure.
- A `topic` line counts the cases that were asked for it, and how many of their rounds had each outcome.
- An `answered` line says how long those rounds took, from their first request.
- A `waiting` line says how long those have lasted so far. Quick answers come first, so read the two lines together.
- An `alone` line adds up the finished waits in which this topic was out, and no other was out or in doubt.
- The `shared` line, which comes once at the end, adds up the applicants' other finished waits.

### Late answers, and cases with no steps
A letter that comes after the decision doesn't reopen the case. An answer is *late*, whatever its topic, if every step at some earlier timestamp closes the case, and every step after that timestamp is an answer. The reports treat it like an event that's set aside, so it's only in ACTIVITIES and CASE's list of events. Once any other kind of step comes after that closing, those answers are steps again. The price is that a late answer that needs work shows no waiting until the agency takes a step.

A case with no steps, such as one that has had only a call so far, is still counted in every report. It's `open`, its route is empty (`route=`), and it has no opening, no waits and no age. If there are any, the `open` line of DURATIONS ends with their number, as in `no_steps=2`. They're among its `cases`, and its times are those of the others.

## Connecting a system
A connection begins with `AUTH system TOKEN` or `AUTH staff TOKEN`. Each request is a line of UTF-8 words. The reply is `OK …` or `ERR reason explanation`, and a report is `OK n` followed by n lines. You can send many requests without waiting, as long as you read the replies meanwhile.

A name is up to 100 bytes of letters, digits and `_ - . / :`. A time is in RFC 3339, such as `2026-03-01T09:30:00+01:00`.

An event gets `OK new` once it's on disk, or `OK duplicate` if it was there already. After `ERR down` or no reply, send it again. After `ERR full`, send it again once there's room.

**A new event needs a believable time.** One that's more than five minutes ahead of the server's clock gets `ERR future`, so that a planned closing can't complete an open case. One from before `1971-01-01T00:00:00Z` gets `ERR too_old`, even if a quota is used up too, since systems send such times when they have no date. A wrong date after that can't be told from a true one. An older event that's already stored stays in the reports, and gets `OK duplicate`, until its case is forgotten.

**Every line needs its line ending.** If you've signed in, and close your side or go silent for ten minutes partway through a line, it isn't carried out, since `FORGET 12` may be the start of `FORGET 123`. After the earlier replies you get `ERR cut_off`, and the connection is closed.

demo/client.py ends its input's last line if need be. If any line gets no whole reply, it says so on standard error and exits with 1. An `ERR` is a reply, so look for those in its output.

## Running the server
For real use, make each token from 16 random bytes. `SYSTEM_TOKENS` and `STAFF_TOKENS` each take `name:token` pairs, separated by commas. There's no TLS, and guesses at a token aren't limited from a private address, so keep the server on a trusted network or behind a tunnel.

**Give the server at least 32 MB,** whether by `STET_MEMORY` or by its container's limit, and never less than it had when its data was stored. The data may fill three quarters of that. A shortage of memory then costs no request its reply.
- A report that doesn't fit gets `ERR full`. That goes for CASE and ACTIVITIES too.
- A new event gets `ERR full` only if there's no room for it alone, whatever it was sent with. One that's already stored gets `OK duplicate`.
- FORGET works on a full server, however long the case is. If many others are busy there too, it may get `ERR full` or `ERR down`, so send it again.
- The server takes one connection for each MB, so that it has room to answer them all, and tells any more `ERR busy`.

| Exit code | Why the server exited |
|-|-|
| 0 | It was stopped by SIGTERM or SIGINT, and shut down cleanly |
| 1 | It failed in a way that isn't listed here, as when its port is in use |
| 2 | A setting is bad, such as a missing token, or this version can't keep the data that it found |
| 3 | Another server is using the data folder |
| 4 | The data is damaged |
| 101 | It hit a bug outside any connection |
| 102 | It ran out of memory |
| 143 | It was stopped in the middle of a write |

## Limits
### What the reports can get wrong
- Case numbers must be unique across systems, or two cases become one.
- A second application under the same number makes one case, whose duration includes the time for which it was closed.
- `either` finds only steps that came straight after each other in both orders, and not whole branches that swap.
- Rejoining a route is rework. So after an appeal, a new review that leads to a second decision shows as rework from review to decision.
- A date that's sent as midnight comes before that day's other events, and doesn't tie with them. So an appeal on the day of the decision can seem to come before it, and leave the case `completed`.
- Only its sender is told of an event that's refused, and its case stays as it was. That too can leave an appealed case `completed`.
- If a case's first request was never sent to us, its round is measured from a reminder, and looks quicker than it was.

### The stored data
- The server holds up to ten million events of 1,000 activities. A case may have 1,000 events, and 50 at one timestamp. All systems share these quotas, so one faulty system can use them up for the rest.
- FORGET takes a case out of the reports at once, but it stays in the data folder until the store next rewrites its log.
- Once a topic has been saved, a version from before topics refuses the data folder. So does one from before `aside`, once that role has been saved.

### Time and memory
With a million cases of ten events, the server used about 350 MB, restarted in 3 seconds, and made each report in 1 to 6 seconds while it went on answering systems. If those cases all take different routes, VARIATIONS and WORKFLOW need 1.9 GB. Setting two events of each case aside made no report much slower.

Long cases cost more. 64 MB held 2 million events as cases of 10 to 40, but 420,000 as cases of 60. Sent in time order, 200,000 events took 1.4 seconds as cases of ten. As cases of 1,000, they took 35 seconds and wrote over 3 GB.

Many topics slow DELAYS down. With the quota full of requests and answers about 498 topics, it took 9 to 16 seconds and REQUESTS 4 to 5, even with every topic out at once in each case.

Large ties are the slowest input. With 400 cases of twenty 50-way ties, `WORKFLOW 0` took 48 seconds. With the quota full of such cases, `WORKFLOW` took 23 minutes on a busy machine, and the other reports under 5 seconds. WORKFLOW has no time limit, and goes on after its client has left. Meanwhile, another WORKFLOW waits for up to two minutes, and then gets `ERR busy`.

## What's proved, and what's only tested
A rule that's proved holds for every input, and one that's tested held for the inputs that were tried. Each proof is about the part of the program that does that job. **That the parts are joined up rightly is only tested.** That includes passing every EVENT, MARK and FORGET on to be saved, drawing WORKFLOW from all the cases that it counts as shown, and putting each wait and each number on the right line of its report.

The proofs trust the storage library, and the library that passes each MARK and FORGET to the task that saves it. They don't show that a request gets a reply.

### Your events and marks are kept
These rules are proved.
- Recording an event adds just that event. One that's sent again or refused changes nothing, and two cases with the same events are stored alike, whatever order those arrived in.
- When saving works, each event that gets `OK` is stored, and a new one is refused only if it's from before 1971 or from the future, or a quota is used up. It's refused as too old exactly when it's new and from before 1971. No new event from before 1971 is ever stored.
- Only FORGET removes events. It removes a whole case, and only the one that it names.
- Saving a mark sets that one activity's role and topic, and changes no event. EVENT, FORGET and a MARK that there's no room for leave every role and topic alone.

It's only tested that confirmed events, marks and FORGET survive crashes and disk faults, that clients can act at once, and that data from earlier versions still opens. So are the replies when saving fails, as on a full disk, and the parsing of names, times and marks. That the saved totals of events match the cases isn't proved, but is checked on every change.

### Only those with a token get in
It's proved that a connection can send events only after it has signed in, and use any other command only if that was as staff. Signing in as staff needs a token that passed the check against staff's tokens, and likewise for systems.

That check itself is only tested, and so is turning away a stranger who keeps guessing.

### Every request gets its reply
None of this is proved. Tests cut lines off after each of their bytes, use up the disk and the connections, and make reports wait for their turn. They fill the built server to its memory limit, and send it each kind of request about the longest cases, before and after a restart. They also try 200 callers at once, staff who are slow to read large reports, and batches that don't fit. The exit codes 0 to 4 and the demo client's are tested, and the rest come from Stet's documentation.

### The reports go by the right steps, and never take a tie for an order
These rules are proved.
- A case's steps are exactly its events that are neither set aside nor late answers, so two cases that differ only in such events have the same steps. The rules below are proved of those steps.
- If a step that isn't an answer comes after all of a case's closings, the case is open, and none of its answers is late.
- Behind every `next`, `either` and `rework` link is a stored case in which the second step came straight after the first, at a strictly later time. Once any activity is marked `opens`, that case has its opening.

It's only tested that every report comes back when an activity that was set aside gets its old mark.

### An open case is never counted as a completion
These rules are proved.
- A case is completed, partial, unclear or open exactly as described above. In a completed one, each step that isn't a closing is strictly before the last closing.
- A case with no steps is open, has an empty route, and has no waits or rounds.
- In DURATIONS, the completion times are those of just the completed cases, from first step to last, and the ages are those of just the open ones that have a step. The counts are exact, and so are the shortest, median, p90 and longest.

### Every case is counted, and a view says how many it leaves out
These rules are proved.
- In VARIATIONS, each count is the number of cases that took that variation, and they add up to all cases. The n commonest are shown, commonest first, and the cases in the rest are counted as left out.
- In WORKFLOW, `no_opening` is exactly the number of cases that lack their opening. Any other case is left out exactly when it took a rare link, and those shown and left out add up to all cases.
- Each count on a `step`, `either`, `next`, `rework` or `tied` line is right for the cases that the workflow is drawn from, and each of their moves has a link.
- In DELAYS and HANDOFFS, each line rightly adds up the cases, waits and time that are put on it. The n that took longest are listed, longest first, and the four counts at the top are exact.

It's only tested that forgetting the cases with no opening changes nothing in WORKFLOW but its first line.

### Time is blamed on the right party
These rules are proved.
- A case with steps has one wait from each timestamp to the next, and one more if it's open, and they add up to its whole time.
- Each wait is the applicant's, the agency's, nobody's or `unknown` exactly as described above. So it's the applicant's only while a request is out.
- Answers about other topics never end the applicant's wait for a request that has a topic. While no topic is marked, any answer settles every earlier request.
- A wait is a handoff exactly as described above, so never the applicant's time, and never on the strength of a tie between offices.
- In REQUESTS, each round is found once, with the outcome that's described above, and is counted under its own topic, with its own time. `asked` and each topic's `cases` are exact, and no request's topic is missing from the list.
- A round is timed as an answer only if none of its requests was in doubt, and an answer that fits came strictly later, and strictly before any closing since the round began.
- Each finished wait that's the applicant's is either one topic's `alone` or `shared`, exactly as described above, and no other wait is. Those lines add up their waits rightly too.

It's only tested that the `alone` and `shared` lines add up to the applicants' `waited` line in DELAYS, and that topics don't change VARIATIONS, WORKFLOW or DURATIONS.

### The reports print what was worked out
This is only tested. Whole reports are compared with a plain model, line by line, on generated events, marks, topics and forgotten cases. That covers the lines' text and order, the means, which topics are listed, ACTIVITIES and CASE.

## Finding your way in the code
| To see | Read |
|-|-|
| How a connection is handled | src/talk.stet, src/access.stet and src/protocol.stet |
| How events, marks and FORGET are saved | src/intake.stet, src/writer.stet and src/state.stet |
| Which events are steps, and how a report visits each case | src/steps.stet and src/walk.stet |
| How each report is worded, and which module works it out | src/reports.stet |
| The lemmas that the proofs use | src/proofs/ |
| Examples of each report, and the plain model | src/report_tests/ and src/model.tests |
| Tests of the whole server, on a simulated network and disk | src/server_tests/ |
| Tests of the built server, and its largest inputs | test/ and slow/largest.sh |

A change has to pass `stet prove --thorough`, and then `stet test --thorough --scripts`. NOTES.md has the rules that must always hold, and the small ones that this page leaves out.
