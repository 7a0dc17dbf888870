// Compares the reports with a slow model that's written from README.md. The model works on a plain
// list of events and marks, and calls none of the server's code.
import random
import ./protocol
import ./reports
import ./samples
import ./state { State }
import ./timeline { Event, Work }

// With so few values, generated events often tie, repeat and share a route.
type CaseNumber = Int where 8 <= it <= 31  // 10 is alphabetically before 9.
type Day = Int where 0 <= it <= 5
type Activity = answer | ask | check | decide | receive
type Office = north | south
type Mark = work | opens | asks | answers | closes | aside
type Subject = income | medical | rent

data Sent { case: CaseNumber, day: Day, activity: Activity, office: Office }

type Action = send(Sent) | mark(Activity, Mark, Subject?) | forget(CaseNumber)

// A history begins with the usual marks and a log of events, so that its actions have something to
// change.
data History { log: List<Sent>, actions: List<Action> }

const today = 100

const usual_marks: List<Action> = [
  :mark(:receive, :opens, none),
  :mark(:ask, :asks, none),
  :mark(:answer, :answers, none),
  :mark(:decide, :closes, none),
]

// Only four case numbers are used, so that even a short history has cases of several events.
fn History.all_actions(self) -> List<Action> {
  actions = usual_marks + @log.map(sent => Action.send(sent)) + @actions
  actions.map(action => match action {
    :send(sent) => Action.send(Sent { ..sent, case: 8 + sent.case % 4 })
    :forget(case) => :forget(8 + case % 4)
    :mark(_, _, _) => action
  })
}

fn state_after(actions: [Action]) -> State {
  var state = State.new()
  for action in actions {
    match action {
      :send(sent) => {
        work = Work { activity: sent.activity.name, office: sent.office.name }
        event = Event { at: samples.first_day + sent.day * 24h, work }
        _ = state.record("{sent.case}", event, samples.now)
      }
      :mark(activity, mark, subject) => {
        line = "MARK {activity.name} {mark.name} {subject?.name else ""}"
        if protocol.parse(line) is :command(:mark(name, role, topic)) {
          state.mark(name, role, topic)
        }
      }
      :forget(case) => if state.cases.has("{case}") { state.forget("{case}") }
    }
  }

  state
}

fn report(state: State, request: Str) -> List<Text> {
  :query(query) = protocol.parse(request) else panic("that isn't a query")
  reports.run(state, query, samples.now)
}

// ## The model

data Agency {
  events: List<Sent> = [],
  marks: List<Mark> = List.filled(Activity.all.size, Mark.work),
  topics: List<Subject?> = List.filled(Activity.all.size, none),
}

fn Agency.apply(edit self, action: Action) {
  match action {
    :send(sent) => @events.push_unique(sent)
    :mark(activity, mark, topic) => if topic is none or mark is :asks | :answers {
      @marks[Int(activity)] = mark
      @topics[Int(activity)] = topic
    }
    :forget(case) => @events.retain(sent => sent.case != case)
  }
}

fn agency_after(actions: [Action]) -> Agency {
  var agency = Agency {}
  for action in actions { agency.apply(action) }
  agency
}

// `log` has all of its events, and `events` has those that aren't set aside or late.
data Case {
  number: CaseNumber,
  log: List<Sent>,
  events: List<Sent>,
  marks: List<Mark>,
  topics: List<Subject?>,
}

// The cases, in alphabetical order of their numbers. Whatever ranks equally stays in this order.
fn Agency.cases(self) -> List<Case> {
  by_number = @events.group_by(sent => sent.case)
  cases = by_number.map((number, log) => {
    events = log.filter(sent => @marks[Int(sent.activity)] is not :aside)
    Case { number, log, events, marks: @marks, topics: @topics }.without_late_answers()
  })

  cases.sorted_by(case => "{case.number}")
}

fn Case.without_late_answers(self) -> Case {
  closings = @days().filter(day => {
    @marks_on(day).all(mark => mark is :closes)
      and @events.all(sent => sent.day <= day or @mark_of(sent) is :answers)
  })

  Case { ..self, events: @events.filter(sent => not closings.any(day => day < sent.day)) }
}

fn Agency.activity_lines(self) -> List<Text> {
  Activity.all.filter_map(activity => {
    (mark, events) = (@marks[Int(activity)], @events.count(sent => sent.activity == activity))
    if mark is :work and events == 0 { return none }
    ending = if @topics[Int(activity)] is some(topic) { " topic={topic.name}" } else { "" }
    "activity name={activity.name} role={mark.name} events={events}{ending}"
  })
}

fn Case.lines(self) -> List<Text> {
  var lines: List<Text> = ["case number={@number} {@variation()}"]
  for sent in @log.sorted_by(sent => (Int(sent.day), sent.activity.name, sent.office.name)) {
    at = "2026-01-0{sent.day + 1}T00:00:00.000Z"
    lines.push("event at={at} activity={sent.activity.name} office={sent.office.name}")
  }

  lines
}

fn Case.days(self) -> List<Int> { Set.of(@events.map(sent => Int(sent.day))).keys().sorted() }

// A case with no steps gets a day on which nothing happened.
fn Case.first_day(self) -> Int { @days().first() else today }
fn Case.last_day(self) -> Int { @days().last() else today }

fn Case.days_of(self, activity: Activity) -> List<Int> {
  @days().filter(day => @did(activity, day))
}

fn Case.did(self, activity: Activity, day: Int) -> Bool {
  @events.any(sent => sent.day == day and sent.activity == activity)
}

fn Case.on(self, day: Int) -> List<Activity> {
  Activity.all.filter(activity => @did(activity, day))
}

fn Case.offices_on(self, day: Int) -> List<Office> {
  Office.all.filter(office => @events.any(sent => sent.day == day and sent.office == office))
}

fn Case.marks_on(self, day: Int) -> List<Mark> { @on(day).map(activity => @marks[Int(activity)]) }

fn Case.status(self) -> Str {
  last = @marks_on(@last_day())
  if not last.has(:closes) { return "open" }
  if last.any(mark => mark is not :closes) { return "unclear" }
  if @marks_on(@first_day()).has(:opens) { "completed" } else { "partial" }
}

fn Case.stage(self, day: Int) -> Text { @on(day).map(activity => activity.name).join("+") }

fn Case.variation(self) -> Text {
  "status={@status()} route={@days().map(day => @stage(day)).join(">")}"
}

// Each pair of days on which something happened, with nothing between them.
fn Case.gaps(self) -> List<(Int, Int)> {
  days = @days()
  if days.is_empty() { return [] }
  List.filled_by(days.size - 1, i => (days[i], days[i + 1]))
}

fn Case.gaps_from(self, a: Activity, b: Activity) -> List<(Int, Int)> {
  @gaps().filter(((before, after)) => @did(a, before) and @did(b, after))
}

fn Case.lacks_opening(self) -> Bool {
  @marks.has(:opens) and not @marks_on(@first_day()).has(:opens)
}

fn Case.began_with(self, a: Activity, b: Activity) -> Bool {
  @gaps_from(a, b).any(gap => gap == (@days_of(a)[0], @days_of(b)[0]))
}

fn Case.times_by(self, activity: Activity, day: Int) -> Int {
  @days_of(activity).count(each => each <= day)
}

fn Case.party_after(self, day: Int) -> Str {
  if @marks_on(day).has(:closes) {
    return if @marks_on(day).all(mark => mark is :closes) { "nobody" } else { "unknown" }
  }

  if @requests().any(request => @is_out(request, day)) { return "applicant" }
  if @requests().any(request => @is_unsettled(request, day)) { "unknown" } else { "agency" }
}

fn Case.mark_of(self, sent: Sent) -> Mark { @marks[Int(sent.activity)] }
fn Case.topic_of(self, sent: Sent) -> Str { @topics[Int(sent.activity)]?.name else "*" }
fn Case.requests(self) -> List<Sent> { @events.filter(sent => @mark_of(sent) is :asks) }

fn Case.would_settle(self, sent: Sent, request: Sent) -> Bool {
  (given, wanted) = (@topic_of(sent), @topic_of(request))
  is_about_another = given != "*" and wanted != "*" and given != wanted
  @mark_of(sent) is :closes or (@mark_of(sent) is :answers and not is_about_another)
}

fn Case.is_in_doubt(self, request: Sent) -> Bool {
  @events.any(sent => sent.day == request.day and @would_settle(sent, request))
}

// Whether the request is out or in doubt after that day.
fn Case.is_unsettled(self, request: Sent, day: Int) -> Bool {
  request.day <= day
    and not @events.any(sent => request.day < sent.day <= day and @would_settle(sent, request))
}

fn Case.is_out(self, request: Sent, day: Int) -> Bool {
  @is_unsettled(request, day) and not @is_in_doubt(request)
}

fn Case.holdup_after(self, day: Int) -> Text {
  unsettled = @requests().filter(request => @is_unsettled(request, day))
  for request in unsettled {
    topic = @topic_of(request)
    if @is_out(request, day) and unsettled.all(other => @topic_of(other) == topic) {
      return "alone topic={topic}"
    }
  }

  "shared"
}

fn has_rare_link(case: Case, cases: [Case], percent: Int) -> Bool {
  Activity.all.any(a => {
    starters = cases.count(other => other.did(a, other.first_day()))
    (case.did(a, case.first_day()) and starters * 100 < percent * cases.size)
      or Activity.all.any(b => {
        takers = cases.count(other => other.gaps_from(a, b).size > 0)
        case.gaps_from(a, b).size > 0 and takers * 100 < percent * cases.size
      })
  })
}

// The steps that were taken, by the mean number of a case's timestamps that came before them.
fn steps_in(cases: [Case]) -> List<Activity> {
  taken = Activity.all.filter(step => cases.any(case => case.days_of(step).size > 0))
  taken.sorted_by(step => {
    takers = cases.filter(case => case.days_of(step).size > 0)
    earlier = takers.sum(case => case.days().count(day => day < case.days_of(step)[0]))
    (F64(earlier) / F64(takers.size), step.name)
  })
}

fn step_line(step: Activity, cases: [Case]) -> Text {
  takers = cases.count(case => case.days_of(step).size > 0)
  starts = cases.count(case => case.did(step, case.first_day()))
  finishers = cases.filter(case => case.did(step, case.last_day()))
  ends = finishers.count(case => case.status() is "completed" | "partial")
  stands = finishers.count(case => case.status() is "open" | "unclear")
  repeats = cases.count(case => case.days_of(step).size > 1)
  "step name={step.name} cases={takers} starts={starts} ends={ends} stands={stands} repeats={repeats}"
}

fn relations_between(
  a: Activity,
  b: Activity,
  is_a_listed_first: Bool,
  cases: [Case],
) -> List<Text> {
  is_parallel =
    cases.any(case => case.began_with(a, b)) and cases.any(case => case.began_with(b, a))
  var lines = List<Text>()
  if is_parallel and is_a_listed_first {
    a_first = cases.count(case => case.began_with(a, b))
    b_first = cases.count(case => case.began_with(b, a))
    lines.push("either a={a.name} b={b.name} a_first={a_first} b_first={b_first}")
  }

  rework = cases.map(case => case.gaps_from(a, b).count(((before, after)) => {
    if is_parallel { return case.times_by(b, after) > case.times_by(a, before) }
    a == b or case.days_of(b)[0] < case.days_of(a)[0]
  }))

  onward = List.filled_by(cases.size, i => cases[i].gaps_from(a, b).size - rework[i])
  ties = cases.map(case => case.days_of(a).count(day => case.did(b, day)))
  lines += usage_line("rework from={a.name} to={b.name}", rework)
  if not is_parallel {
    lines += usage_line("next from={a.name} to={b.name}", onward)
  }

  if a.name < b.name { lines += usage_line("tied a={a.name} b={b.name}", ties) }
  lines
}

fn usage_line(start: Str, times: [Int]) -> List<Text> {
  if times.sum() == 0 { return [] }
  ["{start} cases={times.count(count => count > 0)} times={times.sum()}"]
}

fn coverage_line(total: Int, shown: Int) -> Text {
  "cases total={total} shown={shown} left_out={total - shown}"
}

fn workflow_of(cases: [Case], percent: Int) -> List<Text> {
  remaining = cases.filter(case => not case.lacks_opening())
  kept = remaining.filter(case => not has_rare_link(case, remaining, percent))
  steps = steps_in(kept)
  var links = List<Text>()
  for i, a in steps {
    for j, b in steps {
      links += relations_between(a, b, is_a_listed_first: i < j, kept)
    }
  }

  no_opening = cases.count(case => case.lacks_opening())
  var lines: List<Text> = ["{coverage_line(cases.size, shown: kept.size)} no_opening={no_opening}"]
  lines += steps.map(step => step_line(step, kept))
  for kind in ["either", "next", "rework", "tied"] {
    lines += links.filter(line => line.starts_with(kind))
  }

  lines
}

fn variations_of(cases: [Case], limit: Int) -> List<Text> {
  groups = cases.group_by(case => case.variation()).values().sorted_by(members => -members.size)
  shown = groups.first_items(limit)
  var lines: List<Text> = [coverage_line(cases.size, shown: shown.sum(members => members.size))]
  lines + shown.map(members => "variation cases={members.size} {members[0].variation()}")
}

fn seconds_text(seconds: Int) -> Text {
  parts = [
    (seconds / 86_400, "d"),
    (seconds / 3_600 % 24, "h"),
    (seconds / 60 % 60, "m"),
    (seconds % 60, "s"),
  ]
  if seconds == 0 { return "0s" }
  parts.filter(part => part.0 > 0).map(part => "{part.0}{part.1}").join("")
}

fn days_text(days: Int) -> Text { seconds_text(days * 86_400) }

fn with_spread(start: Str, times: [Int], suffix: Str) -> Text {
  var line = "{start}"
  for (key, percent) in [("shortest", 0), ("median", 50), ("p90", 90), ("longest", 100)] {
    enough = times.filter(time => times.count(other => other <= time) * 100 >= percent * times.size)
    if enough.min() is some(days) { line.add(" {key}{suffix}={days_text(days)}") }
  }

  line
}

fn durations_of(cases: [Case]) -> List<Text> {
  completed = cases.filter(case => case.status() == "completed")
  open = cases.filter(case => case.status() == "open")
  times = completed.map(case => case.last_day() - case.first_day())
  ages = open.filter(case => case.events.size > 0).map(case => today - case.first_day())
  no_steps = cases.count(case => case.events.is_empty())
  ending = if no_steps == 0 { "" } else { " no_steps={no_steps}" }
  [
    with_spread("completed cases={completed.size}", times, ""),
    with_spread("open cases={open.size}", ages, "_so_far") + ending,
    "unclear cases={cases.count(case => case.status() == "unclear")}",
    "partial cases={cases.count(case => case.status() == "partial")}",
  ]
}

// A wait, as the start of a line that counts it.
data Counted { line: Text, days: Int }

// Each of a case's waits, once for each line of DELAYS, HANDOFFS and REQUESTS that counts it.
fn Case.waits(self) -> List<Counted> {
  var found = List<Counted>()
  for (before, after) in @gaps() {
    party = @party_after(before)
    var lines: List<Text> = ["waited on={party}"]
    if party != "nobody" {
      lines.push("delay from={@stage(before)} to={@stage(after)} on={party}")
    }

    if party == "applicant" { lines.push(@holdup_after(before)) }
    if party == "agency" {
      match (@offices_on(before), @offices_on(after)) {
        ([from], [to]) if from == to => lines.push("within_office")
        ([from], [to]) => lines += ["between_offices", "handoff from={from.name} to={to.name}"]
        else => lines.push("office_unknown")
      }
    }

    for line in lines { found.push(Counted { line, days: after - before }) }
  }

  if @status() == "open" and @events.size > 0 {
    (party, days) = (@party_after(@last_day()), today - @last_day())
    found.push(Counted { line: "waiting on={party}", days })
    found.push(Counted { line: "pending after={@stage(@last_day())} on={party}", days })
  }

  found
}

// `totals` are the lines that cover every case, and `kinds` are the kinds of line that are ranked.
fn ranking_of(cases: [Case], totals: [Text], kinds: [Str], limit: Int) -> List<Text> {
  waits = cases.map(case => case.waits())
  by_line = waits.flat_map(own => own).group_by(wait => wait.line)
  places = by_line.keys().filter(line => kinds.has(line.cut(' ').0))
  ranked = places.sorted_by(line => -by_line[line].sum(wait => wait.days))
  (listed, hidden) = (ranked.first_items(limit), ranked[min(limit, ranked.size)..])

  // For each case, whether it waited at a listed place, and whether it waited at a hidden one.
  seen = waits.map(own => {
    (own.any(wait => listed.has(wait.line)), own.any(wait => hidden.has(wait.line)))
  })

  counts = [
    ("shown", (true, false)),
    ("partly_shown", (true, true)),
    ("left_out", (false, true)),
    ("unaffected", (false, false)),
  ].map(((key, kind)) => "{key}={seen.count(each => each == kind)}")
  var lines: List<Text> = ["cases total={cases.size} {counts.join(" ")}"]
  for line in totals + listed {
    all = by_line.get(line) else continue
    count = waits.count(own => own.any(wait => wait.line == line))
    days = all.sum(wait => wait.days)
    times = "time={days_text(days)} mean={seconds_text(days * 86_400 / all.size)}"
    lines.push("{line} cases={count} waits={all.size} {times}")
  }

  lines
}

fn delays_of(cases: [Case], limit: Int) -> List<Text> {
  totals = ["waited", "waiting"].flat_map(kind => {
    ["applicant", "agency", "unknown", "nobody"].map(party => "{kind} on={party}")
  })

  ranking_of(cases, totals, ["delay", "pending"], limit)
}

fn handoffs_of(cases: [Case], limit: Int) -> List<Text> {
  ranking_of(cases, ["between_offices", "office_unknown", "within_office"], ["handoff"], limit)
}

fn Case.requests_for(self, topic: Str) -> List<Sent> {
  @requests().filter(request => @topic_of(request) == topic)
}

// How each of the topic's rounds went, and its days.
fn Case.rounds_of(self, topic: Str) -> List<(Text, Int)> {
  requests = @requests_for(topic)
  runs = @days().split_where(day => not requests.any(request => @is_unsettled(request, day)))
  runs.filter(days => days.size > 0).map(days => {
    own = requests.filter(request => days.has(request.day))
    end = @days().filter(day => days.all(earlier => earlier < day)).min()
    enders = @events.filter(sent => end == Int(sent.day) and @would_settle(sent, own[0]))
    is_answered = enders.any(sent => @mark_of(sent) is :answers)
    is_closed = enders.any(sent => @mark_of(sent) is :closes)
    length = (end else today) - days[0]
    if own.any(request => @is_in_doubt(request)) or (is_answered and is_closed) {
      return ("unclear", length)
    }

    (if is_answered { "answered" } else if is_closed { "closed" } else { "waiting" }, length)
  })
}

fn Agency.topic_names(self) -> List<Text> {
  var names = List<Text>()
  if Activity.all.any(
    activity => @marks[Int(activity)] is :asks and @topics[Int(activity)] is none
  ) {
    names.push("*")
  }

  for subject in Subject.all {
    if @topics.has(subject) { names.push(subject.name) }
  }

  names
}

fn days_with(outcome: Str, rounds: [(Text, Int)]) -> List<Int> {
  rounds.filter(round => round.0 == outcome).map(round => round.1)
}

fn requests_of(cases: [Case], topics: [Text]) -> List<Text> {
  asked = cases.count(case => case.requests().size > 0)
  var lines: List<Text> = ["cases total={cases.size} asked={asked}"]
  for topic in topics {
    rounds = cases.flat_map(case => case.rounds_of(topic))
    counts = ["answered", "closed", "waiting", "unclear"].map(outcome => {
      "{outcome}={days_with(outcome, rounds).size}"
    })

    asked_for_it = cases.count(case => case.requests_for(topic).size > 0)
    lines.push("topic name={topic} cases={asked_for_it} {counts.join(" ")}")
    for (outcome, suffix) in [("answered", ""), ("waiting", "_so_far")] {
      times = days_with(outcome, rounds)
      if times.size > 0 {
        lines.push(with_spread("{outcome} topic={topic}", times, suffix))
      }
    }

    lines += holdup_line("alone topic={topic}", cases)
  }

  lines + holdup_line("shared", cases)
}

fn holdup_line(line: Str, cases: [Case]) -> List<Text> {
  waits = cases.map(case => case.waits().filter(wait => wait.line == line))
  (count, days) = (waits.sum(own => own.size), waits.sum(own => own.sum(wait => wait.days)))
  if count == 0 { return [] }
  times = "time={days_text(days)} mean={seconds_text(days * 86_400 / count)}"
  ["{line} cases={waits.count(own => own.size > 0)} waits={count} {times}"]
}

// Requests for every report, each with the lines that it should give.
fn Agency.reports(self) -> List<(Text, List<Text>)> {
  cases = @cases()
  var all: List<(Text, List<Text>)> = [
    ("ACTIVITIES", @activity_lines()),
    ("DURATIONS", durations_of(cases)),
    ("REQUESTS", requests_of(cases, @topic_names())),
  ]
  for case in cases { all.push(("CASE {case.number}", case.lines())) }
  for percent in [0, 30, 50] {
    all.push(("WORKFLOW {percent}", workflow_of(cases, percent)))
  }

  for limit in [0, 1, 2, 5, 100] {
    all.push(("VARIATIONS {limit}", variations_of(cases, limit)))
    all.push(("DELAYS {limit}", delays_of(cases, limit)))
    all.push(("HANDOFFS {limit}", handoffs_of(cases, limit)))
  }

  all
}

// ## The comparisons

fn expect_same_reports(actions: [Action]) {
  state = state_after(actions)
  for (request, lines) in agency_after(actions).reports() {
    expect (request, report(state, request)) == (request, lines)
  }
}

test "every report matches the model, with the usual marks" (log: List<Sent>) {
  expect_same_reports(History { log, actions: [] }.all_actions())
}

test "every report matches the model, after any marks and forgotten cases" (history: History) {
  expect_same_reports(history.all_actions())
}

// Most generated cases have no opening, so it takes this to get them all into the workflow.
fn without_openings(actions: [Action]) -> List<Action> {
  actions.map(action => if action is :mark(activity, :opens, _) {
    Action.mark(activity, :work, none)
  } else {
    action
  })
}

test "every report matches the model, while no opening is marked" (history: History) {
  expect_same_reports(without_openings(history.all_actions()))
}

// Up to 24 cases, of which some are long and some share a route.
fn busy_history(seed: Int) -> List<Action> {
  var rng = random.new(seed), actions = copy usual_marks, events = List<Sent>()
  for case in 8..12 + rng.below(21) {
    if events.is_empty() or rng.below(3) > 0 {
      events.clear()
      for _ in 0..1 + rng.below(8) {
        (activity, office) = (Activity.all[rng.below(5)], Office.all[rng.below(2)])
        events.push(Sent { case, day: rng.below(6), activity, office })
      }
    }

    for sent in events { actions.push(:send(Sent { ..sent, case })) }
    match rng.below(8) {
      0 => actions.push(:forget(8 + rng.below(case - 7)))
      1 => actions.push(:mark(Activity.all[rng.below(5)], Mark.all[rng.below(5)], none))
      else => {}
    }
  }

  actions
}

test "every report matches the model, in a busy agency" {
  expect_same_reports(busy_history(seed: each(0..60)))
}

test "every report matches the model, in a busy agency that has marked no opening" {
  expect_same_reports(without_openings(busy_history(seed: each(0..60))))
}

// Marks that make most activities requests or answers, about few enough topics that they often fit.
fn topic_marks(seed: Int) -> List<Action> {
  var rng = random.new(seed)
  marks: [Mark] = [:asks, :asks, :answers, :answers, :closes, :asks, :answers, :work]
  Activity.all.map(activity => {
    mark = marks[if rng.below(3) > 0 { Int(activity) } else { rng.below(marks.size) }]
    topic = if mark is :asks | :answers { Subject.all.get(rng.below(3 + seed % 2)) } else { none }
    Action.mark(activity, mark, topic)
  })
}

test "every report matches the model, in a busy agency that has marked topics" {
  seed = each(0..120)
  expect_same_reports(busy_history(seed) + topic_marks(seed))
}

// Sets any choice of the activities aside, from none to all, by the bits of `choice`.
fn aside_marks(choice: Int) -> List<Action> {
  chosen = Activity.all.filter(activity => (choice >> Int(activity)) % 2 == 1)
  chosen.map(activity => Action.mark(activity, :aside, none))
}

test "every report matches the model, in a busy agency that has set activities aside" {
  seed = each(0..96)
  topics = if seed < 64 { [] } else { topic_marks(seed) }
  expect_same_reports(busy_history(seed) + topics + aside_marks(seed % 32))
}

const reports_on_steps: [Str] = [
  "VARIATIONS 100", "WORKFLOW 0", "WORKFLOW 30", "DURATIONS", "DELAYS 5", "HANDOFFS", "REQUESTS",
]

test "events that are set aside change no report, whenever they come" (extra: List<Sent>) {
  actions = busy_history(seed: extra.size) + [:mark(:check, :aside, none)]
  numbers = agency_after(actions).cases().map(case => case.number)
  sends = extra
    .filter(sent => numbers.has(sent.case))
    .map(sent => Action.send(Sent { ..sent, activity: :check }))
  (without, with_aside) = (state_after(actions), state_after(actions + sends))
  for request in reports_on_steps {
    expect report(with_aside, request) == report(without, request)
  }

  for number in numbers {
    expect report(with_aside, "CASE {number}")[0] == report(without, "CASE {number}")[0]
  }
}

test "however many answers a closed case gets afterwards, its reports stay the same" {
  seed = each(0..60)
  actions = busy_history(seed) + topic_marks(seed) + aside_marks(if seed < 30 { 0 } else { 16 })
  agency = agency_after(actions)
  closed = agency.cases().filter(case => case.status() is "completed" | "partial")
  answers = Activity.all.filter(activity => agency.marks[Int(activity)] is :answers)
  var rng = random.new(seed), sends = List<Action>()
  for case in closed {
    for day in case.last_day() + 1..=5 {
      for activity in answers.filter(_ => rng.below(2) == 0) {
        sends.push(:send(Sent { case: case.number, day, activity, office: :south }))
      }
    }
  }

  (without, with_answers) = (state_after(actions), state_after(actions + sends))
  for request in reports_on_steps {
    expect report(with_answers, request) == report(without, request)
  }

  for case in closed {
    expect report(with_answers, "CASE {case.number}")[0] == report(without, "CASE {case.number}")[0]
  }
}

test "once activities have their old marks back, it's as if they had never been set aside" {
  seed = each(0..32)
  (history, marks) = (busy_history(seed), topic_marks(seed))
  (earlier, later) = (history[..history.size / 2], history[history.size / 2..])
  never_aside = state_after(history + marks)
  restored = state_after(earlier + marks + aside_marks(seed) + later + marks)
  for (request, _) in agency_after(history).reports() {
    expect report(restored, request) == report(never_aside, request)
  }
}

// Adds up a field, such as `waits=`, of the lines that begin in one of these ways.
fn sum_of(field: Str, lines: [Text], starts: [Str]) -> Int {
  words = lines.filter(line => starts.any(start => line.starts_with(start))).join(" ")
  words.words().filter_map(word => word.strip_prefix(field)).sum(value => {
    value.trim_suffix("d").to_int() else panic("that isn't a number")
  })
}

test "the alone and shared lines add up to the applicants' finished waits in DELAYS" {
  seed = each(0..120)
  state = state_after(busy_history(seed) + topic_marks(seed))
  for field in ["waits=", "time="] {
    expect sum_of(field, report(state, "REQUESTS"), ["alone ", "shared "])
      == sum_of(field, report(state, "DELAYS"), ["waited on=applicant "])
  }
}

test "topics change no old report but ACTIVITIES, DELAYS and HANDOFFS" {
  seed = each(0..30)
  plain = topic_marks(seed).map(action => if action is :mark(activity, mark, _) {
    Action.mark(activity, mark, none)
  } else {
    action
  })

  with_topics = state_after(busy_history(seed) + topic_marks(seed))
  without = state_after(busy_history(seed) + plain)
  for request in ["VARIATIONS 100", "WORKFLOW 0", "DURATIONS"] {
    expect report(with_topics, request) == report(without, request)
  }
}

// Compares WORKFLOW with what it would be if the server had never had the cases with no opening.
fn expect_only_counted(actions: [Action]) {
  cases = agency_after(actions).cases()
  forgets = cases.filter(case => case.lacks_opening()).map(case => Action.forget(case.number))
  (all, rest) = (state_after(actions), state_after(actions + forgets))
  for percent in [0, 10, 30, 50, 100] {
    (lines, without) = (report(all, "WORKFLOW {percent}"), report(rest, "WORKFLOW {percent}"))
    expect lines[1..] == without[1..]

    shown = without[0].words().list()[2].trim_prefix("shown=").to_int() else panic("no count")
    expect lines[0] == "{coverage_line(cases.size, shown)} no_opening={forgets.size}"
  }
}

test "a case with no opening changes nothing in WORKFLOW but its first line" (history: History) {
  expect_only_counted(history.all_actions())
}

test "a case with no opening changes nothing in WORKFLOW but its first line, in a busy agency" {
  expect_only_counted(busy_history(seed: each(0..60)))
}

test "a case with no opening changes nothing in WORKFLOW but its first line, with some set aside" {
  seed = each(0..32)
  expect_only_counted(busy_history(seed) + aside_marks(seed))
}

test "no report depends on the order that events arrive in, or on repeats" (log: List<Sent>) {
  actions: List<Action> = [:mark(:receive, each(Mark.opens, Mark.work), none)]
  once = state_after(History { log, actions }.all_actions())
  twice = state_after(History { log: log.reversed() + log, actions }.all_actions())
  for request in [
    "ACTIVITIES", "VARIATIONS 2", "WORKFLOW", "DURATIONS", "DELAYS 2", "HANDOFFS 1", "REQUESTS",
  ] {
    expect report(once, request) == report(twice, request)
  }
}
