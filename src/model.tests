// Compares the reports with a slow model that's written from README.md. The model works on a plain
// list of events, and calls none of the server's code.
import ./protocol
import ./reports
import ./samples
import ./state { State }
import ./timeline { Event, Work }

// With so few values, generated events often tie, repeat and share a route.
type CaseNumber = Int where 0 <= it <= 3
type Day = Int where 0 <= it <= 5
type Activity = answer | ask | check | decide | receive
type Office = north | south

data Sent { case: CaseNumber, day: Day, activity: Activity, office: Office }

const today = 100

fn state_after(log: [Sent]) -> State {
  var state = samples.state_of([])
  for sent in log {
    work = Work { activity: sent.activity.name, office: sent.office.name }
    event = Event { at: Moment.epoch() + sent.day * 24h, work }
    _ = state.record("{sent.case}", event, samples.now)
  }

  state
}

fn report(state: State, request: Str) -> List<Text> {
  :query(query) = protocol.parse(request) else panic("that isn't a query")
  reports.run(state, query, samples.now)
}

// Returns the report's lines of these kinds, sorted, and with any `mean` left off.
fn lines_of(lines: [Text], kinds: [Str]) -> List<Text> {
  kept = lines.filter(line => kinds.has(line.cut(' ').0))
  kept.map(line => "{line.cut_text(" mean=").0}").sorted()
}

// ## The model

data Case { events: List<Sent> }

fn cases_in(log: [Sent]) -> List<Case> {
  log.group_by(sent => sent.case).values().map(events => Case { events })
}

fn Case.days(self) -> List<Int> { Set.of(@events.map(sent => Int(sent.day))).keys().sorted() }

fn Case.first_day(self) -> Int { @days()[0] }
fn Case.last_day(self) -> Int { @days()[@days().size - 1] }

fn Case.days_of(self, activity: Activity) -> List<Int> {
  @days().filter(day => @did(activity, day))
}

fn Case.did(self, activity: Activity, day: Int) -> Bool {
  @events.any(sent => sent.day == day and sent.activity == activity)
}

fn Case.on(self, day: Int) -> List<Activity> {
  Activity.all.filter(activity => @did(activity, day))
}

fn Case.offices_on(self, day: Int) -> List<Office> {
  Office.all.filter(office => @events.any(sent => sent.day == day and sent.office == office))
}

fn Case.status(self) -> Str {
  last = @on(@last_day())
  if not last.has(:decide) { return "open" }
  if last.size > 1 { return "unclear" }
  if @did(:receive, @first_day()) { "completed" } else { "partial" }
}

fn Case.route(self) -> Text {
  @days().map(day => @on(day).map(activity => activity.name).join("+")).join(">")
}

// Each pair of days on which something happened, with nothing between them.
fn Case.gaps(self) -> List<(Int, Int)> {
  days = @days()
  List.filled_by(days.size - 1, i => (days[i], days[i + 1]))
}

fn Case.gaps_from(self, a: Activity, b: Activity) -> List<(Int, Int)> {
  @gaps().filter(((before, after)) => @did(a, before) and @did(b, after))
}

fn Case.began_with(self, a: Activity, b: Activity) -> Bool {
  @gaps_from(a, b).any(gap => gap == (@days_of(a)[0], @days_of(b)[0]))
}

fn Case.round(self, activity: Activity, day: Int) -> Int {
  @days_of(activity).count(each => each <= day)
}

fn Case.party_after(self, day: Int) -> Str {
  if @did(:decide, day) {
    return if @on(day).size == 1 { "nobody" } else { "unknown" }
  }

  asked = @days_of(:ask).filter(each => each <= day).max() else return "agency"
  settled = (@days_of(:answer) + @days_of(:decide)).filter(each => each <= day).max() else -1
  if asked > settled { "applicant" } else if asked == settled { "unknown" } else { "agency" }
}

fn has_rare_link(case: Case, cases: [Case], percent: Int) -> Bool {
  Activity.all.any(a => {
    starters = cases.count(other => other.did(a, other.first_day()))
    (case.did(a, case.first_day()) and starters * 100 < percent * cases.size)
      or Activity.all.any(b => {
        takers = cases.count(other => other.gaps_from(a, b).size > 0)
        case.gaps_from(a, b).size > 0 and takers * 100 < percent * cases.size
      })
  })
}

// The steps that were taken, by the mean number of a case's timestamps that came before them.
fn steps_in(cases: [Case]) -> List<Activity> {
  taken = Activity.all.filter(step => cases.any(case => case.days_of(step).size > 0))
  taken.sorted_by(step => {
    takers = cases.filter(case => case.days_of(step).size > 0)
    earlier = takers.sum(case => case.days().count(day => day < case.days_of(step)[0]))
    (F64(earlier) / F64(takers.size), step.name)
  })
}

fn step_line(step: Activity, cases: [Case]) -> Text {
  takers = cases.count(case => case.days_of(step).size > 0)
  starts = cases.count(case => case.did(step, case.first_day()))
  finishers = cases.filter(case => case.did(step, case.last_day()))
  ends = finishers.count(case => case.status() is "completed" | "partial")
  stands = finishers.count(case => case.status() is "open" | "unclear")
  repeats = cases.count(case => case.days_of(step).size > 1)
  "step name={step.name} cases={takers} starts={starts} ends={ends} stands={stands} repeats={repeats}"
}

fn relations_between(
  a: Activity,
  b: Activity,
  is_a_listed_first: Bool,
  cases: [Case],
) -> List<Text> {
  is_parallel =
    cases.any(case => case.began_with(a, b)) and cases.any(case => case.began_with(b, a))
  var lines = List<Text>()
  if is_parallel and is_a_listed_first {
    a_first = cases.count(case => case.began_with(a, b))
    b_first = cases.count(case => case.began_with(b, a))
    lines.push("either a={a.name} b={b.name} a_first={a_first} b_first={b_first}")
  }

  rework = cases.map(case => case.gaps_from(a, b).count(((before, after)) => {
    if is_parallel { return case.round(b, after) > case.round(a, before) }
    a == b or case.days_of(b)[0] < case.days_of(a)[0]
  }))

  onward = List.filled_by(cases.size, i => cases[i].gaps_from(a, b).size - rework[i])
  ties = cases.map(case => case.days_of(a).count(day => case.did(b, day)))
  lines += usage_line("rework from={a.name} to={b.name}", rework)
  if not is_parallel {
    lines += usage_line("next from={a.name} to={b.name}", onward)
  }

  if a.name < b.name { lines += usage_line("tied a={a.name} b={b.name}", ties) }
  lines
}

fn usage_line(start: Str, times: [Int]) -> List<Text> {
  if times.sum() == 0 { return [] }
  ["{start} cases={times.count(count => count > 0)} times={times.sum()}"]
}

fn coverage_line(total: Int, shown: Int) -> Text {
  "cases total={total} shown={shown} left_out={total - shown}"
}

fn workflow_of(cases: [Case], percent: Int) -> List<Text> {
  kept = cases.filter(case => not has_rare_link(case, cases, percent))
  steps = steps_in(kept)
  var links = List<Text>()
  for i, a in steps {
    for j, b in steps {
      links += relations_between(a, b, is_a_listed_first: i < j, kept)
    }
  }

  var lines: List<Text> = [coverage_line(cases.size, shown: kept.size)]
  lines += steps.map(step => step_line(step, kept))
  for kind in ["either", "next", "rework", "tied"] {
    lines += links.filter(line => line.starts_with(kind))
  }

  lines
}

// Each of a case's waits, as the start of the line that counts it, and its days.
fn Case.waits(self) -> List<(Text, Int)> {
  var found = List<(Text, Int)>()
  for (before, after) in @gaps() {
    found.push(("waited on={@party_after(before)}", after - before))
    if @party_after(before) != "agency" { continue }
    places: List<Text> = match (@offices_on(before), @offices_on(after)) {
      ([from], [to]) if from == to => ["within_office"]
      ([from], [to]) => ["between_offices", "handoff from={from.name} to={to.name}"]
      else => ["office_unknown"]
    }

    for place in places { found.push((place, after - before)) }
  }

  last = @last_day()
  if @status() == "open" {
    found.push(("waiting on={@party_after(last)}", today - last))
  }

  found
}

// ## The comparisons

test "variations and durations match the model" (log: List<Sent>) {
  (state, cases) = (state_after(log), cases_in(log))
  groups = cases.group_by(case => "status={case.status()} route={case.route()}")
  expect lines_of(report(state, "VARIATIONS"), ["variation"])
    == groups.map((variation, members) => "variation cases={members.size} {variation}").sorted()

  sizes = groups.values().map(members => members.size).sorted().reversed()
  shown = sizes.first_items(2).sum()
  expect report(state, "VARIATIONS 2")[0]
    == "cases total={cases.size} shown={shown} left_out={cases.size - shown}"

  expect report(state, "DURATIONS").map(line => line.words().list()[..2].join(" "))
    == ["completed", "open", "unclear", "partial"].map(status => {
      "{status} cases={cases.count(case => case.status() == status)}"
    })
}

test "the workflow matches the model" (log: List<Sent>) {
  cases = cases_in(log)
  state = state_after(log)
  for percent in [0, 30, 50] {
    expect report(state, "WORKFLOW {percent}") == workflow_of(cases, percent)
  }
}

test "delays and handoffs match the model" (log: List<Sent>) {
  (state, cases) = (state_after(log), cases_in(log))
  expected = cases.flat_map(case => case.waits()).group_by(wait => wait.0).map((start, all) => {
    count = cases.count(case => case.waits().any(wait => wait.0 == start))
    "{start} cases={count} waits={all.size} time={all.sum(wait => wait.1)}d"
  })

  kinds = ["waited", "waiting", "within_office", "between_offices", "office_unknown", "handoff"]
  expect lines_of(report(state, "DELAYS") + report(state, "HANDOFFS"), kinds) == expected.sorted()

  handed_off = cases.count(case => case.waits().any(wait => wait.0 == "between_offices"))
  expect report(state, "HANDOFFS 0")[0]
    .ends_with(" left_out={handed_off} unaffected={cases.size - handed_off}")
}

test "no report depends on the order that events arrive in, or on repeats" (log: List<Sent>) {
  (once, twice) = (state_after(log), state_after(log.reversed() + log))
  for request in ["ACTIVITIES", "VARIATIONS 2", "WORKFLOW", "DURATIONS", "DELAYS 2", "HANDOFFS 1"] {
    expect report(once, request) == report(twice, request)
  }
}
