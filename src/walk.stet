// The walk over all cases that the reports share. It proves once that a loop over the store's rows
// meets each case of `State.steps` in turn, so a report's loop only has to say `_rest.is_at(…)`.
import server/store
import ./names { Name }
import ./roles { Roles }
import ./state { State }
import ./steps { Steps }
import ./timeline { Timeline }

// Gives the steps of each case in turn, so that a report holds only one case's at a time.
pub type Walk {
  rows: store.Iter<Name, Timeline>,
  roles: read Roles,
  table: ProofOnly<store.Table<Name, Timeline>>,
}
  // The rows are the table's, and those that are left are its entries from `done` on.
  claim identical(@rows.plan, @table.all().plan)
  claim 0 <= @done()
  claim every i, entry in @table.entries() { @rows.rows_left().has(entry.0) == (i >= @done()) }

// Takes the roles from its caller, so that a report holds only one copy of them.
pub fn over(state: State, roles: Roles) -> Walk {
  claim result.done() == 0
  claim identical(result.cases(), state.timelines().map(case => steps.of(case, roles)))

  Walk { rows: state.cases.all(), roles, table: proof_only(state.cases) }
}

// All the cases that it gives, from first to last.
spec fn Walk.cases(self) -> [Steps] {
  @table.entries().map(entry => entry.1).map(case => steps.of(case, @roles))
}

spec fn Walk.done(self) -> Int { @table.size() - @rows.rows_left().size() }

// It's a walk over that state, and has been through just the first `done` cases.
pub spec fn Walk.is_at(self, done: Int, state: State) -> Bool {
  identical(@cases(), state.steps()) and @done() == done
}

pub Walk is Iterator {
  fn next(edit self) -> Steps? {
    claim identical(@cases(), (old self).cases())
    claim if result is some(case) {
      @done() == (old self).done() + 1
        and @done() <= @cases().size
        and identical(case, @cases()[(old self).done()])
    } else {
      (old self).done() == @cases().size
    }

    spec done = @done()
    row = try @rows.next()

    // The store says only that this is the least key that's left. This finds its position in the
    // table, from which its value follows.
    prove @table.entries()[done].0 == row.key()

    some(steps.of(row.value(), @roles))
  }
}
