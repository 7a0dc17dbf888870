import ./samples { timeline_of }

fn links_where(case: Str, keep: fn(Move) -> Bool) -> Text {
  kept = of(routes.of(timeline_of(case))).filter(keep)
  kept.map(move => "{move.from.activity}>{move.to.activity}").join(" ")
}

expect links_where(each("a", "a+b+c", "a@oslo+a@bodø"), _ => true) == ""
expect links_where(each("a, b+c, d", "a, c+b, d"), _ => true) == "a>b a>c b>d c>d"

expect links_where("a, b, a, c", move => move.is_first_pass()) == "a>b"

expect links_where("a, a", move => move.goes_back()) == "a>a"
expect links_where("a, b, c, b, c, d, a", move => move.goes_back()) == "c>b d>a"

// Nothing shows that `a` came before `b`, so the case didn't go back from `b`.
expect links_where("a+b, a", move => move.goes_back()) == "a>a"
