import ../rules/comparison { Comparison, Outcome }
import ../rules/fates { Fate }
import ../rules/scan { Scan }
import ../sources/invent { invent }

test "each example shows what its note promises" {
  (example, promised) = each(
    (Example.two_scientists, [Fate.split, :merged, :missed].list()),
    (:one_cool_day, [:merged]),
    (:the_nights, [:split, :missed]),
    (:moving_normal, [:missed]),
    (:new_year, [:merged]),
    (:drizzle, [:split, :missed]),
    (:patchy, [:merged]),
  )

  setup = example.setup()
  series = invent(setup.recipe)
  comparison = Comparison(Scan(series, setup.a), Scan(series, setup.b))
  for fate in promised { expect comparison.count(Outcome { side: :a, fate }) > 0 }
  if example is :new_year {
    expect comparison.events.any(
      event => series.days[event.span.first].date.year != series.days[event.span.last].date.year
    )
  }
}
