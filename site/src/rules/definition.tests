import ./helpers { hot_for }

test "the last condition can't be removed" {
  expect hot_for(3).without(:hot_days) is none
  expect hot_for(3).adding(:dry_days).without(:hot_days)?.has(:dry_days) == true
}

test "removing a clause that was added leaves the definition as it was" {
  clause = each(Clause.warm_nights, :dry_days, :breaks, :season)
  longer = hot_for(3).adding(clause)
  expect Clause.all.filter(it => longer.has(it) != hot_for(3).has(it)) == [clause]
  expect longer.without(clause) == hot_for(3)
}

test "only a first percentile brings its reference years along" {
  early = Years { first: 1961, last: 1990 }
  seasonal = Condition { threshold: :seasonal(900, 7) }
  other = Definition { ..hot_for(3), warm_nights: seasonal, reference: early }
  expect hot_for(3).borrowing(:warm_nights, other)?.reference == early

  own = Definition { ..hot_for(3), hot_days: seasonal }
  expect own.borrowing(:warm_nights, other)?.reference == own.reference
}

test "a fixed threshold leaves the reference years for a later percentile" {
  own = Definition { ..hot_for(3), reference: Years { first: 1961, last: 1990 } }
  other = Definition { ..hot_for(3), hot_days: Condition { threshold: :fixed(2800) } }
  expect own.borrowing(:hot_days, other)?.reference == own.reference
}
