import ./fixtures { each_small_route, fitting_tables, route_of }

fn report(counts: [(Count, Count)], surveys: [(Size, Size, Count)] = []) -> Text {
  typed = route_of(counts, surveys)
  _ = reconcile(typed) catch found { return found.explain(typed) }
  "reconciled"
}

test "counts that disagree with each other are explained" {
  expect report([(5, 1), (0, 4)]) == "1 got off at A (stop 1), but the bus arrived with 0."
  expect report([(5, 0), (4, 6), (0, 3)]) == "6 got off at B (stop 2), but the bus arrived with 5."
  expect report([(5, 0), (2, 5)]) == "2 got on at B (stop 2), which is the last stop."
  expect report([(5, 0), (0, 4)]) == "In all, 5 got on but 4 got off."
}

test "surveys that disagree with the counts are explained" {
  counts: List<(Count, Count)> = [(5, 0), (4, 3), (0, 6)]
  expect report(counts, [(0, 1, 3), (0, 2, 3)])
    == "Locked journeys from A (stop 1) add up to 6, but 5 got on."
  expect report(counts, [(0, 1, 4)]) == "Locked journeys to B (stop 2) add up to 4, but 3 got off."
  expect report(counts, [(0, 2, 1)])
    == "Surveys aside, 4 got on at stop 1, but the unlocked journeys from there have exits for "
      + "only 3, at stop 2."
  expect report([(5, 0), (0, 5)], [(0, 1, 4)]).ends_with("have exits for none.")
}

test "a route with no stops or no riders is reconciled" {
  expect report([]) == "reconciled" and report([(0, 0), (0, 0)]) == "reconciled"
}

test "on every small route, the verdict and the usable journeys agree with a full search" {
  each_small_route(typed => {
    tables = fitting_tables(typed)
    remainder = reconcile(typed) catch found {
      expect tables.is_empty()
      if found is :stranded(stranded) { expect stranded.riders > stranded.room }
      return
    }

    expect not tables.is_empty()
    for from in 0..4 {
      for to in 0..4 {
        journey = Journey { from, to }
        is_usable = not typed.surveys.has(journey) and tables.any(riders => riders[from][to] > 0)
        expect remainder.journeys.has(journey) == is_usable
      }
    }
  })
}
