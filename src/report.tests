import ./fixtures { route_of }
import ./route { Stop }

test "a comparison has the outcome, the counts and every journey" {
  observed = route_of([(120, 0), (10, 90), (5, 15), (0, 30)], [(0, 3, 20)])
  expect comparison_csv(estimate.estimate(observed), 1).replace("\r\n", "\n") == """
    \u{feff}Split at,B (stop 2)
    Assumption,{assumption}
    ,
    Outcome,Who,Riders,Peak load,Buses
    Today,The whole route,135,120
    Gain,Within A (stop 1) to B (stop 2),90,120,80% more
    Lose,Within B (stop 2) to D (stop 4),15,40,40% fewer
    Lose,Must change buses,30
    ,
    Stop,Name,On,Off,Load leaving
    1,A,120,0,120
    2,B,10,90,40
    3,C,5,15,30
    4,D,0,30,0
    ,
    From,To,Surveyed riders,Estimated riders,Outcome,Why
    A (stop 1),B (stop 2),,90,Gain,shorter wait
    A (stop 1),C (stop 3),,10,Lose,must change buses
    A (stop 1),D (stop 4),20,,Lose,must change buses
    B (stop 2),C (stop 3),,5,Lose,longer wait
    B (stop 2),D (stop 4),,5,Lose,longer wait
    C (stop 3),D (stop 4),,5,Lose,longer wait

    """
}

test "a stop's name can't run as a formula or break a row" {
  var observed = route_of([(1, 0), (0, 1)])
  observed.insert_stop(1, Stop { name: "=1+1, लाल क़िला" })
  expect comparison_csv(estimate.estimate(observed), 1)
    .contains(`"2","'=1+1, लाल क़िला","0","0","1"`)
}

test "rough estimates come with a warning" {
  big = 999_999_999
  found = estimate.estimate(route_of([(big, 0), (big - 1, big - 1), (0, big)]))
  expect comparison_csv(found, 1).contains("the estimates are rough")
}
