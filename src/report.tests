import ./samples { plain_trip }

expect describe_tie(plain_trip([], 1), Tie { students: [], adult: 0, is_only: true })
  == `A0 can't take anyone, as the students on their "only" line are absent.`
