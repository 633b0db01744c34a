import ../share/duel { Duel }
import ../share/lineup { Pick }
import ../share/sides { Side, Sides }

// An empty id is a spot that was left empty. The rating on a pick is deliberately far out, since
// a duel has to be weighed by the ratings as they are by then.
fn duel(home_id: Str, away_id: Str, winner: Side?) -> Duel {
  Duel { pairing: Sides { home: pick(home_id), away: pick(away_id) }, winner }
}

fn pick(athlete_id: Str) -> Pick? {
  if athlete_id.is_empty() { none } else { Pick { athlete_id, rating: 5 } }
}

test "an expected win moves fewer points than an upset" {
  var ratings = Ratings()
  ratings.add_result("1", Scorecard { duels: [duel("ada", "bea", :home)] })
  expect (ratings.rating("ada"), ratings.rating("bea")) == (1020, 980)
  ratings.add_result("2", Scorecard { duels: [duel("bea", "ada", :away)] })
  expect (ratings.rating("ada"), ratings.rating("bea")) == (1038, 962)
  ratings.add_result("3", Scorecard { duels: [duel("ada", "bea", :away)] })
  expect (ratings.rating("ada"), ratings.rating("bea")) == (1015, 985)

  expect ratings.bouts.map(bout => bout.points) == [20, 18, 23]
  expect ratings.tally("ada") == Tally { gain: 15, wins: 2, losses: 1 }
  expect ratings.rating("newcomer") == 1000
}

test "a forfeit moves no rating, and isn't a win or a loss" {
  var ratings = Ratings()
  duels: List<Duel> = [duel("ada", "", :home), duel("", "", none), duel("abe", "bea", :away)]
  ratings.add_result("1", Scorecard { duels })
  expect ratings.tally("ada") == Tally {}
  expect ratings.bouts
    == [Bout { fixture_id: "1", spot: 3, winner_id: "bea", loser_id: "abe", points: 20 }]
}
