// Athletes' strength ratings. They're never saved, but worked out afresh from the declared results,
// so a corrected result corrects every rating that came after it.
import ../share/points { stake, starting_rating }
import ./scorecard { Scorecard }

// A duel that was fought, and how many points it moved. The top spot is 1.
pub data Bout { fixture_id: Text, spot: Int, winner_id: Text, loser_id: Text, points: Int }

// `gain` is how far an athlete is above the starting rating.
pub data Tally { gain: Int = 0, wins: Int = 0, losses: Int = 0 }

pub type Ratings { tallies: Map<Text, Tally> = Map(), pub readonly bouts: List<Bout> = [] }
  // Points only change hands, so the league's average never drifts.
  claim @tallies.values().sum(tally => tally.gain) == 0

pub fn Ratings.new() -> Ratings { Ratings {} }

pub fn Ratings.tally(self, athlete_id: Str) -> Tally { @tallies.get(athlete_id) else Tally {} }

pub fn Ratings.rating(self, athlete_id: Str) -> Int { starting_rating + @tally(athlete_id).gain }

// A forfeit says nothing about anyone's strength, so it's left out.
pub fn Ratings.add_result(edit self, fixture_id: Str, card: Scorecard) {
  for index, duel in card.duels {
    side = duel.winner else continue
    winner = duel.pairing.on(side) else continue
    loser = duel.pairing.on(side.other()) else continue
    (winner_id, loser_id) = (winner.athlete_id, loser.athlete_id)
    points = @transfer(winner_id, loser_id)
    @bouts.push(Bout { fixture_id, spot: index + 1, winner_id, loser_id, points })
  }
}

// Moves a duel's points from its loser to its winner, and returns how many that was.
fn Ratings.transfer(edit self, winner_id: Str, loser_id: Str) -> Int {
  claim result == stake(old @rating(winner_id), old @rating(loser_id))
  claim if winner_id != loser_id {
    @rating(winner_id) == old @rating(winner_id) + result
      and @rating(loser_id) == old @rating(loser_id) - result
  }

  claim every other: Text {
    if other != winner_id and other != loser_id { @rating(other) == old @rating(other) }
  }

  points = stake(@rating(winner_id), @rating(loser_id))
  edit winner = @tallies.get_or_insert(winner_id, Tally {})
  winner.gain += points
  winner.wins += 1
  edit loser = @tallies.get_or_insert(loser_id, Tally {})
  loser.gain -= points
  loser.losses += 1
  points
}
