// Athletes' strength ratings. They're never saved, but worked out afresh from the declared results,
// so a corrected result corrects every rating that came after it.
import ../share/duel { Duel }
import ../share/points { promised_stake, stake, starting_rating }
import ./scorecard { Scorecard }

// A duel that was fought, and how many points it moved. The top spot is 1.
pub data Bout { fixture_id: Text, spot: Int, winner_id: Text, loser_id: Text, points: Int }

// `gain` is how far an athlete is above the starting rating.
pub data Tally { gain: Int = 0, wins: Int = 0, losses: Int = 0 }

pub type Ratings { tallies: Map<Text, Tally> = Map(), pub readonly bouts: List<Bout> = [] }
  // Points only change hands, so the league's average never drifts.
  claim @tallies.values().sum(tally => tally.gain) == 0
  // An athlete's tally is just what their bouts add up to.
  claim every id: Text {
    tally = @tallies.get(id) else Tally {}
    1000 + tally.gain == rating_after(@bouts, id)
      and tally.wins == @bouts.count(bout => bout.winner_id == id)
      and tally.losses == @bouts.count(bout => bout.loser_id == id)
  }
  // Each bout is weighed by the ratings that the earlier ones left.
  claim every i in 0..@bouts.size { @bouts[i].points == stake_after(@bouts[..i], @bouts[i]) }

pub spec fn rating_after(bouts: [Bout], id: Str) -> Int {
  1000
    + bouts.sum(bout => if bout.winner_id == id { bout.points } else { 0 })
    - bouts.sum(bout => if bout.loser_id == id { bout.points } else { 0 })
}

spec fn stake_after(earlier: [Bout], bout: Bout) -> Int {
  promised_stake(rating_after(earlier, bout.winner_id), rating_after(earlier, bout.loser_id))
}

// A bout without its points: who beat whom, and where.
pub spec data Win { fixture_id: Text, spot: Int, winner_id: Text, loser_id: Text }

pub spec fn wins_of(bouts: [Bout]) -> [Win] {
  bouts.map(it => {
    Win { fixture_id: it.fixture_id, spot: it.spot, winner_id: it.winner_id, loser_id: it.loser_id }
  })
}

// The duels that two athletes fought, from the top spot down, each won by the side on the card.
pub spec fn wins_on(fixture_id: Str, duels: [Duel]) -> [Win] {
  last = duels.last() else return []
  spot = duels.size
  wins_on(fixture_id, duels[..spot - 1])
    + match (last.winner, last.pairing.home, last.pairing.away) {
      (some(:home), some(winner), some(loser)) | (some(:away), some(loser), some(winner)) => [
        Win { fixture_id, spot, winner_id: winner.athlete_id, loser_id: loser.athlete_id },
      ]
      else => []
    }
}

pub fn Ratings.new() -> Ratings { Ratings {} }

pub fn Ratings.tally(self, athlete_id: Str) -> Tally { @tallies.get(athlete_id) else Tally {} }

pub fn Ratings.rating(self, athlete_id: Str) -> Int {
  claim result == rating_after(@bouts, athlete_id)

  starting_rating + @tally(athlete_id).gain
}

// A forfeit says nothing about anyone's strength, so it's left out.
pub fn Ratings.add_result(edit self, fixture_id: Str, card: Scorecard) {
  claim wins_of(@bouts) == wins_of(old @bouts) + wins_on(fixture_id, card.duels)

  for index, duel in card.duels {
    invariant wins_of(@bouts) == wins_of(old @bouts) + wins_on(fixture_id, card.duels[..index])

    side = duel.winner else continue
    winner = duel.pairing.on(side) else continue
    loser = duel.pairing.on(side.other()) else continue
    @add_bout(fixture_id, index + 1, winner.athlete_id, loser.athlete_id)
  }
}

// Moves a duel's points from its loser to its winner.
fn Ratings.add_bout(edit self, fixture_id: Str, spot: Int, winner_id: Str, loser_id: Str) {
  claim wins_of(@bouts) == wins_of(old @bouts) + [Win { fixture_id, spot, winner_id, loser_id }]

  spec moved =
    promised_stake(rating_after(old @bouts, winner_id), rating_after(old @bouts, loser_id))
  claim if winner_id != loser_id {
    rating_after(@bouts, winner_id) == rating_after(old @bouts, winner_id) + moved
      and rating_after(@bouts, loser_id) == rating_after(old @bouts, loser_id) - moved
  }

  claim every other: Text {
    if other != winner_id and other != loser_id {
      rating_after(@bouts, other) == rating_after(old @bouts, other)
    }
  }

  points = stake(@rating(winner_id), @rating(loser_id))
  edit winner = @tallies.get_or_insert(winner_id, Tally {})
  winner.gain += points
  winner.wins += 1
  edit loser = @tallies.get_or_insert(loser_id, Tally {})
  loser.gain -= points
  loser.losses += 1
  @bouts.push(Bout { fixture_id, spot, winner_id, loser_id, points })
}
