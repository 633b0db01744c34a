import ../share/lineup { rated, Terms }

// Three spots, and athletes who are all rated alike.
pub fn level_lineup(ids: [Str]) -> Lineup {
  Lineup { terms: Terms { spots: 3 }, picks: ids.map(id => Pick { athlete_id: id, rating: 1000 }) }
}

fn sample_lineups() -> Sides<Lineup> {
  Sides { home: level_lineup(["a", "b", "c", "d"]), away: level_lineup(["x", "y"]) }
}

fn to_come(card: Scorecard) -> List<Text> {
  card.pairings_to_come(sample_lineups()).map(pairing => {
    "{pairing.home?.athlete_id else "-"}{pairing.away?.athlete_id else "-"}"
  })
}

fn decide(edit card: Scorecard, winner: Side?) {
  pairing = card.next_pairing(sample_lineups()) else panic("a duel is left")
  card.duels.push(Duel { pairing, winner })
}

test "the duels to come follow the absences" {
  expect to_come(Scorecard {}) == ["ax", "by", "c-"]
  expect to_come(Scorecard { absent: ["c", "x", "b"] }) == ["a-", "dy", "--"]
}

test "a reserve who has dueled keeps that spot, even if its starter turns up" {
  var card = Scorecard { absent: ["a"] }
  decide(edit card, :away)
  card.absent = ["b"]
  expect card.has_dueled("d") and card.has_dueled("x") and not card.has_dueled("a")
  expect to_come(card) == ["-y", "c-"]
}

test "a forfeit scores, and a spot that both crews leave empty doesn't" {
  var card = Scorecard { absent: ["b", "c", "d"] }
  decide(edit card, :home)
  decide(edit card, :away)
  decide(edit card, none)
  expect card.score() == Sides { home: 1, away: 1 }
  expect card.next_pairing(sample_lineups()) is none and to_come(card).is_empty()
}

type Strength = Int where 0 <= it <= 6
type Position = Int where 0 <= it <= 7
type Call = absent(Position) | present(Position) | decide | undo

// It's proved that the decided duels are fair. This also covers the forecast of those to come.
test "whatever the referee calls, nobody duels twice or far below their strength" (
  strengths: [Strength; 8],
  calls: List<Call>,
) {
  // Each athlete is at most 30 above the weakest so far, which keeps the lineup legal.
  var ratings: List<Int> = [1000]
  for strength in strengths[1..] { ratings.push((ratings.min() else 0) + 30 - 10 * strength) }
  lineup = Lineup { terms: Terms { spots: 4, margin: 30 }, picks: rated(ratings) }
  lineups = Sides { home: lineup, away: Lineup { ..level_lineup(["x"]), terms: lineup.terms } }

  var card = Scorecard {}
  for call in calls {
    match call {
      :absent(at) => card.absent.push("{at}")
      :present(at) => card.absent.retain(id => id != "{at}")
      :undo => _ = card.duels.pop()
      :decide => if card.next_pairing(lineups) is some(pairing) {
        card.duels.push(Duel { pairing, winner: possible_winners(pairing)[0] })
      }
    }

    pairings = card.duels.map(duel => duel.pairing) + card.pairings_to_come(lineups)
    expect pairings.size == 4
    fielded = pairings.filter_map(pairing => pairing.home)
    for i, lower in fielded {
      for upper in fielded[..i] {
        expect lower.athlete_id != upper.athlete_id and lower.rating - upper.rating <= 30
      }
    }
  }
}
