import ../share/lineup { Terms }

// Three spots, and athletes who are all rated alike.
pub fn level_lineup(ids: [Str]) -> Lineup {
  Lineup { terms: Terms { spots: 3 }, picks: ids.map(id => Pick { athlete_id: id, rating: 1000 }) }
}

fn sample_lineups() -> Sides<Lineup> {
  Sides { home: level_lineup(["a", "b", "c", "d"]), away: level_lineup(["x", "y"]) }
}

fn to_come(card: Scorecard) -> List<Text> {
  card.pairings_to_come(sample_lineups()).map(pairing => {
    "{pairing.home?.athlete_id else "-"}{pairing.away?.athlete_id else "-"}"
  })
}

fn decide(edit card: Scorecard, winner: Side?) {
  pairing = card.next_pairing(sample_lineups()) else panic("a duel is left")
  card.duels.push(Duel { pairing, winner })
}

test "the duels to come follow the absences" {
  expect to_come(Scorecard {}) == ["ax", "by", "c-"]
  expect to_come(Scorecard { absent: ["c", "x", "b"] }) == ["a-", "dy", "--"]
}

test "a reserve who has dueled keeps that spot, even if its starter turns up" {
  var card = Scorecard { absent: ["a"] }
  decide(edit card, :away)
  card.absent = ["b"]
  expect card.has_dueled("d") and card.has_dueled("x") and not card.has_dueled("a")
  expect to_come(card) == ["-y", "c-"]
}

test "a forfeit scores, and a spot that both crews leave empty doesn't" {
  var card = Scorecard { absent: ["b", "c", "d"] }
  decide(edit card, :home)
  decide(edit card, :away)
  decide(edit card, none)
  expect card.score() == Sides { home: 1, away: 1 }
  expect card.next_pairing(sample_lineups()) is none and to_come(card).is_empty()
}
