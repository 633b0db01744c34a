// Shares a season's matches out among its referees.

data Referee { id: Text, matches: Int = 0, last_round: Int? = none }

pub type Rota { referees: List<Referee> }

// Someone who is named twice has no more turns for it.
pub fn Rota.new(referee_ids: [Text]) -> Rota {
  var referees = List<Referee>()
  for id in Set.of(referee_ids) { referees.push(Referee { id }) }
  Rota { referees }
}

// Gives a match to whoever has the fewest so far, among those who are neutral and have no other in
// its round. A tie goes to the one who was named first. Ask for the matches round by round.
pub fn Rota.appoint(edit self, round: Int, is_neutral: fn(Text) -> Bool) -> Text? {
  var best: Int? = none
  for at, referee in @referees {
    if best is some(best_at) and @referees[best_at].matches <= referee.matches { continue }
    if referee.last_round != round and is_neutral(referee.id) { best = at }
  }

  edit chosen = @referees[try best]
  chosen.matches += 1
  chosen.last_round = round
  copy chosen.id
}
