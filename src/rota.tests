type Person = rex | sue | tom | ann
data Game { begins_round: Bool, biased: [Person; 2] }

test "each match goes to the first of the free, neutral referees who has had the fewest" (
  named: List<Person>,
  games: List<Game>,
) {
  var rota = Rota(named.map(it => Text(it.name))), given = List<(Int, Person)>(), round = 1
  for game in games {
    if game.begins_round { round += 1 }
    fitting = named.filter(it => not game.biased.has(it) and not given.has((round, it)))
    expected = fitting.sorted_by(who => given.count(it => it.1 == who)).first()
    expect rota.appoint(round, id => game.biased.all(it => it.name != id))
      == expected.map(it => Text(it.name))
    if expected is some(who) { given.push((round, who)) }
  }
}
