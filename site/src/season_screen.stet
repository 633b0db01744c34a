// One season, with its table and its matches by round.
import ../../src/season_boards { RoundBoard }
import ./champions { Champions }
import ./layout { Shell }
import ./match_list { MatchList }
import ./names { CrewLink }
import ./season_bar { SeasonBar }
import ./standings_screen { StandingsTable }

view SeasonScreen(id: Text) at "/seasons/{id}" in Shell {
  live board = await Server.season_boards.show(id)

  <title>{@board.tag.name}</title>
  <header>
    <hgroup>
      <h1>{@board.tag.name}</h1>
      <p>"{@board.table.lines.size} crews · {@board.rounds.size.with_noun("round", "rounds")}"</p>
    </hgroup>
  </header>
  if @board.table.champions is some(crews) { <Champions crews={crews}/> }
  <StandingsTable lines={@board.table.lines}/>
  if @board.endings is some(endings) {
    <SeasonBar season={@board.tag} lines={@board.table.lines} endings={endings}/>
  }
  for round in @board.rounds { <RoundSection round={round}/> }
}

view RoundSection(round: RoundBoard) {
  <section id="round-{round.number}">
    <header>
      <h2>"Round {round.number}"</h2>
      if round.resting is some(crew) {
        <p class="resting"><span class="muted">"Resting: "</span><CrewLink crew={crew}/></p>
      }
    </header>
    <MatchList matches={round.matches} empty="This round has no matches."/>
  </section>
}
