// One match, from its sealed envelopes to its result.
import ../../src/boards
import ./envelopes { Envelopes }
import ./ladder { Ladder }
import ./layout { Shell }
import ./lineup_list { Lineups }
import ./organizer_bar { OrganizerBar }
import ./referee_desk { RefereeDesk }
import ./scoreboard { Scoreboard }

view MatchScreen(id: Text) at "/matches/{id}" in Shell {
  live board = await Server.boards.show(id)
  live crews = @board.summary.crews

  <title>"{@crews.home.name} v {@crews.away.name}"</title>
  <Scoreboard board={@board}/>
  if @board.referee_job is some(job) { <RefereeDesk board={@board} job={job}/> }
  if @board.duels.is_empty() {
    <Envelopes board={@board}/>
  } else {
    <Ladder board={@board}/>
    <Lineups board={@board}/>
  }
  <OrganizerBar board={@board}/>
}
