// Lineups as they were sealed, with the reserves after the starters.
import ../../share/sides { Side }
import ../../src/boards { Board, Entry }
import ./crew_mark { CrewLink }

pub view Lineups(board: Board) {
  <section>
    <h2>"Lineups as sealed"</h2>
    <div class="two-sides">
      for side in Side.all key side {
        <div id="lineup-{side.name}" class="card stack">
          <CrewLink crew={board.summary.crews.on(side)}/>
          <LineupList entries={board.corners.on(side).lineup else []} spots={board.terms.spots}/>
        </div>
      }
    </div>
  </section>
}

pub view LineupList(entries: List<Entry>, spots: Int) {
  <ol>
    for index, entry in entries {
      <li class.absent={entry.is_absent}>
        <Place index={index} spots={spots}/>
        <span class="name">{entry.name}</span>
        if entry.is_absent { <span class="badge warning">"Absent"</span> }
        <span class="number muted">"{entry.rating}"</span>
      </li>
    }
  </ol>
}

// A starter's spot, or a reserve's place in the queue, as in R1.
pub view Place(index: Int, spots: Int) {
  if index < spots {
    <span class="place">"{index + 1}"</span>
  } else {
    <span class="place reserve" title="Reserve {index - spots + 1}">"R{index - spots + 1}"</span>
  }
}
