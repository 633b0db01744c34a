// Lineups as they were sealed, with the reserves after the starters.
import ../../share/sides { Side }
import ../../src/boards { Board, Entry }
import ../../src/refereeing
import ./names { CrewLink }

// For the referee, these double as the roll call.
pub view Lineups(board: Board) {
  live is_roll_call = board.referee_job is some(:score(_))

  <section>
    <h2>
      if @is_roll_call { "Roll call" } else { "Lineups as sealed" }
    </h2>
    <div class="two-sides">
      for side in Side.all key side {
        <div id="lineup-{side.name}" class="card stack">
          <CrewLink crew={board.summary.crews.on(side)}/>
          <LineupList entries={board.corners.on(side).lineup else []} spots={board.terms.spots}>
            view button(entry) {
              if @is_roll_call and not entry.has_dueled {
                <AbsenceButton fixture_id={board.summary.id} entry={entry}/>
              }
            }
          </LineupList>
        </div>
      }
    </div>
  </section>
}

pub view LineupList(entries: List<Entry>, spots: Int, button: view(Entry)) {
  <ol>
    for index, entry in entries {
      <li class.absent={entry.is_absent}>
        <Place index={index} spots={spots}/>
        <span class="name">{entry.name}</span>
        if entry.is_absent { <span class="badge warning">"Absent"</span> }
        button(entry)
        <span class="number muted rating">"{entry.rating}"</span>
      </li>
    }
  </ol>
}

view AbsenceButton(fixture_id: Text, entry: Entry) {
  live opposite = if entry.is_absent { "present" } else { "absent" }

  <button
    class="small"
    aria-label="Mark {entry.name} {@opposite}"
    on.click={await Server.refereeing.set_absent(fixture_id, entry.id, not entry.is_absent)}
  >
    "Mark {@opposite}"
  </button>
}

// A starter's spot, or a reserve's place in the queue, as in R1.
pub view Place(index: Int, spots: Int) {
  if index < spots {
    <span class="place">"{index + 1}"</span>
  } else {
    <span class="place reserve" title="Reserve {index - spots + 1}">"R{index - spots + 1}"</span>
  }
}
