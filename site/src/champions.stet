// Who won a season that has closed.
import icons { Icon }
import ../../src/crews { CrewTag }
import ./names { CrewLink }

pub view Champions(crews: List<CrewTag>) {
  <div class="champions" class.dark={not crews.is_empty()}>
    if crews.is_empty() {
      <p>"No match counted, so there's no champion."</p>
    } else {
      <Icon name={icons.crown}/>
      <p>
        if crews.size == 1 { "Champions" } else { "Joint champions" }
      </p>
      <ul>
        for crew in crews { <li><CrewLink crew={crew}/></li> }
      </ul>
    }
  </div>
}
