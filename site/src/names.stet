// How crews and athletes are shown wherever they're named.
import ../../src/crews { CrewTag }

// A shield in the crew's color. Its initials are drawn by the style sheet, so that a screen reader
// and a copy get only the name.
pub view Crest(crew: CrewTag) {
  <span
    class="crest"
    style.background-color={crew.color.shade}
    data-initials={initials(crew.name)}
  ></span>
}

pub view CrewLink(crew: CrewTag) {
  <a class="crew-link" href="/crews/{crew.id}"><Crest crew={crew}/>{crew.name}</a>
}

pub view AthleteLink(id: Str, name: Str) { <a class="name-link" href="/athletes/{id}">{name}</a> }

fn initials(name: Str) -> Text {
  var letters = ""
  for word in name.split(' ') {
    for letter in word.chars {
      if letters.char_count() < 2 { letters.push_char(letter) }
      break
    }
  }

  letters
}

expect initials("Iron  Ravens of Leith") == "IR" and initials("Élan") == "É"
