// The two sides of a match.

pub type Side = home | away

pub table Side.other(self) -> Side {
  :home => :away
  :away => :home
}

claim every side: Side { side.other() != side }

// One of something for each side, such as the crews, the lineups or the score.
pub data Sides<T> { home: T, away: T }

pub fn Sides.on<T: Copy>(self, side: Side) -> T {
  claim identical(result, if side == :home { @home } else { @away })

  match side {
    :home => @home
    :away => @away
  }
}

pub fn both<T: Owned>(make: fn(Side) -> T) -> Sides<T> {
  Sides { home: make(:home), away: make(:away) }
}

// The side with the higher score, or none if they're level.
pub fn leader(score: Sides<Int>) -> Side? {
  claim every side: Side {
    (result == side) == (score.on(side) > score.on(side.other()))
  }

  if score.home > score.away { :home } else if score.away > score.home { :away } else { none }
}
