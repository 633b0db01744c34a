// What a result is worth. The page that explains the league reads its numbers from here.

// How a match went for one crew, and the points that earns in the standings.
pub table Outcome | points: Int | letter: Str {
  won             | 3           | "W"
  drawn           | 1           | "D"
  lost            | 0           | "L"
}

pub const starting_rating = 1000

// A duel between equals moves this many rating points.
pub const even_stake = 20

// It moves one more or one fewer for each full step between the two ratings.
pub const rating_step = 20

// How many points the winner of a duel takes from the loser. It's a straight-line version of Elo's
// curve, so that anyone can check it in their head.
pub fn stake(winner_rating: Int, loser_rating: Int) -> Int {
  claim result == promised_stake(winner_rating, loser_rating)

  // A win always counts for something, and an upset counts for at least as much as any other.
  claim 1 <= result <= 39
  claim if winner_rating <= loser_rating { result >= 20 }
  claim if winner_rating >= loser_rating { result <= 20 }

  (even_stake + (loser_rating - winner_rating) / rating_step).clamp(1, 2 * even_stake - 1)
}

// The same, in the words of NOTES.md.
pub spec fn promised_stake(winner_rating: Int, loser_rating: Int) -> Int {
  if loser_rating >= winner_rating {
    min(20 + (loser_rating - winner_rating) / 20, 39)
  } else {
    max(20 - (winner_rating - loser_rating) / 20, 1)
  }
}

expect stake(1000, 1000) == 20 and stake(1019, 1000) == 20 and stake(1000, 1019) == 20
expect stake(1040, 1000) == 18 and stake(1000, 1040) == 22
expect stake(2000, 1000) == 1 and stake(1000, 2000) == 39
