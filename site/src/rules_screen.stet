// The league's rules, in the words that its people would use.
import ../../share/points { even_stake, Outcome, rating_step, stake, starting_rating }
import ./layout { Shell }

view RulesScreen() at "/rules" in Shell {
  <title>"How it works"</title>
  <h1>"How it works"</h1>
  <ol>
    <Rule title="Pick in secret">
      "A match is a row of pull-up duels, from the top spot down. Each captain puts their athletes in order, with reserves after the starters, and seals the lineup. Nobody else can see it, not even the referee or an organizer."
    </Rule>
    <Rule title="No hiding">
      "Nobody may go below a teammate who is rated lower by more than the match's margin, and reserves count as below everyone. With a margin of 50, a 1050 may go below a 1000, but a 1051 may not. Nobody may be picked twice. So that the ratings are up to date, a crew can't seal until its earlier matches are over."
    </Rule>
    <Rule title="One reveal">
      "Both lineups appear the moment that the second is sealed, and neither can be changed. If a crew hasn't sealed by the start, and isn't waiting for an earlier match, the referee can award the match to the one that has."
    </Rule>
    <Rule title="Reserves step in">
      "An absent athlete's spot goes to the first reserve who is there, hasn't taken a higher spot, and fits it: the margin still has to hold, against those above and the starters listed below. If nobody fits, the duel is forfeited."
    </Rule>
    <Rule title="Crews earn points">
      "The crew that wins more duels gets {Outcome.won.points} points, and a draw gives each {Outcome.drawn.points}. A match counts once its referee has declared the result."
    </Rule>
    <Rule title="Seasons crown champions">
      "In a season, each pair of crews meets once or twice, and the table starts afresh. Once every match is over, a neutral organizer closes it for good, and the crews that are ranked first are champions. A friendly counts for the ratings and for all time, but in no season."
    </Rule>
    <Rule title="Athletes earn ratings">
      "Everyone starts at {starting_rating}. Beat an equal and you take {even_stake} points from them. You take one more for each full {rating_step} that they're above you, or one fewer for each that they're below, so a 1000 who beats an 1100 takes {stake(1000, 1100)}. It's never under 1 or over {2 * even_stake - 1}, and a forfeit moves nothing."
    </Rule>
  </ol>
}

view Rule(title: Str, children: view()) { <li class="card"><h2>{title}</h2><p>children()</p></li> }
