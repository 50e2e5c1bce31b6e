// How the player has done on the open puzzle.
import icons { Icon }
import locale
import ./modes { ModeSwitch }
import ./rules/daily { PuzzleId }
import ./rules/journal { Score }
import ./saving/progress
import ./session

live best = progress.best(session.puzzle_id, session.mode)

pub fn title_of(id: PuzzleId) -> Text {
  match id {
    :warm_up => "Warm-up"
    :daily(day) => "{locale.weekday_name(day.weekday())}, {locale.date(day)}"
  }
}

pub fn star_count(best: Score?, par: Int) -> Int { best?.stars(par) else 0 }

pub view Stars(count: Int) {
  <span class="stars" role="img" aria-label="{count} of 3 stars">
    for star in 0..3 {
      <span class.earned={star < count}><Icon name={icons.star}/></span>
    }
  </span>
}

pub view Scoreline() {
  <header class="scoreline">
    <h2>{title_of(session.puzzle_id)}</h2>
    <ModeSwitch/>
    <p>"Rolls " <b>"{session.game.rolls()}"</b></p>
    <p>"Par " <b>"{session.puzzle.par()}"</b></p>
    if @best is some(best) { <p>"Best " <b>"{best.rolls}"</b></p> }
    <Stars count={star_count(@best, session.puzzle.par())}/>
  </header>
}
