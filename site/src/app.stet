import locale
import time
import ./rules/daily { puzzle_for }
import ./stage { Stage }

var puzzle = puzzle_for(:daily(locale.local_date(Clock.now()) else time.date(Clock.now())))

view Page() {
  <main>
    <h1>"The Spelling Die"</h1>
    <Stage game={@puzzle.answer}/>
  </main>
}
