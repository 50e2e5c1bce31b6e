// Seven days of puzzles to choose from, with the stars that each has earned.
import icons { Icon }
import locale
import time { Date }
import ./calendar
import ./rules/daily { PuzzleId, recipe_for }
import ./saving/progress
import ./score { Stars, star_count, title_of }
import ./session

pub view Week() {
  var weeks_back = 0
  live days =
    List.filled_by(7, i => calendar.today.plus_days(i - 6 - 7 * @weeks_back)).filter_map(day => day)

  <nav class="week" aria-label="Puzzles">
    <p class="week-mode"><b>{session.mode.title}</b>" stars"</p>
    <button class="ghost icon" aria-label="Earlier days" on.click={@weeks_back += 1}>
      <Icon name={icons.chevron_left}/>
    </button>
    for day in @days key "{day}" { <Day day={day}/> }
    <button
      class="ghost icon"
      aria-label="Later days"
      disabled={@weeks_back == 0}
      on.click={@weeks_back -= 1}
    >
      <Icon name={icons.chevron_right}/>
    </button>
  </nav>
}

view Day(day: Date) {
  live id = PuzzleId.daily(day)
  live stars = star_count(progress.best(@id, session.mode), recipe_for(@id).par)

  <button
    class="plain day"
    aria-label={title_of(@id)}
    aria-description="{@stars} of 3 stars in {session.mode.title}"
    aria-pressed={session.puzzle_id == @id}
    on.click={session.open(@id)}
  >
    if day == calendar.today {
      "Today"
    } else {
      "{locale.weekday_name(day.weekday(), short: true)} {day.day}"
    }
    <Stars count={@stars}/>
  </button>
}
