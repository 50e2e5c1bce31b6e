// What the player sees once the die is out.
import icons { Icon }
import widgets/toasts
import ./calendar
import ./rules/journal { Score, near_par }
import ./rules/reading { reading_of }
import ./saving/progress
import ./score { Stars, star_count, title_of }
import ./session

// The setter's words are the Challenge's answer, so Free play keeps them back until that's solved.
live hides_answer = session.mode == :free_play
  and star_count(progress.best(session.puzzle_id, :challenge), session.puzzle.par()) < 3

// It gives no letters away, so that it's safe to send to someone who hasn't played.
fn boast(score: Score, par: Int) -> Text {
  stars = "★".repeat(score.stars(par)) + "☆".repeat(3 - score.stars(par))
  hints = if score.hints == 0 { "no hints" } else { score.hints.with_noun("hint", "hints") }
  mode = if session.mode == :challenge { "Challenge: " } else { "" }
  "The Spelling Die 🎲 {mode}{title_of(session.puzzle_id)}\n{stars} {score.rolls} rolls, par {par}, {hints}"
}

action share() {
  skip if running

  best = progress.best(session.puzzle_id, session.mode) else return
  if await Clipboard.write(boast(best, session.puzzle.par())) {
    toasts.show("Your best score is copied, ready to paste.", kind: :success)
  } else {
    toasts.show("This browser wouldn’t copy your score.", kind: :error)
  }
}

fn verdict(stars: Int, par: Int, words: [Text]) -> Text {
  match stars {
    3 if @hides_answer => "That’s par."
    3 if words == session.puzzle.words => "That’s par, with the setter’s own words."
    3 => "That’s par. The setter had {session.puzzle.words.join(" ")}."
    2 => "Get out in {par} for the third star."
    else => "Get out in {par + near_par} for two stars, or {par} for three."
  }
}

pub view Result() {
  live par = session.puzzle.par()
  live stars = Score { rolls: session.game.rolls(), hints: 0 }.stars(@par)
  live words = reading_of(session.game.lexicon, session.game.record).words

  <section class="panel result">
    <header>
      <h2>"Out in {session.game.rolls()}!"</h2>
      <Stars count={@stars}/>
    </header>
    <p>{verdict(@stars, @par, @words)}</p>
    <div class="button-set">
      if session.puzzle_id == :warm_up {
        <button class="primary" on.click={session.open(:daily(calendar.today))}>
          "Play today’s puzzle"
        </button>
      } else {
        <button class="primary" on.click={share()}><Icon name={icons.share_2}/>"Share"</button>
      }
      <button on.click={session.restart()}>"Try another way"</button>
      if @hides_answer {
        <button on.click={session.choose(:challenge)}>"Try the challenge"</button>
      }
    </div>
  </section>
}
