import icons { Icon }
import widgets/toasts
import ./commentary {
  describe_game, describe_sketch, describe_surroundings, explain_foreign_letter, explain_refusal,
}
import ./controls { Controls, press_key }
import ./help { Help, Primer }
import ./hints { Hints }
import ./net { Net }
import ./rack { Record, SketchTiles }
import ./result { Result }
import ./rules/labels { Labels }
import ./saving/notices { DamageNotice, UnsavedNotice }
import ./saving/progress
import ./saving/saved_mode
import ./score { Scoreline }
import ./session
import ./sound { SoundSwitch, Speaker, WebAudio }
import ./stage { Stage }
import ./tray { LetterTray }
import ./week { Week }
import ./word_list { WordList }

with Speaker = WebAudio {}

// No handler can go around the journal's claims, by writing to the browser's storage itself.
claim never uses Storage.set except [
  progress.save_work,
  progress.count_hint,
  saved_mode.save_for_this_tab,
  saved_mode.save_for_new_tabs,
  SoundSwitch,
]

live commentary = match session.refused {
  some(:move(refused)) => explain_refusal(session.game, refused.reason)
  some(:letter(refusal)) => explain_foreign_letter(refusal)
  none if session.is_sketching =>
    describe_sketch(session.sketch, session.game.labels, session.forecast, session.mode)
  none => describe_game(session.game)
}

live is_untouched = session.game.labels == Labels.blank() and session.sketch.steps.is_empty()

view Page() {
  var shows_help = false

  <div class="app" on.keydown={press_key(event)}>
    <header class="masthead">
      <h1><img src="/die.svg" alt=""/>"The Spelling Die"</h1>
      <Week/>
      <SoundSwitch/>
      <button class="ghost icon" aria-label="How to play" on.click={@shows_help = true}>
        <Icon name={icons.circle_help}/>
      </button>
    </header>
    <main>
      <section class="felt dark" aria-label="The table">
        <DamageNotice/>
        <Scoreline/>
        <UnsavedNotice/>
        <div class="stage"><Stage/></div>
        <p id="surroundings" class="sr-only" aria-live="polite">
          {describe_surroundings(session.active_route)}
        </p>
        if session.is_sketching { <SketchTiles/> } else { <Record/> }
        if session.tray is some(tray) { <LetterTray tray={tray}/> }
        <p class="commentary" class.refused={session.refused is not none} role="status">
          {@commentary}
        </p>
        <Controls/>
      </section>
      <aside>
        if session.is_out { <Result/> }
        <Net/>
        if @is_untouched { <Primer/> } else { <WordList/> }
        if not session.is_out { <Hints/> }
      </aside>
    </main>
    if @shows_help { <Help on.close={@shows_help = false}/> }
    <toasts.ToastList/>
  </div>
}
