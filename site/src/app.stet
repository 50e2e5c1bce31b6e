import ./commentary { describe_game, explain_refusal }
import ./controls { Controls, press_key }
import ./net { Net }
import ./rack { Record }
import ./session
import ./stage { Stage }

live commentary = match session.refused {
  some(refused) => explain_refusal(session.game, refused.reason)
  none => describe_game(session.game)
}

view Page() {
  <div class="app" on.keydown={press_key(event)}>
    <header class="masthead">
      <h1>"The Spelling Die"</h1>
    </header>
    <main>
      <section class="felt dark" aria-label="The table">
        <div class="stage"><Stage/></div>
        <Record game={session.game} par={session.puzzle.par()}/>
        <p class="commentary" class.refused={session.refused is not none} role="status">
          {@commentary}
        </p>
        <Controls/>
      </section>
      <aside>
        <Net/>
      </aside>
    </main>
  </div>
}
