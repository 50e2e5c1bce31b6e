// The rules, in brief for a newcomer and in full on request.
import widgets/dialog
import ./commentary { how_to_letter }
import ./rules/journal { near_par }
import ./session

pub view Primer() {
  <section class="panel primer">
    <h2>"How it goes"</h2>
    <ol>
      <li>"{how_to_letter(session.mode)}."</li>
      <li>"Roll it to the exit, by arrow keys or by dragging."</li>
      <li>"The letters that land on top must spell words, one after another."</li>
    </ol>
    <p class="muted">
      "It helps to pencil a route first, and then fit words to the faces that come up."
    </p>
    if session.puzzle_id == :warm_up {
      <p class="muted">
        "On this board, one way out brings up six different faces. Find it, and "
        match session.mode {
          :free_play => "any six-letter word in the list will do."
          :challenge => "make one word of the tray’s letters."
        }
      </p>
    } else {
      <button on.click={session.open(:warm_up)}>"New here? Try the warm-up"</button>
    }
  </section>
}

pub view Help(on.close) {
  <dialog.Dialog class="help" aria-label="How to play" on.close={on.close()}>
    // Otherwise the first button would get the focus, and a short window would open at the end.
    <h2 tabindex="-1" autofocus>"How to play"</h2>
    <p>
      "{how_to_letter(session.mode)}, and roll it to the exit. Each roll records the letter that lands on top. The letter that’s on top at the start isn’t recorded. You’re out when you reach the exit with whole words, such as STAR TEA."
    </p>
    <dl>
      <dt>"Modes"</dt>
      <dd>
        "Free play lets you choose the letters, and Challenge gives you the setter’s six. Each keeps its own work and stars, but they share a day’s hints."
      </dd>
      if session.mode == :challenge {
        <dt>"The tray"</dt>
        <dd>
          "Type on a face or a tile, or pick a letter and then its place, by touch, mouse or Enter. Pick it again to put it down. If it’s on another face, the two faces trade."
        </dd>
      }
      <dt>"Spelling"</dt>
      <dd>
        "A roll is refused if the record couldn’t be read as words and then the beginning of another. Words have three to six letters, and come from a built-in list."
      </dd>
      <dt>"The die"</dt>
      <dd>
        "Opposite faces, which share a color, never follow each other. "
        match session.mode {
          :free_play => "You may use a letter twice."
          :challenge => "Each of the tray’s letters goes on just one face."
        }
        " Changing a letter restarts the route."
      </dd>
      <dt>"Spinners"</dt>
      <dd>
        "A purple corner gives the die a quarter turn, the way that its arrows point. The top letter stays, but the sides change places."
      </dd>
      <dt>"The pencil"</dt>
      <dd>
        "Sketch any route to see which faces would come up, and type words straight onto its tiles."
      </dd>
      <dt>"Pasting"</dt>
      <dd>
        "Paste several letters on a face or a tile, and they fill it and the ones after it. Anything but A to Z is skipped."
        if session.mode == :challenge { " A letter that isn’t in the tray stops the whole paste." }
      </dd>
      <dt>"Stars"</dt>
      <dd>
        "Getting out earns one, within {near_par} rolls of par two, and in par three. Par is the shortest way to the exit, and can always be spelled."
      </dd>
      <dt>"Moving"</dt>
      <dd>
        "Drag the die, click a square in line with it, or use the arrow keys. Backspace undoes a move."
      </dd>
      <dt>"Bring back"</dt>
      <dd>
        "If Wipe, a restart, a new letter, a hint or rolling the sketch throws work away, this puts it all back as it was. Press it again to swap back. It lasts until you reload, switch modes or open another board."
      </dd>
    </dl>
    <footer>
      <button
        on.click={
          session.open(:warm_up)
          on.close()
        }
      >
        "Try the warm-up"
      </button>
      <button class="primary" on.click={on.close()}>"Got it"</button>
    </footer>
  </dialog.Dialog>
}
