// The Challenge's six letters, which can be picked up and put on a face or a tile.
import ./rules/challenge { Tray }
import ./rules/labels { letter_text }
import ./session

pub view LetterTray(tray: Tray) {
  <div class="tray" role="group" aria-label="Tray">
    for i, letter in tray.letters() key i {
      holder = session.game.labels.face_with(letter)
      <button
        id="tray-{i}"
        class="tile"
        class.placed={holder is not none}
        aria-description={holder.map(face => "On face {face.number}")}
        aria-pressed={session.picked == letter}
        on.click={
          session.pick(letter)

          // Safari would leave the focus in a face's field, and the keyboard up.
          Window.focus("tray-{i}")
        }
      >
        {letter_text(letter)}
      </button>
    }
  </div>
}
