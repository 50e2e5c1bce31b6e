// The Challenge's six letters.
import ./rules/challenge { Tray }
import ./rules/labels { letter_text }
import ./session

pub view LetterTray(tray: Tray) {
  <div class="tray" role="group" aria-label="Tray">
    for letter in tray.letters() {
      <span class="tile" class.placed={session.game.labels.face_with(letter) is not none}>
        {letter_text(letter)}
      </span>
    }
  </div>
}
