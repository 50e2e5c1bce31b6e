// The die unfolded, with a field for each face.
import icons { Icon }
import ./commentary { explain_foreign_letter }
import ./letter_field { LetterField }
import ./rules/die { Face }
import ./rules/labels { Labels }
import ./rules/lettering { placings_of }
import ./session

// Where each face is while the die is on the start, in the order that the net is read.
table Side | face: Face {
  top      | :one
  left     | :four
  front    | :two
  right    | :three
  back     | :five
  bottom   | :six
}

// After the last face comes any that was skipped, and then the board.
fn focus_after(side: Side) {
  skipped = Side.all.first_where(it => session.game.labels.on(it.face) is none)
  if Side.all.get(Int(side) + 1) is some(next) {
    Window.focus("face-{next.name}")
  } else {
    Window.focus(if skipped is some(blank) { "face-{blank.name}" } else { "board" })
  }
}

fn paste_from(first: Side, text: Str) {
  sides = Side.all[Int(first)..]
  placings = placings_of(text, sides.map(side => side.face))
  if session.write(placings) { focus_after(sides[placings.size - 1]) }
}

pub view Net() {
  <section class="panel">
    <header>
      <h2>"Letter your die"</h2>
      <button
        class="ghost small"
        disabled={session.game.labels == Labels.blank()}
        on.click={session.wipe()}
      >
        <Icon name={icons.eraser}/>"Wipe"
      </button>
    </header>
    <div class="net">
      for side in Side.all {
        <div class="side-{side.name}">
          <LetterField
            id="face-{side.name}"
            face={side.face}
            aria-label="Face {side.face.number}, {side.name}"
            on.fill={paste_from(side, value)}
            on.advance={focus_after(side)}
            on.retreat={
              if Side.all.get(Int(side) - 1) is some(before) { Window.focus("face-{before.name}") }
            }
          />
          <small aria-hidden="true">{side.name}</small>
        </div>
      }
    </div>
    // On a phone, the commentary is out of sight of someone who's typing here.
    if session.refused is some(:letter(refusal)) {
      <p class="danger net-refusal" aria-hidden="true">{explain_foreign_letter(refusal)}</p>
    }
    <p class="muted">
      "Faces of one color are opposite, so they never follow each other. Changing a letter restarts the route."
    </p>
  </section>
}
