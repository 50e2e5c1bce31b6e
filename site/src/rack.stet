// The row of tiles under the board.
import ./letter_field { LetterField }
import ./picture/cube { face_color }
import ./rules/labels { letter_text }
import ./rules/lettering { placings_of }
import ./rules/reading { Reading, reading_of }
import ./session

// The rolls from `start` up to `end`.
data Group { key start: Int, end: Int, is_word: Bool }

fn groups_of(reading: Reading) -> List<Group> {
  var groups = List<Group>(), start = 0
  for word in reading.words {
    groups.push(Group { start, end: start + word.size, is_word: true })
    start += word.size
  }

  if not reading.rest.is_empty() {
    groups.push(Group { start, end: start + reading.rest.size, is_word: false })
  }

  groups
}

// The letters that have come up, grouped into words.
pub view Record() {
  live game = session.game

  <div class="rack" role="group" aria-label="Record" follow={@game.rolls()}>
    for group in groups_of(reading_of(@game.lexicon, @game.record)) {
      <span class="group" class.word={group.is_word}>
        for i, step in @game.route.steps[group.start..group.end] key i {
          face = step.place.pose.top
          <span class="tile" style.background-color={face_color(face)}>
            {letter_text(@game.labels.on(face))}
          </span>
        }
      </span>
    }
    <Slots used={@game.rolls()}/>
  </div>
}

// The faces that the sketch would bring up. Their fields stay in one flat row, since regrouping
// them would take the focus from someone who's typing.
pub view SketchTiles() {
  live words = groups_of(session.forecast.reading).filter(group => group.is_word)

  <div class="rack" role="group" aria-label="Sketch" follow={session.sketch.steps.size}>
    for roll, step in session.sketch.steps key roll {
      face = step.place.pose.top
      <span
        class="group"
        class.in-word={@words.any(word => word.start <= roll < word.end)}
        class.word-end={@words.any(word => word.end == roll + 1)}
        class.unreadable={session.forecast.halt == :unreadable and session.forecast.rolls == roll}
        class.unused={session.forecast.gets_out() and session.forecast.rolls <= roll}
      >
        <LetterField
          id="sketch-{roll}"
          face={face}
          is_on_sketch={true}
          aria-label="Roll {roll + 1}, face {face.number}"
          on.fill={paste_from(roll, value)}
          on.advance={focus_after(roll)}
          on.retreat={if roll > 0 { Window.focus("sketch-{roll - 1}") }}
          on.enter={session.follow_sketch()}
        />
      </span>
    }
    <Slots used={session.sketch.steps.size}/>
  </div>
}

// Tiles that repeat an earlier face are filled already, but they still take a keystroke, so that a
// word can be typed as it's spelled.
fn focus_after(roll: Int) {
  if roll + 1 < session.sketch.steps.size { Window.focus("sketch-{roll + 1}") }
}

// Typing on the last tile leaves the focus there, so that's where a paste that reaches it ends.
fn paste_from(roll: Int, text: Str) {
  faces = session.sketch.steps[roll..].map(step => step.place.pose.top)
  placings = placings_of(text, faces)
  if session.write(placings, is_on_sketch: true) {
    Window.focus("sketch-{roll + min(placings.size, faces.size - 1)}")
  }
}

// An empty slot for each roll that's left within par.
view Slots(used: Int) {
  for _ in used..session.puzzle.par() { <span class="slot"></span> }
}
