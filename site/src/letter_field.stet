// A tile that shows the letter on one face of the die, and can be typed over.
import browser
import ./picture/cube { face_color }
import ./rules/die { Face }
import ./rules/labels { Letter, letter_from, letter_text }
import ./rules/lettering { Placing, retyped }
import ./session

// `on.advance` asks for the focus to move on, once a letter has been typed. `on.retreat` asks for
// it to go back, at a Backspace on a blank. `on.enter` hears Enter, unless that places a letter
// from the tray. `on.fill` sends text that was pasted here, since that's for the later fields too.
pub view LetterField(
  face: Face,
  is_on_sketch: Bool = false,
  on.fill: Text,
  on.advance,
  on.retreat,
  on.enter,
  ...input,
) {
  fn write(letter: Letter?) -> ignorable Bool {
    session.write([Placing { face, letter }], is_on_sketch: is_on_sketch)
  }

  fn type_in(typed: Str) {
    if not write(retyped(session.game.labels.on(face), typed)) { return }
    if typed.bytes.last() is some(byte) and letter_from(byte) is not none { on.advance() }
  }

  // An edit goes straight to the die, and not into the field. So it doesn't matter where the caret
  // is, and the browser is left with nothing to undo.
  fn intercept(handle: EventHandle) {
    request = input_event_of(handle) else return
    if not request.cancelable { return }
    request.prevent_default()
    if request.data is some(typed) { return type_in(typed) }
    is_lettered = session.game.labels.on(face) is not none
    if request.input_type.starts_with("delete") and is_lettered { write(none) }
  }

  // An input method's edits can't be intercepted, and nor can every undo or redo of one. What it
  // wrote counts here, and not the old letter that its caret may have left beside that.
  fn take_edit(text: Str, handle: EventHandle) {
    change = input_event_of(handle) else return type_in(text)
    if not change.input_type.starts_with("history") { type_in(change.data else text) }
  }

  fn place_picked() {
    if session.picked is some(letter) { write(letter) }
  }

  fn press_key(event: KeyEvent) {
    if event.key is "Enter" | " " and session.picked is not none {
      event.prevent_default()
      place_picked()
    } else if event.key == "Enter" and not event.repeat {
      on.enter()
    } else if event.key == "Backspace" and session.game.labels.on(face) is none {
      event.prevent_default()
      on.retreat()
    }
  }

  <input
    class="tile"
    style.background-color={face_color(face)}
    placeholder="{face.number}"
    autocomplete="off"
    autocapitalize="characters"
    spellcheck="false"
    value={letter_text(session.game.labels.on(face))}
    on.beforeinput={intercept(event.handle)}
    on.input={take_edit(value, event.handle)}
    on.paste.prevent={on.fill(event.text)}
    on.keydown={press_key(event)}
    // A field that took the focus from a tap would raise a phone's keyboard.
    inputmode={if session.picked is none { "text" } else { "none" }}
    on.mousedown={if session.picked is not none { event.prevent_default() }}
    on.click={place_picked()}
    on.focus={select_text(event.handle)}
    ...
  />
  // A blank face has its number as its placeholder.
  if session.game.labels.on(face) is not none {
    <span class="face-number" aria-hidden="true">"{face.number}"</span>
  }
}

fn input_event_of(handle: EventHandle) -> InputEvent? { browser.event_of(handle)?.as<InputEvent>() }

fn select_text(event: EventHandle) {
  if browser.event_of(event)?.target?.as<HTMLInputElement>() is some(field) { field.select() }
}
