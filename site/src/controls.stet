// The buttons under the board, and the keys that do the same.
import icons { Icon }
import ./rules/compass { Direction }
import ./session

table arrow_icon(direction: Direction) -> icons.Drawing {
  :north => icons.arrow_up
  :east  => icons.arrow_right
  :south => icons.arrow_down
  :west  => icons.arrow_left
}

table arrow_key(key: Str) -> Direction? {
  "ArrowUp"    => :north
  "ArrowRight" => :east
  "ArrowDown"  => :south
  "ArrowLeft"  => :west
  else         => none
}

// A field holds only one letter, so the arrows move the die even from there. They also take the
// focus away, or else Backspace would rub out a letter in place of a move.
pub fn press_key(event: KeyEvent) {
  if event.ctrl or event.alt or event.meta { return }
  if arrow_key(event.key) is some(direction) {
    event.prevent_default()
    Window.focus("board")
    session.move(direction)
  } else if event.key == "Backspace" and not event.in_text_field {
    event.prevent_default()
    session.undo()
  }
}

pub view Controls() {
  live has_moved = not session.active_route.steps.is_empty()
  live verb = if session.is_sketching { "Pencil" } else { "Roll" }
  live can_follow = session.game.labels.is_complete() and not session.sketch.steps.is_empty()

  <div class="controls">
    <div class="button-set tools" role="group" aria-label="Tool">
      <button aria-pressed={session.is_sketching} on.click={session.use_pencil(true)}>
        <Icon name={icons.pencil}/>"Pencil"
      </button>
      <button
        aria-pressed={not session.is_sketching}
        disabled={not session.game.labels.is_complete()}
        on.click={session.use_pencil(false)}
      >
        <Icon name={icons.box}/>"Roll"
      </button>
    </div>
    <div class="button-set">
      for direction in [Direction.west, :north, :south, :east] {
        <button
          class="icon"
          aria-label="{@verb} {direction.word}"
          on.click={session.move(direction)}
        >
          <Icon name={arrow_icon(direction)}/>
        </button>
      }
    </div>
    <div class="button-set">
      <button disabled={not @has_moved} on.click={session.undo()}>
        <Icon name={icons.undo_2}/>"Undo"
      </button>
      <button disabled={not session.can_bring_back} on.click={session.bring_back()}>
        <Icon name={icons.history}/>"Bring back"
      </button>
      <button disabled={not @has_moved} on.click={session.restart()}>
        <Icon name={icons.rotate_ccw}/>"Restart"
      </button>
    </div>
    <button
      class.ready={session.is_sketching and session.forecast.gets_out()}
      disabled={not @can_follow}
      on.click={session.follow_sketch()}
    >
      <Icon name={icons.play}/>"Roll the sketch"
    </button>
  </div>
}
