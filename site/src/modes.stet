// The switch between Free play and Challenge.
import ./rules/challenge { Mode }
import ./session

pub view ModeSwitch() {
  <div class="button-set modes" role="group" aria-label="Mode">
    for mode in Mode.all {
      <button aria-pressed={session.mode == mode} on.click={session.choose(mode)}>
        {mode.title}
      </button>
    }
  </div>
}
