// Which mode a tab opens in. A failure to save that is ignored, since it loses no work.
import ../rules/challenge { Mode }

const key = "spelling-die-mode"

// The mode that this tab had before a reload, or else the one that was last chosen in any tab.
pub fn opening_mode() -> Mode {
  name = Storage.get(:session, key) else Storage.get(:local, key) else ""
  Mode.from_name(name) else :free_play
}

pub fn save_for_this_tab(mode: Mode) { _ = Storage.set(:session, key, mode.name) }

pub fn save_for_new_tabs(mode: Mode) { _ = Storage.set(:local, key, mode.name) }
