// Playing on when a save fails, and the notice of that: rule 7 of the README.
import random
import test_tabs { BrowserTab, css, open_tab, role, wait }
import ../player {
  die_of, figures, mode_of, monday, on_show_in_pencil, open_challenge, open_still,
  open_still_with_die, open_with_die, par_die, par_route, record_of, saturday, steer, sunday,
  write_die,
}

with test_tabs

// A warning counts only if it outlasts a player who dismisses whatever they can.
fn warns(tab: BrowserTab) -> Bool {
  while tab.is_visible("Dismiss") { tab.click("Dismiss") }
  tab.texts(role(:alert)).any(text => text.contains("saved"))
}

fn has_three_stars(tab: BrowserTab, day: Str) -> Bool {
  (tab.attribute(day, "aria-description") else "").starts_with("3 of 3 stars")
}

test "the game still plays when nothing can be saved" {
  tab = open_tab("/")
  tab.set_storage_full(true)
  write_die(tab, par_die)
  steer(tab, par_route)
  expect record_of(tab) == ["UGLY", "POP"]
}

test "both modes still play, and share their hints, when nothing can be saved" {
  set_time_limit(120s)
  tab = open_with_die(par_die)
  tab.set_storage_full(true)
  steer(tab, "DDL")
  tab.click("Challenge")
  write_die(tab, "POYLGU")
  for label in ["Show a route", "Roll the sketch"] { tab.click(label) }
  wait(3s)
  tab.click("Free play")
  expect record_of(tab) == ["UGL"] and tab.is_visible("Show initials")
  for label in ["Challenge", "Share"] { tab.click(label) }
  expect record_of(tab) == ["GUY", "POLO"] and (tab.copied() else "").ends_with("par 7, 1 hint")
}

test "a tab that has stopped saving says so after each win" {
  set_time_limit(120s)
  tab = open_still_with_die(par_die)
  tab.set_storage_full(true)
  steer(tab, "D")
  _ = warns(tab)
  tab.set_storage_full(false)
  other = open_tab("/")
  other.click(saturday)
  steer(other, "R")

  steer(tab, par_route[1..])
  expect has_three_stars(tab, monday) and (warns(tab) or has_three_stars(open_tab("/"), monday))
  tab.click(sunday)
  write_die(tab, "AHSDRY")
  steer(tab, "LURULULDLLLD")
  expect has_three_stars(tab, sunday) and (warns(tab) or has_three_stars(open_tab("/"), sunday))
}

test "the warning shows in either mode, and goes once the work is saved" {
  tab = open_challenge()
  write_die(tab, par_die)
  expect not warns(tab)
  tab.set_storage_full(true)
  steer(tab, "D")
  expect warns(tab)
  tab.click("Free play")
  expect warns(tab)

  tab.set_storage_full(false)
  tab.click("Challenge")
  steer(tab, par_route[1..])
  expect not warns(tab)
  tab.reload()
  expect tab.is_visible("Out in 7!") and tab.count(css(".tray")) == 1
}

test "a hint that couldn't be saved is saved by a later move in Challenge" {
  tab = open_challenge()
  tab.set_storage_full(true)
  tab.click("Show a route")
  tab.set_storage_full(false)
  expect warns(tab)
  tab.click("Undo")
  expect not warns(tab)
  tab.reload()
  expect tab.is_visible("Show initials")
}

test "the warning goes if the move is undone, or another tab saves the same one" {
  tab = open_with_die(par_die)
  tab.set_storage_full(true)
  steer(tab, "D")
  expect warns(tab)
  tab.set_storage_full(false)
  if each(true, false) { tab.click("Undo") } else { steer(open_tab("/"), "D") }
  expect not warns(tab)
}

test "a tab warns while it has the only copy of a damaged day" {
  tab = open_with_die(par_die)
  tab.store(:local, "spelling-die", `{"entr`)
  expect warns(tab) and die_of(tab) == par_die
  steer(tab, "D")
  expect not warns(tab)
}

test "the warning is small, covers nothing, and is the only notice" {
  (width, height) = each((1280, 800), (320, 568))
  tab = open_challenge()
  tab.resize(width, height)
  tab.set_storage_full(true)
  tab.click("Show a route")
  expect tab.texts(role(:alert)) == ["Some work isn’t saved. A reload would lose it."]
  warning = tab.bounding_box(role(:alert))
  expect warning.height <= 48.0
  expect not tab.bounding_boxes(css("button, input, canvas, h1, h2, .commentary"))
    .any(box => box.overlaps(warning))
}

type Play = move | undo | win | hint | switch_mode | switch_day
type Upset = fill_storage | make_room | save_elsewhere | damage

fn play(tab: BrowserTab, deed: Play) {
  hint = css(".hints button.small")
  match deed {
    :move => steer(tab, "L")
    :undo => tab.press_in(css("#board"), "backspace")
    :win => {
      tab.click(monday)
      tab.paste("Face 1, top", "yoplug")
      tab.click("Roll")
      if tab.is_enabled("Restart") { tab.click("Restart") }
      steer(tab, par_route)
    }
    :hint => if tab.is_visible(hint) { tab.click(hint) }
    :switch_mode => tab.click(if mode_of(tab) == "Challenge" { "Free play" } else { "Challenge" })
    :switch_day => tab.click(if tab.is_visible(css("h2", text: monday)) { sunday } else { monday })
  }
}

fn play_at_random(tab: BrowserTab, edit rng: random.Rng, count: Int) {
  for _ in 0..count { play(tab, Play.all[rng.below(Play.all.size)]) }
}

fn upset(tab: BrowserTab, kind: Upset) {
  match kind {
    :fill_storage => tab.set_storage_full(true)
    :make_room => tab.set_storage_full(false)
    :save_elsewhere => {
      other = open_tab("/")
      other.click(saturday)
      steer(other, "RL")
      other.close()
    }
    :damage => tab.store(:local, "spelling-die", `{"entr`)
  }
}

// The letters, sketch, rolls, score and hints of both days, in both modes.
fn tour_of(tab: BrowserTab) -> List<Text> {
  var work = List<Text>()
  for mode in ["Free play", "Challenge"] {
    tab.click(mode)
    for day in [monday, sunday] {
      tab.click(day)
      work.push("{mode}, {day}: {on_show_in_pencil(tab)}")
      work.append(figures(tab) + tab.texts(css(".hints")))
    }
  }

  work
}

// The play is drawn from a seed, since the 200 runs of a generated test take minutes in Chromium.
test "whatever is played and whatever upsets saving, a tab warns unless a reload loses nothing" {
  set_time_limit(120s)
  (seed, upsets, may_stop_saving) = each<(Int, List<Upset>, Bool)>(
    (1, [:fill_storage], false),
    (2, [:fill_storage, :make_room], false),
    (3, [:fill_storage, :save_elsewhere], false),
    (4, [:fill_storage, :make_room, :save_elsewhere], true),
    (5, [:fill_storage, :damage, :make_room], true),
    (6, [:save_elsewhere, :fill_storage], false),
    (7, [:damage], false),
    (8, [:damage, :fill_storage], false),
  )
  var rng = random.new(seed + each(0, 100))
  tab = open_still()
  play_at_random(tab, edit rng, 4)
  for kind in upsets {
    upset(tab, kind)
    play_at_random(tab, edit rng, if kind == :fill_storage { 5 } else { rng.below(3) })
  }

  if warns(tab) {
    if may_stop_saving { return }
    tab.set_storage_full(false)
    play(tab, :move)

    // A damaged text may stay until there's something new to put in it.
    if upsets.has(:damage) {
      tab.click("Free play")
      tab.type("Face 1, top", "q")
    }

    expect not warns(tab)
  }

  // Opening a day that's won would save it.
  tab.set_storage_full(true)
  held = tour_of(tab)
  tab.reload()
  expect tour_of(tab) == held
}
