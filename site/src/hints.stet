// Three hints, which give away the setter's solution a little at a time.
import icons { Icon }
import ./saving/progress
import ./session

const offers = ["Show a route", "Show initials", "Show the words"]

// Each word's first letter, and a dot for each of its others.
fn initials(words: [Text]) -> Text {
  words.map(word => word[..1] + "·".repeat(word.size - 1)).join(" ")
}

pub view Hints() {
  live taken = progress.hints(session.puzzle_id)
  live words = session.puzzle.words

  fn take_hint(event: PointerEvent) {
    // By the second half of a double click, the button is offering the next hint.
    if event.click_count > 1 { return }
    if @taken == 0 { session.sketch_answer() }
    progress.count_hint(session.puzzle_id)
  }

  <section class="panel hints">
    <header>
      <h2>"Stuck?"</h2>
      if offers.get(@taken) is some(offer) {
        <button class="small" on.click={take_hint(event)}>
          <Icon name={icons.lightbulb}/>{offer}
        </button>
      }
    </header>
    if @taken >= 1 {
      <p>
        <button class="link" on.click={session.sketch_answer()}>"This route"</button>
        match @taken {
          1 => " can be spelled in par."
          2 => { " spells " <b>{initials(@words)}</b> }
          else => { " spells " <b>{@words.join(" ")}</b> }
        }
      </p>
    }
  </section>
}
