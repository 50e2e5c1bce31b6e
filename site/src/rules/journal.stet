// What's kept between visits: the work in progress on each puzzle, and its best score.
import json { Json }
import ./compass { Direction }
import ./daily { PuzzleId }

// Only the moves are saved. They're replayed by the rules, so edited text can't make an illegal
// game.
pub data Draft { labels: Text = "", route: List<Direction> = [], sketch: List<Direction> = [] }

// `hints` is how many had been taken when the score was made.
pub data Score { rolls: Int, hints: Size }

pub data Entry { draft: Draft = Draft {}, hints: Size = 0, best: Score? = none }

pub data Journal { entries: Map<Text, Entry> = Map() }
pub Journal is Json

fn key_of(id: PuzzleId) -> Text {
  match id {
    :warm_up => "warm-up"
    :daily(day) => "{day}"
  }
}

pub fn Journal.entry(self, id: PuzzleId) -> Entry { @entries.get(key_of(id)) else Entry {} }

pub fn Journal.keep(edit self, id: PuzzleId, draft: Draft, winning_rolls: Int?) {
  @entries.get_or_insert(key_of(id), Entry {}).keep(draft, winning_rolls)
}

pub fn Journal.count_hint(edit self, id: PuzzleId) {
  @entries.get_or_insert(key_of(id), Entry {}).hints += 1
}

// `winning_rolls` is the length of the draft's route, if that gets out.
fn Entry.keep(edit self, draft: Draft, winning_rolls: Int?) {
  // A best score is never lost or made worse, and is always at least as good as this game.
  claim if old @best is some(before) { @best is some(best) and best.rolls <= before.rolls }
  claim if winning_rolls is some(rolls) { @best is some(best) and best.rolls <= rolls }
  claim @best == old @best or @best?.rolls == winning_rolls

  @draft = draft
  rolls = winning_rolls else return
  if @best is some(best) and best.rolls <= rolls { return }
  @best = Score { rolls, hints: @hints }
}

// How many rolls over par still earn two stars.
pub const near_par = 4

pub fn Score.stars(self, par: Int) -> Int {
  if @rolls <= par { 3 } else if @rolls <= par + near_par { 2 } else { 1 }
}
