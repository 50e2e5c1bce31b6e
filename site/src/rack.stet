// The letters that have come up, grouped into words.
import ./picture/cube { face_color }
import ./rules/game { Game }
import ./rules/labels { letter_text }
import ./rules/reading { reading_of }

// A run of rolls, from `start` up to `end`.
data Group { key start: Int, end: Int, is_word: Bool }

fn groups_of(game: Game) -> List<Group> {
  var groups = List<Group>(), start = 0
  for word in reading_of(game.lexicon, game.record).words {
    groups.push(Group { start, end: start + word.size, is_word: true })
    start += word.size
  }

  if start < game.rolls() {
    groups.push(Group { start, end: game.rolls(), is_word: false })
  }

  groups
}

// Empty slots show how many rolls are left within par.
pub view Record(game: Game, par: Int) {
  <div class="rack" role="group" aria-label="Record">
    for group in groups_of(game) {
      <span class="group" class.word={group.is_word}>
        for roll in group.start..group.end {
          face = game.route.steps[roll].place.pose.top
          <span class="tile" style.background-color={face_color(face)}>
            {letter_text(game.labels.on(face))}
          </span>
        }
      </span>
    }
    for _ in game.rolls()..par { <span class="slot"></span> }
  </div>
}
