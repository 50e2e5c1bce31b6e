// The words that a die can spell. Walls are left out of account, since they're the player's
// problem.
import ./game { Game }
import ./labels { Labels }
import ./lexicon { Lexicon }
import ./reading { open_beginnings }

// Shortest first, since short words are the easiest to fit between walls.
pub fn words_on(lexicon: Lexicon, labels: Labels) -> List<Text> {
  lexicon.words.filter(word => labels.can_spell(word)).sorted_by(word => word.size)
}

// The words that the record has begun, and that the die could finish from the face that's on top.
pub fn words_under_way(game: Game) -> List<Text> {
  top = game.route.end().pose.top
  var found = Set<Text>()
  for begun in open_beginnings(game.lexicon, game.record) {
    if begun.is_empty() { continue }
    for word in game.lexicon.beginning_with(begun) {
      if word != begun and game.labels.can_go_on(top, word.bytes[begun.size..]) { found.add(word) }
    }
  }

  found.keys()
}
