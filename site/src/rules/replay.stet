// Writes the work on a puzzle down as a draft, and plays a draft back by the rules.
import ./board { Board }
import ./game { Game, may_follow }
import ./journal { Draft }
import ./labels { Labels }
import ./lexicon { Lexicon }
import ./route { Route, same_directions_same_steps }

pub fn draft_of(game: Game, sketch: Route) -> Draft {
  Draft {
    labels: game.labels.spelled(),
    route: game.route.directions(),
    sketch: sketch.directions(),
  }
}

pub fn game_from(draft: Draft, lexicon: Frozen<Lexicon>, board: Board) -> Game {
  var game = Game(lexicon, board, Labels.from_spelled(draft.labels))
  game.roll_along(draft.route)
  game
}

pub fn sketch_from(draft: Draft, board: Board) -> Route { Route.along(board, draft.sketch) }

// No letter or roll is lost by putting a game away and coming back to it.
pub fn a_saved_game_comes_back(game: Game, sketch: Route) -> ProofOnly<Bool> {
  claim result

  restored = game_from(draft_of(game, sketch), game.lexicon, game.route.board)
  proof same_directions_same_steps(restored.route, game.route, restored.route.steps.size)
  prove restored.route.steps.size == game.route.steps.size by {
    if restored.route.steps.size < game.route.steps.size { may_follow(restored, game) }
  }

  proof_only(
    restored.labels == game.labels
      and restored.route.steps == game.route.steps
      and restored.record == game.record
  )
}

pub fn a_saved_sketch_comes_back(game: Game, sketch: Route) -> ProofOnly<Bool> {
  claim result

  restored = sketch_from(draft_of(game, sketch), sketch.board)
  proof same_directions_same_steps(restored, sketch, restored.steps.size)
  proof_only(restored.steps == sketch.steps)
}
