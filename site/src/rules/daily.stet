// Which puzzle belongs to which day.
import time { Date }
import ./setter { Puzzle, Recipe, set_puzzle }

pub type PuzzleId = warm_up | daily(Date)

const warm_up_recipe = Recipe { columns: 4, rows: 4, par: 6, walls: 5, spinners: 0, decoys: 0 }

// The puzzles grow through the week, from Monday to Sunday.
const weekday_recipes = [
  Recipe { columns: 5, rows: 5, par: 7, walls: 8, spinners: 1, decoys: 1 },
  Recipe { columns: 6, rows: 5, par: 8, walls: 11, spinners: 1, decoys: 1 },
  Recipe { columns: 6, rows: 5, par: 8, walls: 12, spinners: 2, decoys: 1 },
  Recipe { columns: 6, rows: 5, par: 9, walls: 12, spinners: 1, decoys: 2 },
  Recipe { columns: 6, rows: 6, par: 10, walls: 16, spinners: 2, decoys: 2 },
  Recipe { columns: 7, rows: 6, par: 10, walls: 20, spinners: 2, decoys: 2 },
  Recipe { columns: 7, rows: 6, par: 12, walls: 20, spinners: 3, decoys: 2 },
]

pub fn recipe_for(id: PuzzleId) -> Recipe {
  if id is :daily(day) { weekday_recipes[day.weekday() - 1] } else { warm_up_recipe }
}

pub fn puzzle_for(id: PuzzleId) -> Puzzle {
  // The week's stars go by the recipe's par, so as not to set seven puzzles.
  claim result.par() == recipe_for(id).par

  set_puzzle(recipe_for(id), if id is :daily(day) { day.day_number() } else { 1 })
}
