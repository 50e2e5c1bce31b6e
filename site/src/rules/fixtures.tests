// Boards and moves for the tests, written so that they can be checked by eye.
import ./board { Board }
import ./compass { Direction }
import ./labels { Labels }
import ./lexicon { Lexicon }
import ./maze { Edge, Maze, Square }

// S is the start, X is the exit, and @ spins the die clockwise.
//
//     +---+---+---+---+
//     | S           @ |
//     +   +---+   +   +
//     |       |       |
//     +   +   +   +   +
//     |             X |
//     +---+---+---+---+
pub fn yard() -> Board {
  walls = Set.of([Edge.south_of(at(1, 0)), Edge.east_of(at(1, 1))])
  var board = Board(Maze { columns: 4, rows: 3, walls }, at(0, 0), at(3, 2))
  board.add_spinner(at(3, 0), :clockwise)
  board
}

pub fn at(column: Int, row: Int) -> Square { Square { column, row } }

// Reads compass letters, such as "EES".
pub fn moves(letters: Str) -> List<Direction> {
  letters.bytes.map(letter => match letter {
    'N' => Direction.north
    'E' => Direction.east
    'S' => Direction.south
    'W' => Direction.west
    else => panic("that isn't a compass letter")
  })
}

// With only three letters, a random die often spells something, and often has a letter twice.
pub type Trio = a | e | t

pub fn die_from(faces: [Trio; 6]) -> Labels {
  Labels.from_spelled(faces.map(it => it.name).join(""))
}

// Some of these begin or end others, so that a record can be read in several ways.
pub fn trio_words() -> Lexicon {
  Lexicon(["AT", "ATE", "EAT", "ETA", "TAT", "TATE", "TEA", "TEAT", "TEE", "TEETEE"])
}

// A board as text, in the style of the yard above. % spins the die counterclockwise.
pub fn drawing(board: Board) -> Text {
  maze = board.maze
  var text = "+" + "---+".repeat(maze.columns)
  for row in 0..maze.rows {
    var middle = "|", below = "+"
    for column in 0..maze.columns {
      square = at(column, row)
      middle.add(" {mark_on(board, square)} {if maze.is_open(square, :east) { " " } else { "|" }}")
      below.add(if maze.is_open(square, :south) { "   +" } else { "---+" })
    }

    text.add("\n{middle}\n{below}")
  }

  text
}

fn mark_on(board: Board, square: Square) -> Char {
  match board.spinners.get(square) {
    some(:clockwise) => '@'
    some(:counterclockwise) => '%'
    none if square == board.start => 'S'
    none if square == board.exit => 'X'
    none => ' '
  }
}

// A saved journal with these days, each written as in `"warm-up":{"hints":1}`. It doesn't use the
// page's own encoder, so that a change of format can't pass unnoticed.
pub fn journal_text(days: [Text]) -> Text { `{"entries":{` + days.join(",") + `}}` }
