// A small constraint solver that uses the package. It places queens on a chessboard so that none
// attacks another, and retracts each guess that leads nowhere.
import backtrack { Cell, Counter, Stack, Store }

const board_size = 8

// The handles never change. Everything that a guess changes is in the store.
data Board {
  free_columns: List<Cell<Int>>,  // For each row, a bit for each column that isn't attacked.
  queens: Stack<Int>,             // The column of each queen so far, from the top row down.
  rows_left: Counter,
}

data DeadEnd {}

fn new_board(edit store: Store<Int>) -> Board {
  var free_columns = List<Cell<Int>>()
  for _ in 0..board_size { free_columns.push(store.new_cell((1 << board_size) - 1)) }
  Board { free_columns, queens: store.new_stack(), rows_left: store.new_counter(board_size) }
}

// Puts a queen in the next row, and rules out the squares that it attacks. It can fail partway
// without tidying up, since the rollback does that.
fn place_queen(edit store: Store<Int>, board: Board, column: Int) {
  row = store.size(board.queens)
  store.push(board.queens, column)
  store.add(board.rows_left, -1)
  for distance in 1..board_size - row {
    cell = board.free_columns[row + distance]
    attacked = (1 << column) | (1 << (column + distance)) | ((1 << column) >> distance)
    store.set(cell, store.get(cell) & ~attacked)
    if store.get(cell) == 0 { fail DeadEnd {} }
  }
}

// Fills the remaining rows, or else fails and leaves the store as it was.
fn solve(edit store: Store<Int>, board: Board) {
  if store.count(board.rows_left) == 0 { return }
  free = store.get(board.free_columns[store.size(board.queens)])
  for column in 0..board_size {
    if free & (1 << column) == 0 { continue }

    // allow(may-not-terminate): each call fills one more row of the board.
    store.attempt((edit guess) => {
      place_queen(edit guess, board, column)
      solve(edit guess, board)
    }) catch DeadEnd(_) {
      continue
    }

    return
  }

  fail DeadEnd {}
}

fn main() {
  var store = Store<Int>.new()
  board = new_board(edit store)
  solve(edit store, board)
  for column in store.items(board.queens) {
    Console.print("{". ".repeat(column)}Q{" .".repeat(board_size - 1 - column)}")
  }
}
