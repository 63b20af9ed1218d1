// A level is a machine and a row of boxes.
import ./machine { Machine }
import ./story { RowSize }

// Each row is odd, so that it has a middle box.
pub table Row | size: RowSize {
  short       | 5
  medium      | 7
  long        | 9
}

claim every row: Row { row.size % 2 == 1 }

pub data Level { machine: Machine, row: Row }

// The most questions that any story makes the machine ask.
pub fn Level.top_score(self) -> Int { top_scores(@machine)[Int(@row)] }

// machine.tests checks these by playing every possible game.
table top_scores(machine: Machine) -> [Int; 3] {
  :skeptic    => [10, 21, 36]
  :librarian  => [8, 14, 21]
  :prosecutor => [6, 11, 16]
  :judge      => [7, 11, 15]
  :referee    => [6, 8, 11]
  :gambler    => [10, 21, 36]
  :auditor    => [10, 21, 36]
  :detective  => [7, 12, 19]
}
