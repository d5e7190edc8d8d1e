// A lot to land on, the ship that has to, and one way to do it.
import ../rules/lot { Lot }
import ../rules/moves { Solution }
import ../rules/ship { Ship }

pub data Puzzle { ship: Ship, lot: Lot, solution: Solution }
