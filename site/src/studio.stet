// The game that's on the bench.
import ./game { Game }
import ./puzzle { Puzzle, Recipe }

pub var game = Game(Puzzle.deal(Recipe { figure: :ram, level: :apprentice, seed: 0 }, :wide))
