// The best that a player has done at each level.
import json { Json }
import ./attempt { Stars }
import ./levels { LevelNumber, level_count }
import ./round { Round }

pub type Progress { best: List<Stars> = List.filled(level_count, 0) } where best.size == level_count
  // No method ever lowers a best.
  claim every method {
    every number: LevelNumber { @stars(number) >= old @stars(number) }
  }

pub Progress is Json

pub fn Progress.new() -> Progress { Progress {} }

// This is 0 for a level that hasn't been solved.
pub fn Progress.stars(self, number: LevelNumber) -> Stars { @best[number - 1] }

// A solved round's stars count toward its own level, and an unsolved one earns nothing.
pub fn Progress.credit(edit self, round: Round) {
  claim every number: LevelNumber {
    @stars(number)
      == if round.attempt.is_solved and number == round.order.number {
        max(round.attempt.stars(), old @stars(number))
      } else {
        old @stars(number)
      }
  }

  if round.attempt.is_solved { @record(round.order.number, round.attempt.stars()) }
}

fn Progress.record(edit self, number: LevelNumber, stars: Stars) {
  claim @stars(number) == max(stars, old @stars(number))
  claim every other: LevelNumber { other == number or @stars(other) == old @stars(other) }

  @best[number - 1] = max(stars, @best[number - 1])
}

pub fn Progress.total(self) -> Int { @best.sum(stars => Int(stars)) }

pub fn Progress.first_unsolved(self) -> LevelNumber? {
  @best.find(0).map(at => LevelNumber(at + 1))
}
