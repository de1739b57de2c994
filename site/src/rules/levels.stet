// A school week of lunches, three to a day.
import ./shapes { Shape }

// A way in which two patterns can differ: one has a picture that the other lacks, two pictures have
// swapped places, or one is turned.
pub type Trick = stranger | swap | turn

// Which pictures a carton has. `plain` ones are all different, and each has a clear top.
// `symmetric` brings in one that looks the same when it's turned, and `twins` also prints one
// picture twice.
pub type Decor = plain | symmetric | twins

pub table Day | title: Str  | shape: Shape {
  monday      | "Monday"    | :cube
  tuesday     | "Tuesday"   | :wedge
  wednesday   | "Wednesday" | :juice_box
  thursday    | "Thursday"  | :sweets_packet
  friday      | "Friday"    | :sweets_tube
}

// Each edition of the dealer reads `tricks` in its own way, so even their order and repeats are
// part of every link.
// - The first plays each trick on the carton, to make one wrong pattern.
// - The second takes their number as the most wrong patterns that there can be. If they're all
//   strangers or all turns, the patterns differ in that way on one face. Otherwise it plays the
//   first trick and the last, and a pattern has neither, either or both.
pub data Level { day: Day, decor: Decor, tricks: List<Trick> }

pub fn Level.only_uses(self, trick: Trick) -> Bool { @tricks.all(it => it == trick) }

pub const level_count = 15

pub type LevelNumber = Int where 1 <= it <= level_count

const week: List<Level> = [
  Level { day: :monday, decor: :plain, tricks: [:stranger, :stranger] },
  Level { day: :monday, decor: :plain, tricks: [:stranger, :swap] },
  Level { day: :monday, decor: :plain, tricks: [:swap, :swap, :turn] },
  Level { day: :tuesday, decor: :plain, tricks: [:stranger, :swap, :swap] },
  Level { day: :tuesday, decor: :plain, tricks: [:swap, :swap, :turn] },
  Level { day: :tuesday, decor: :plain, tricks: [:turn, :turn, :turn] },
  Level { day: :wednesday, decor: :plain, tricks: [:swap, :swap, :swap] },
  Level { day: :wednesday, decor: :symmetric, tricks: [:swap, :turn, :turn] },
  Level { day: :wednesday, decor: :symmetric, tricks: [:turn, :turn, :turn] },
  Level { day: :thursday, decor: :plain, tricks: [:swap, :swap, :turn] },
  Level { day: :thursday, decor: :symmetric, tricks: [:swap, :turn, :turn] },
  Level { day: :thursday, decor: :twins, tricks: [:turn, :turn, :turn] },
  Level { day: :friday, decor: :symmetric, tricks: [:swap, :turn, :turn] },
  Level { day: :friday, decor: :symmetric, tricks: [:turn, :turn, :turn] },
  Level { day: :friday, decor: :twins, tricks: [:turn, :turn, :turn] },
]

expect week.size == level_count

pub fn level(number: LevelNumber) -> Level { week[number - 1] }

pub fn Day.levels(self) -> List<LevelNumber> {
  List.filled_by(level_count, at => LevelNumber(at + 1)).filter(number => level(number).day == self)
}

expect Day.tuesday.levels() == [4, 5, 6]

// A level's place in its day, from 1.
pub fn helping(number: LevelNumber) -> Int { level(number).day.levels().count(it => it <= number) }

expect helping(1) == 1 and helping(6) == 3 and helping(14) == 2
