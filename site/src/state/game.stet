// The puzzle that's being played.
import ../rules/dealer { deal }
import ../rules/levels { LevelNumber }
import ../scene/model { Model }
import ./tumbling

const seed_limit = 1_000_000

pub var level_number: LevelNumber = 1
var seed = Random.below(seed_limit)

pub live level = levels.level(@level_number)
pub live puzzle = deal(@level, @seed)
pub live carton = Model(@level.day.shape)

task open_lunch_box { tumbling.tumble(@carton, true) }
