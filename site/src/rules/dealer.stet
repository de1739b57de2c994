// Makes up puzzles at random. Nothing here is trusted, since Net and Puzzle check what it proposes.
import random { Rng }
import ./carton { find_match }
import ./levels { Decor, Level, Trick }
import ./net { Net }
import ./pictures { Picture, Print, full_turn }
import ./puzzle { Pattern, Puzzle, with_each_answer }
import ./solid { Solid }

// Links outlive changes to the game, so an edition never changes, and a new way to deal is a new
// edition. The first is kept for its links, though its answer is the pattern most like the others.
pub type Edition = first | second

pub const latest = Edition.second

// A seed always gives the same puzzle.
pub fn deal(edition: Edition, level: Level, seed: Int) -> Puzzle {
  var rng = random.new(seed)
  solid = level.day.shape.solid()
  loop {
    proposal = match edition {
      :first => propose_carton_first(edit rng, solid, level)
      :second => propose_patterns_first(edit rng, solid, level)
    }

    if proposal is some(puzzle) { return puzzle }
  }
}

// A trick can come to nothing, as when it turns an orange slice, and then this returns none.
fn propose_carton_first(edit rng: Rng, solid: Solid, level: Level) -> Puzzle? {
  prints = decorate(edit rng, solid, level.decor)
  var versions: List<List<Print>> = [prints]
  for trick in level.tricks {
    forgery = forge(edit rng, solid, prints, trick)
    if versions.any(other => find_match(solid, forgery, other) is not none) { return none }
    versions.push(forgery)
  }

  rng.shuffle(edit versions)
  patterns = versions.map(version => Pattern { net: tidy_net(edit rng, solid), prints: version })
  Puzzle.of(solid, prints, patterns)
}

// The lunch is drawn last, when all that's on the road is settled and nothing more can be refused.
// So the patterns say nothing about which it is.
fn propose_patterns_first(edit rng: Rng, solid: Solid, level: Level) -> Puzzle? {
  prints = decorate(edit rng, solid, level.decor)
  var versions = if level.only_uses(:stranger) {
    with_each_stranger(edit rng, prints)
  } else if level.only_uses(:turn) {
    with_each_turn(edit rng, solid, prints)
  } else {
    try with_two_changes(edit rng, solid, prints, level.tricks)
  }

  rng.shuffle(edit versions)
  versions.truncate(level.tricks.size + 1)
  patterns = versions.map(version => Pattern { net: tidy_net(edit rng, solid), prints: version })
  pick(edit rng, try with_each_answer(solid, patterns))
}

// One face, with each picture that isn't on the carton.
fn with_each_stranger(edit rng: Rng, prints: [Print]) -> List<List<Print>> {
  face = rng.below(prints.size)
  strangers_to(prints).map(picture => with_print(prints, face, Print { ..prints[face], picture }))
}

// One picture, each way round. If they turned different ones, some two would differ by two turns.
fn with_each_turn(edit rng: Rng, solid: Solid, prints: [Print]) -> List<List<Print>> {
  faces = List.filled_by(prints.size, face => face)
  face = pick(edit rng, faces.filter(it => prints[it].picture.period == full_turn))
  step = turn_step(solid, face)
  List.filled_by(
    full_turn / step,
    way => with_print(prints, face, prints[face].turned_by(way * step)),
  )
}

fn with_print(take prints: List<Print>, face: Int, print: Print) -> List<Print> {
  prints[face] = print
  prints
}

// Plays the first and last tricks on separate faces, and returns the prints with neither, either
// and both. Whichever is the lunch, the others differ from it by one, the other and both.
fn with_two_changes(
  edit rng: Rng,
  solid: Solid,
  prints: [Print],
  tricks: [Trick],
) -> List<List<Print>>? {
  one = forge(edit rng, solid, prints, tricks[0])
  other = forge(edit rng, solid, prints, tricks[tricks.size - 1])
  var both = copy one
  for face, print in other {
    if print == prints[face] { continue }
    if one[face] != prints[face] { return none }
    both[face] = print
  }

  // Two swaps can cancel out, for a player who remembers the pictures' order as they're advised to.
  if are_in_same_order(solid, both, prints) { return none }
  [prints.list(), one, other, both]
}

// Some rotation puts each picture in its place, though perhaps not the right way round.
fn are_in_same_order(solid: Solid, first: [Print], second: [Print]) -> Bool {
  solid.rotations.any(rotation => every at, side in solid.sides {
    first[side.face].picture == second[solid.sides[rotation[at]].face].picture
  })
}

fn decorate(edit rng: Rng, solid: Solid, decor: Decor) -> List<Print> {
  var pictures = rng.sample(lopsided_pictures(), solid.faces.size)
  faces = rng.sample(List.filled_by(pictures.size, face => Size(face)), 3)
  if decor != :plain {
    pictures[faces[0]] = pick(edit rng, symmetric_pictures(turn_step(solid, faces[0])))
  }

  if decor == :twins { pictures[faces[1]] = pictures[faces[2]] }
  List.filled_by(pictures.size, face => {
    Print { picture: pictures[face], turn: 0 }.turned_by(
      rng.below(full_turn) * turn_step(solid, face)
    )
  })
}

fn lopsided_pictures() -> List<Picture> {
  Picture.all.filter(picture => picture.period == full_turn)
}

fn strangers_to(prints: [Print]) -> List<Picture> {
  lopsided_pictures().filter(picture => prints.all(print => print.picture != picture))
}

// These are the ones that a face's turns leave either unchanged or plainly turned. A waffle on a
// triangle would seem to move by only 30 degrees, which is a test of eyesight.
fn symmetric_pictures(step: Int) -> List<Picture> {
  Picture.all.filter(picture => {
    picture.period < full_turn and (step % picture.period == 0 or step.gcd(picture.period) > 1)
  })
}

// A picture stands on one of its face's sides, or within 8 degrees of one on a wedge's triangle.
fn turn_step(solid: Solid, face: Int) -> Int { full_turn / solid.faces[face].corners.size }

fn forge(edit rng: Rng, solid: Solid, prints: [Print], trick: Trick) -> List<Print> {
  var forgery = prints.list()
  face = rng.below(prints.size)
  step = turn_step(solid, face)
  match trick {
    :stranger => forgery[face].picture = pick(edit rng, strangers_to(prints))
    :swap => {
      others = List
        .filled_by(prints.size, other => other)
        .filter(other => other != face and turn_step(solid, other) == step)
      forgery.swap(face, pick(edit rng, others))
    }
    :turn => forgery[face] = prints[face].turned_by(rng.between(1, full_turn / step - 1) * step)
  }

  forgery
}

// A straggling net would have to be drawn small, so this takes the shortest of a few.
fn tidy_net(edit rng: Rng, solid: Solid) -> Net {
  nets = List.filled_by(if solid.faces.size > 6 { 5 } else { 2 }, _ => random_net(edit rng, solid))
  nets.min_by(span_squared) else panic("no net was made")
}

fn span_squared(net: Net) -> Int {
  corners = net.panels.flat_map(panel => panel.corners)
  corners.flat_map(a => corners.map(b => net.solid.grid.distance_squared(a, b))).max() else 0
}

fn random_net(edit rng: Rng, solid: Solid) -> Net {
  var net = Net(solid, rng.below(solid.faces.size))
  while not net.is_complete() {
    parent = rng.below(net.panels.size)
    _ = net.open_out(parent, rng.below(net.panels[parent].corners.size))
  }

  net
}

fn pick<T: Copy>(edit rng: Rng, items: [T]) -> T { items[rng.below(items.size)] }
