// The random draws that both editions make. A link holds only a seed, so each edition depends on
// these drawing just as they do: the same numbers, in the same order, from the same lists. One draw
// more or less would change every later one, and so the links that people have shared. A new
// edition that wants them different needs its own. The fingerprints in dealer.tests notice any
// change.
import random { Rng }
import ../levels { Decor, Trick }
import ../net { Net }
import ../pictures { Picture, Print, full_turn }
import ../solid { Solid }

// Picks a picture for each face, and which way round it goes.
pub fn decorate(edit rng: Rng, solid: Solid, decor: Decor) -> List<Print> {
  var pictures = rng.sample(lopsided_pictures(), solid.faces.size)
  faces = rng.sample(List.filled_by(pictures.size, face => Size(face)), 3)
  if decor != :plain {
    pictures[faces[0]] = pick(edit rng, symmetric_pictures(turn_step(solid, faces[0])))
  }

  if decor == :twins { pictures[faces[1]] = pictures[faces[2]] }
  List.filled_by(pictures.size, face => {
    Print { picture: pictures[face], turn: 0 }.turned_by(
      rng.below(full_turn) * turn_step(solid, face)
    )
  })
}

fn lopsided_pictures() -> List<Picture> {
  Picture.all.filter(picture => picture.period == full_turn)
}

pub fn strangers_to(prints: [Print]) -> List<Picture> {
  lopsided_pictures().filter(picture => prints.all(print => print.picture != picture))
}

// These are the ones that a face's turns leave either unchanged or plainly turned. A waffle on a
// triangle would seem to move by only 30 degrees, which is a test of eyesight.
fn symmetric_pictures(step: Int) -> List<Picture> {
  Picture.all.filter(picture => {
    picture.period < full_turn and (step % picture.period == 0 or step.gcd(picture.period) > 1)
  })
}

// A picture stands on one of its face's sides, or within 8 degrees of one on a wedge's triangle.
pub fn turn_step(solid: Solid, face: Int) -> Int { full_turn / solid.faces[face].corners.size }

// Returns the prints with a trick played on them once.
pub fn forge(edit rng: Rng, solid: Solid, prints: [Print], trick: Trick) -> List<Print> {
  var forgery = prints.list()
  face = rng.below(prints.size)
  step = turn_step(solid, face)
  match trick {
    :stranger => forgery[face].picture = pick(edit rng, strangers_to(prints))
    :swap => {
      others = List
        .filled_by(prints.size, other => other)
        .filter(other => other != face and turn_step(solid, other) == step)
      forgery.swap(face, pick(edit rng, others))
    }
    :turn => forgery[face] = prints[face].turned_by(rng.between(1, full_turn / step - 1) * step)
  }

  forgery
}

// A straggling net would have to be drawn small, so this takes the shortest of a few.
pub fn tidy_net(edit rng: Rng, solid: Solid) -> Net {
  nets = List.filled_by(if solid.faces.size > 6 { 5 } else { 2 }, _ => random_net(edit rng, solid))
  nets.min_by(span_squared) else panic("no net was made")
}

fn span_squared(net: Net) -> Int {
  corners = net.panels.flat_map(panel => panel.corners)
  corners.flat_map(a => corners.map(b => net.solid.grid.distance_squared(a, b))).max() else 0
}

fn random_net(edit rng: Rng, solid: Solid) -> Net {
  var net = Net(solid, rng.below(solid.faces.size))
  while not net.is_complete() {
    parent = rng.below(net.panels.size)
    _ = net.open_out(parent, rng.below(net.panels[parent].corners.size))
  }

  net
}

pub fn pick<T: Copy>(edit rng: Rng, items: [T]) -> T { items[rng.below(items.size)] }
