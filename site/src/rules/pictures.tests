fn survives(picture: Picture, hours: Int) -> Bool {
  print = Print { picture, turn: 9 }
  print.turned_by(hours).looks_like(print)
}

test survives {
  :pear, 6        => false
  :pear, 12       => true
  :toffee, 3      => false
  :toffee, 6      => true
  :blueberries, 4 => true
  :blueberries, 6 => false
  :waffle, -3     => true
  :waffle, 4      => false
  :orange, 5      => true
}

fn shortest_turn(picture: Picture, from: Turn, to: Turn) -> Int {
  Print { picture, turn: from }.turn_to(Print { picture, turn: to })
}

test shortest_turn {
  :pear, 9, 0   => 3
  :pear, 0, 9   => -3
  :pear, 3, 9   => 6
  :toffee, 0, 4 => -2
  :waffle, 0, 9 => 0
}
