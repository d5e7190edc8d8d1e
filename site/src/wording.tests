test praise {
  3, 4 => "Landed in 3 tugs. That beats our own navigator!"
  4, 4 => "Landed in 4 tugs, right on par."
  5, 4 => "Landed in 5 tugs. It can be done in 4."
}

test no_way {
  some(1) => "Our navigator sees no way from here. Undo a tug, and ask again."
  some(2) => "Our navigator sees no way from here. Undo 2 tugs, and ask again."
  none    => "Our navigator sees no way from here. Restart, and ask again."
}
