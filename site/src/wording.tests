test praise {
  3, 4 => "Landed in 3 tugs. That beats our own navigator!"
  4, 4 => "Landed in 4 tugs, right on par."
  5, 4 => "Landed in 5 tugs. It can be done in 4."
}
