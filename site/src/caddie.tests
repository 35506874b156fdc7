import ./course { hole }

test "a player who takes a quarter of a second to let go on the call finishes the last hole" {
  var play = Play(hole(9))
  tip = hole(9).tip
  play.throw_pebble(tip.pebble)
  while play.now < 6000 and call(play, tip.launch) != :now { play.advance(4) }

  // Holding Swing slows the pond to a quarter.
  expect play.would_make(tip.launch, delay: 250 / 4)
}
