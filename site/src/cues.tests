import ./course { hole }
import ./launch { Launch }

type Frame = Int where 1 <= it <= 250

test "each cue comes once, at any frame rate" (frame: Frame) {
  var play = Play(hole(1)), heard = List<Cue>()
  play.swing(Launch { aim: -23, speed: 137 })
  while play.now < 6000 {
    play.advance(frame)
    heard.append(since(play, play.now - frame))
  }

  expect heard == [:skip(1), :skip(2), :skip(3), :skip(4), :skip(5), :made(3)]
}
