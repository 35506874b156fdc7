// The words on a picture, and finding room for them.
import ../vector { heading }
import ./camera { Pixel }

// `x` and `y` are the middle of the text, and `size` is its height, all in pixels.
pub data Label { text: Text, x: F64, y: F64, size: F64, color: Text }

// This allows for a wide font.
pub fn Label.width(self) -> F64 { F64(@text.char_count()) * @size * 0.64 }

const margin = 3.0

// A picture, in which a ball of this radius goes along `track`.
pub data Room { width: F64, height: F64, track: List<Pixel>, radius: F64, taken: List<Label> = [] }

// Moves a label to the nearest place that's clear of the ball and of the labels before it.
pub fn Room.place(edit self, wanted: Label) -> Label {
  claim result.text == wanted.text

  placed = @nearest_clear(wanted) else wanted
  @taken.push(placed)
  placed
}

fn Room.nearest_clear(self, wanted: Label) -> Label? {
  var label = wanted, reach = 0.0
  while reach < @width {
    for turn in 0..16 {
      step = heading(F64(turn) * 22.5) * reach
      (label.x, label.y) = (wanted.x + step.x, wanted.y + step.y)
      if @is_clear(label) { return label }
    }

    reach += 3.0
  }

  none
}

fn Room.is_clear(self, label: Label) -> Bool {
  (across, up) = (label.width() / 2.0 + margin, label.size / 2.0 + margin)
  if not (across <= label.x <= @width - across and up <= label.y <= @height - up) { return false }
  for other in @taken {
    if (other.x - label.x).abs() < across + other.width() / 2.0
        and (other.y - label.y).abs() < up + other.size / 2.0 {
      return false
    }
  }

  @track.all(
    ball => (ball.x - label.x).abs() > across + @radius or (ball.y - label.y).abs() > up + @radius
  )
}
