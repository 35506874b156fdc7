// The words on a picture.

// `x` and `y` are the middle of the text, and `size` is its height, all in pixels.
pub data Label { text: Text, x: F64, y: F64, size: F64, color: Text }

// This allows for a wide font.
pub fn Label.width(self) -> F64 { F64(@text.char_count()) * @size * 0.64 }
