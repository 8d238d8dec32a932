// The colors of her wool. Figures are drawn in the bright ones, by their letters, and the grounds
// are all dark, so any figure shows on any ground. The darning wool is kept for the stitches round
// a mend, and is the blue of `.mended` in style.css.

pub table Dye | red: Int | green: Int | blue: Int | letter: u8? = none {
  ivory       | 240      | 226        | 196       | 'w'
  saffron     | 232      | 176        | 62        | 'y'
  coral       | 232      | 112        | 82        | 'r'
  sky         | 122      | 176        | 206       | 'b'
  leaf        | 140      | 178        | 116       | 'g'
  camel       | 204      | 152        | 106       | 'n'
  soot        | 34       | 24         | 30        | 'k'
  madder      | 146      | 34         | 36
  wine        | 98       | 28         | 56
  rust        | 134      | 62         | 28
  indigo      | 32       | 48         | 98
  pine        | 30       | 72         | 52
  teal        | 20       | 76         | 92
  darning     | 156      | 198        | 226
}

pub fn Dye.for_letter(letter: u8) -> Dye? { Dye.all.first_where(dye => dye.letter == letter) }

// `light` scales the color, and 1 leaves it as it is.
pub fn Dye.css(self, light: F64 = 1.0) -> Text {
  "rgb({F64(@red) * light} {F64(@green) * light} {F64(@blue) * light})"
}
