fn drawings() -> List<Text> {
  Thing.all.map(it => Text(thing_figures.drawing(it)))
    + Occasion.all.map(it => Text(occasions.drawing(it)))
}

test "every figure is square, and uses only known dyes" {
  for drawing in drawings() {
    expect drawing.lines().map(line => Int(line.size)) == List.filled(size, size)
    expect drawing.bytes.all(letter => letter is '.' | '\n' or Dye.for_letter(letter) is not none)
  }
}

test "no two figures are alike" { expect Set.of(drawings()).size == drawings().size }
