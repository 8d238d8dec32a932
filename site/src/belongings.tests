import ./support/lives { home_life, spelled }

test "her belongings leave out what she spent" {
  bands = spelled(home_life, home_life).bands
  expect belongings(bands[..3]) == [:nana, :anush, :knotting, :dyeing, :mare]
  expect belongings(bands[..4]) == [:nana, :anush, :aram, :knotting, :dyeing]
}
