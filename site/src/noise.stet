// The same unevenness every time, so that no knot or tune depends on chance.
pub fn noise(x: Int, y: Int) -> Int {
  mixed = (u32.wrap(x) *% 374_761_393) +% (u32.wrap(y) *% 668_265_263)
  Int(((mixed ^ (mixed >> 13)) *% 1_274_126_177) >> 16)
}
