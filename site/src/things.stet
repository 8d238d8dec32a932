// The people, skills and possessions that can come into Maral's life.

pub type Kind = person | skill | possession

// The label is what the song and the page call a thing, in the middle of a sentence.
pub table Thing | kind: Kind  | label: Str {
  nana          | :person     | "Nana"
  idris         | :person     | "Idris"
  leyla         | :person     | "Leyla"
  anush         | :person     | "Anush"
  davit         | :person     | "Davit"
  aram          | :person     | "Aram"
  sona          | :person     | "Sona"
  emin          | :person     | "Emin"
  ruben         | :person     | "Ruben"
  weavers       | :person     | "the weavers"
  lale          | :person     | "Lale"
  knotting      | :skill      | "fine knotting"
  pathfinding   | :skill      | "pathfinding"
  reading       | :skill      | "reading"
  haggling      | :skill      | "haggling"
  singing       | :skill      | "singing"
  dyeing        | :skill      | "dye craft"
  herbs         | :skill      | "herb lore"
  touch         | :skill      | "sure touch"
  mare          | :possession | "the mare"
  bracelet      | :possession | "the bracelet"
  lute          | :possession | "the lute"
  loom          | :possession | "the loom"
  silver        | :possession | "the silver"
  orchard       | :possession | "the orchard"
  house         | :possession | "the house"
  flock         | :possession | "the flock"
  book          | :possession | "the pattern book"
  blue          | :possession | "the blue"
  spectacles    | :possession | "the spectacles"
}
