// What a decision asks of a life, and what it adds to it.
import ./things { Thing }

// One way to meet a need. The line is what she sings of it, with a star where the thing's name
// goes. A thing that's spent is gone from the next row on.
pub data Way { thing: Thing, line: Text, is_spent: Bool = false }

// Any one of the ways meets the need. She tries them in order.
pub data Need { label: Text, ways: List<Way> }

// Its verse is the opening, a line for each need, and the closing.
pub data Choice {
  title: Text,
  opening: Text = "",
  needs: List<Need> = [],
  closing: Text = "",
  gifts: List<Thing> = [],
}

pub fn Way.new(thing: Thing, line: Str, is_spent: Bool = false) -> Way {
  Way { thing, line, is_spent }
}

pub fn Need.new(label: Str, take ways: List<Way>) -> Need { Need { label, ways } }

// What comes to her at some age, whatever she has done, and the ways that she can answer it.
pub data Chapter { age: Int, occasion: Occasion, prompt: Text, choices: List<Choice> }

pub type Occasion =
  | summer
  | fair
  | trade
  | matchmaker
  | winter
  | crossroads
  | merchant
  | flood
  | soldiers
  | factory
  | dimming
  | last_carpet
