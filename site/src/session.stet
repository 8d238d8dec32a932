// What the visitor has done so far. Every change to a life or a carpet goes through its rules.
import ./bands { Band, can_weave }
import ./carpet { Carpet }
import ./choices { Choice }
import ./codes
import ./life { Life }
import ./story { chapters, row_count }

// The carpet that's on the loom when the page opens.
pub const sample = codes.read_life("aaabbbaacbac") else panic("the sample breaks the rules")

pub type Stage = welcome | weaving(Life) | finished(Carpet)

pub var stage = Stage.welcome

// The row that the visitor has picked to look at.
pub var selected: Size? = none

pub live on_loom: List<Band> = match @stage {
  :welcome => sample.bands
  :weaving(life) => life.bands
  :finished(carpet) => carpet.bands
}

// The bands that those on the loom are compared with.
pub live first_bands: List<Band> = if @stage is :finished(carpet) {
  carpet.first.bands
} else {
  @on_loom
}

// The row that the panel is about, and whose threads are picked out.
pub live focus: Size? = match @stage {
  _ if @selected is not none => @selected
  :weaving(life) => Size.of(life.bands.size - 1)
  else => none
}

pub fn begin() { show(Life()) }

pub fn open_sample() { show(sample) }

pub fn choose(choice: Choice) {
  :weaving(life) = @stage else return
  var longer = copy life
  if longer.add(choice) { show(longer) }
}

pub fn take_back() {
  :weaving(life) = @stage else return
  var shorter = copy life
  shorter.take_back()
  show(shorter)
}

pub fn let_her_finish() {
  while @stage is :weaving(life) {
    open = chapters[life.bands.size].choices.filter(choice => can_weave(life.bands, choice))
    choose(open[Random.below(open.size)])
  }
}

pub fn select(row: Size?) { @selected = row }

fn show(life: Life) {
  @stage = if life.bands.size == row_count { :finished(Carpet(life)) } else { :weaving(life) }
  @selected = none
  turn_page()
}

// The control that was pressed has usually gone, so reading starts again from the top of the panel.
action turn_page() {
  restart if running

  await next_draw()
  Window.focus("heading")
  Window.scroll("panel", 0, 0)
}
