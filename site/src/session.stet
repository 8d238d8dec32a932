// What the visitor has done so far. Every change to a life or a carpet goes through its rules.
import ./bands { Band, can_weave }
import ./carpet { Carpet }
import ./choices { Choice }
import ./codes
import ./life { Life }
import ./story { chapters, row_count }

// The carpet that's on the loom when the page opens.
pub const sample = codes.read_life("aaabbbaacbac") else panic("the sample breaks the rules")

pub type Stage = welcome | weaving(Life) | finished(Carpet)

pub var stage = Stage.welcome

// The row that the visitor has picked to look at.
pub var selected: Size? = none

// Whether the last thing done was to put an unpicked row back.
pub var is_restored = false

pub live on_loom: List<Band> = match @stage {
  :welcome => sample.bands
  :weaving(life) => life.bands
  :finished(carpet) => carpet.bands
}

// The bands that those on the loom are compared with.
pub live first_bands: List<Band> = if @stage is :finished(carpet) {
  carpet.first.bands
} else {
  @on_loom
}

// The row that the panel is about, and whose threads are picked out. Unless the visitor picks
// one, it's the row just woven, or the lowest hole, since mending that may bring back the others.
pub live focus: Size? = match @stage {
  _ if @selected is not none => @selected
  :weaving(life) => Size.of(life.bands.size - 1)
  :finished(carpet) => carpet.bands.find_where(band => not band.holds())
  :welcome => none
}

pub fn begin() { show(Life()) }

pub fn open_sample() { show(sample) }

pub fn choose(choice: Choice) {
  :weaving(life) = @stage else return
  var longer = copy life
  if longer.add(choice) { show(longer) }
}

pub fn take_back() {
  :weaving(life) = @stage else return
  var shorter = copy life
  shorter.take_back()
  show(shorter)
}

pub fn let_her_finish() {
  while @stage is :weaving(life) {
    open = chapters[life.bands.size].choices.filter(choice => can_weave(life.bands, choice))
    choose(open[Random.below(open.size)])
  }
}

pub fn unpick(row: Size, choice: Choice) { rework(carpet => carpet.unpick(row, choice)) }

pub fn mend(row: Size, choice: Choice) { rework(carpet => carpet.mend(row, choice)) }

pub fn restore() {
  rework(carpet => {
    carpet.restore()
    true
  })
}

pub fn select(row: Size?) {
  if @stage is :welcome { open_sample() }
  @selected = row
  turn_page(if row is none { "heading" } else { "detail" })
}

fn rework(change: fn(edit Carpet) -> Bool) {
  :finished(carpet) = @stage else return
  var changed = copy carpet
  if not change(edit changed) { return }
  enter(:finished(changed))
  @is_restored = changed.unpicked is none
}

fn show(life: Life) {
  enter(if life.bands.size == row_count { :finished(Carpet(life)) } else { :weaving(life) })
}

fn enter(take next: Stage) {
  @stage = next
  @selected = none
  @is_restored = false
  turn_page("heading")
}

// The control that was pressed has usually gone, so reading starts again from the top of the panel.
action turn_page(start: Text) {
  restart if running

  await next_draw()
  Window.focus(start)
  Window.scroll("panel", 0, 0)
}
