// What the visitor has done so far. Every change to a life or a carpet goes through its rules.
import router
import widgets/toasts
import ./bands { Band, can_weave }
import ./carpet { Carpet }
import ./chart { Knots }
import ./choices { Choice }
import ./codes
import ./life { Life }
import ./mending { effects }
import ./stages { Stage }
import ./story { chapters, row_count }

// The carpet that's on the loom when the page opens.
pub const sample = codes.read_life("aaabbbaacbac") else panic("the sample breaks the rules")

// The address keeps the carpet through a reload, and lets it be shared.
live addressed = Stage.read(router.query("life"), router.query("then"))
pub live is_link_broken = @addressed is none

pub var stage: Stage = @addressed else :welcome

// The life that Back has just left for the welcome, if it has any rows.
pub var left_behind: Stage? = none

// The row that the visitor has picked to look at.
pub var selected: Size? = none

// The row that was last unpicked, mended or put back, if that was the last thing done.
pub var reworked: Size? = none

// Whether the first carpet is on the loom for a moment, in place of the rewoven one.
pub var is_comparing = false

// The bands that the panel is about, whichever carpet is on the loom.
pub live bands: List<Band> = match @stage {
  :welcome => sample.bands
  :weaving(life) => life.bands
  :finished(carpet) => carpet.bands
}

// The bands that those on the loom are compared with.
pub live first_bands: List<Band> = if @stage is :finished(carpet) {
  carpet.first.bands
} else {
  @bands
}

pub live on_loom: List<Band> = if @is_comparing { @first_bands } else { @bands }

// The knots of the carpet that's on the loom, which only has mends if it's the rewoven one.
pub live knots: Knots = match @stage {
  :finished(carpet) if not @is_comparing => chart.of_carpet(carpet)
  else => chart.chart(@on_loom)
}

// The row that the panel is about, and whose threads are picked out. Unless the visitor picks
// one, it's the row just woven, or the lowest hole, since mending that may bring back the others.
pub live row_in_hand: Size? = match @stage {
  _ if @is_comparing => none
  _ if @selected is not none => @selected
  :weaving(life) => Size.of(life.bands.size - 1)
  :finished(carpet) => carpet.bands.find_where(band => not band.holds())
  :welcome => none
}

// The row whose verse the panel is showing.
pub live sung_row: Size? = match @stage {
  :finished(carpet) => @selected else @reworked else carpet.unpicked else row_count - 1
  else => @row_in_hand
}

// This hears Back and Forward.
task follow_address {
  restart on @addressed

  next = @addressed else :welcome
  if next != @stage { show_stage(next) }
}

pub fn begin() { push_stage(:weaving(Life())) }

pub fn open_sample() { push_stage(Stage.of_life(sample)) }

// This is "Go on with her life".
pub fn resume() { push_stage(@left_behind else return) }

pub fn choose(choice: Choice) {
  :weaving(life) = @stage else return
  var longer = copy life
  if longer.add(choice) { replace_stage(Stage.of_life(longer)) }
}

pub fn take_back() {
  :weaving(life) = @stage else return
  var shorter = copy life
  shorter.take_back()
  replace_stage(:weaving(shorter))
}

// This changes the address just once, since it falls behind after many quick changes.
pub fn let_her_finish() {
  :weaving(life) = @stage else return
  var whole = copy life
  for chapter in chapters[life.bands.size..] {
    open = chapter.choices.filter(choice => can_weave(whole.bands, choice))
    if not whole.add(open[Random.below(open.size)]) { panic("the choice was open to her") }
  }

  replace_stage(Stage.of_life(whole))
}

pub fn unpick(row: Size, choice: Choice) { rework(row, carpet => carpet.unpick(row, choice)) }

pub fn switch_to(row: Size, choice: Choice) { rework(row, carpet => carpet.switch_to(row, choice)) }

pub fn mend(row: Size, choice: Choice) { rework(row, carpet => carpet.mend(row, choice)) }

pub fn restore() {
  :finished(Carpet { unpicked: some(row), .. }) = @stage else return
  rework(row, carpet => {
    carpet.restore()
    true
  })
}

pub fn compare() {
  @is_comparing = not @is_comparing
  @selected = none
}

pub fn select(row: Size) {
  if @stage is :welcome { open_sample() }
  @selected = row
  @is_comparing = false
  turn_page()
}

// The keyboard's focus goes back to the row's button, so that it can go on to the next row.
pub fn close_row() {
  row = @selected.take() else return
  Window.focus("row-{row}")
  Window.scroll("panel", 0, 0)
}

fn rework(row: Size, change: fn(edit Carpet) -> Bool) {
  :finished(carpet) = @stage else return
  var changed = copy carpet
  if not change(edit changed) { return }
  undone = effects(carpet, changed).undone.size
  if undone == 0 {
    replace_stage(:finished(changed))
  } else {
    push_stage(:finished(changed))
    toasts.show(
      "That undid {undone.with_noun("mend", "mends")}. Your browser’s Back button brings the last carpet back."
    )
  }

  @reworked = row
}

// Adds a place to the history. That's for a stage that leaves the welcome or some of the visitor's
// work behind, so that Back returns to it.
fn push_stage(take next: Stage) {
  show_stage(next)
  router.push(@stage.address())
}

// Takes over the present place in the history, so Back doesn't stop at the stage before.
fn replace_stage(take next: Stage) {
  show_stage(next)
  router.replace(@stage.address())
}

// Leaves the history and the address alone.
fn show_stage(take next: Stage) {
  last = replace(edit @stage, next)
  @left_behind = if @stage is :welcome and last.has_rows() { last } else { none }
  @selected = none
  @reworked = none
  @is_comparing = false
  turn_page()
}

// The control that was pressed has usually gone, so reading starts again from the top of the panel.
action turn_page() {
  restart if running

  await next_draw()
  Window.focus_match(if @selected is none { "#panel [tabindex]" } else { "#detail, #sung" }, 0)
  Window.scroll("panel", 0, 0)

  // On a small screen, the tally above a row that's picked would push it out of sight.
  if @selected is not none { Window.scroll_into_view("picked") }
}
