// The buttons along the foot of the panel.
import browser
import icons { Icon }
import widgets/toasts
import ../picture
import ../session
import ../stages { Stage }
import ../voice
import ./clicks { is_first_click }
import ./other_lives { OtherLives }
import ./song { Song }

action save_picture() {
  skip if running

  if not await picture.download(copy session.knots) {
    toasts.show("This browser couldn’t make the picture.", kind: :error)
  }
}

// The link comes from the stage, since the address bar falls behind after a burst of presses.
action copy_link(stage: Stage) {
  restart if running

  if await Clipboard.write(URL(stage.address().text(), window.location.href).href) {
    toasts.show("The link to this carpet is copied.")
  } else {
    toasts.show("This browser wouldn’t copy it. The link is in the address bar.", kind: :error)
  }
}

fn begin_again() {
  session.begin()
  toasts.show("The loom is cleared. Your browser’s Back button brings the last carpet back.")
}

pub view Tools() {
  var is_reading = false
  live is_bare = session.on_loom.is_empty()

  <footer class="tools">
    if session.stage is :finished(carpet) { <OtherLives carpet={carpet}/> }
    <button class="ghost small" aria-pressed={voice.is_on} on.click={voice.toggle()}>
      <Icon name={if voice.is_on { icons.volume_2 } else { icons.volume_x }}/>"Sound"
    </button>
    <button class="ghost small" disabled={@is_bare} on.click={@is_reading = true}>
      <Icon name={icons.scroll_text}/>"Song"
    </button>
    <button
      class="ghost small"
      disabled={@is_bare}
      on.click={if is_first_click(event) { save_picture() }}
    >
      <Icon name={icons.image_down}/>"Picture"
    </button>
    <button class="ghost small" disabled={@is_bare} on.click={copy_link(session.stage)}>
      <Icon name={icons.link}/>"Link"
    </button>
    <button class="ghost small" disabled={@is_bare} on.click={begin_again()}>
      <Icon name={icons.sprout}/>"New life"
    </button>
  </footer>
  if @is_reading {
    <Song first={session.first_bands} bands={session.on_loom} on.close={@is_reading = false}/>
  }
}
