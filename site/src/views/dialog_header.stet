import icons { Icon }

pub view DialogHeader(title: Str, close_label: Str, on.close) {
  <header class="dialog-header">
    <h2>{title}</h2>
    <button class="ghost icon" aria-label={close_label} on.click={on.close()}>
      <Icon name={icons.x}/>
    </button>
  </header>
}
