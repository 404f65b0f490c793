// A button on which a double click counts once. `on.repeat` hears the clicks that don't count.
pub view OnceButton(children: view(), on.press, on.repeat, ...button) {
  <button on.click={if event.click_count < 2 { on.press() } else { on.repeat() }} ...>
    children()
  </button>
}
