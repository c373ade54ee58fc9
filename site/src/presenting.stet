// Giving the whole screen to the stage, for a projector.
import browser

pub var is_on = false

// If the browser won't go full screen, the stage still fills its window.
pub action turn(wanted: Bool) {
  restart if running

  @is_on = wanted
  if wanted and document.fullscreen_enabled == true {
    await document.document_element.request_fullscreen() catch _ { return }
  } else if not wanted and document.fullscreen_element is not none {
    await document.exit_fullscreen() catch _ { return }
  }
}

// In full screen, the browser keeps Escape for itself.
task follow_the_browser {
  loop {
    await Window.wait_for(["fullscreenchange"])
    if document.fullscreen_element is none { @is_on = false }
  }
}
