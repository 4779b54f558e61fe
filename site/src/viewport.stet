// The part of the window that's in view after a pinch. It's behind a port, since every page test
// would otherwise need Chromium.
import browser

pub port Viewport {
  // Keeps --view-left, --view-top and --view-zoom up to date, for the style sheet.
  follow()
}

pub data BrowserViewport {}

pub BrowserViewport is Viewport {
  fn follow(self) {
    view = window.visual_viewport else return
    publish(view)
    view.on_resize(_ => publish(view))
    view.on_scroll(_ => publish(view))
  }
}

fn publish(view: VisualViewport) {
  style = document.body.style
  style.set_property("--view-left", "{view.offset_left}px")
  style.set_property("--view-top", "{view.offset_top}px")
  style.set_property("--view-zoom", "{view.scale}")
}
