// Whether a pinch has enlarged the page, which leaves only a part of it in view.
import browser

// The top left corner of that part, in CSS pixels, and its share of the page's width.
pub data Closeup { x: F64, y: F64, share: F64 }

pub var closeup: Closeup? = none

task follow_zoom {
  viewport = window.visual_viewport else return
  @closeup = measure(viewport)
  viewport.on_resize(_ => @closeup = measure(viewport))
  viewport.on_scroll(_ => @closeup = measure(viewport))
  await until false
}

// This goes by widths, since the scale of a whole page isn't 1 on a phone's "desktop site".
fn measure(viewport: VisualViewport) -> Closeup? {
  page_width = F64(document.document_element.client_width)
  if viewport.width >= page_width - 1.0 { return none }  // The page's width is rounded.
  Closeup { x: viewport.offset_left, y: viewport.offset_top, share: viewport.width / page_width }
}
