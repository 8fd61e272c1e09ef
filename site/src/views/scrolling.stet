import page

// Scrolls the box with this id, and never the page, so that one of its elements shows, or as
// much of its top as fits. A reversed box counts back from its end.
pub fn keep_in_view(id: Str, selector: Str, left_margin: F64 = 0.0, is_reversed: Bool = false) {
  box = page.rect("#{id}") else return
  content = page.rect("#{id} > :first-child") else return
  target = page.rect("#{id} {selector}") else return
  dx = if box.x + left_margin - 1.0 <= target.x <= box.x + box.width + 1.0 {
    0.0
  } else {
    target.x - (box.x + (left_margin + box.width) / 2.0)
  }

  dy = if box.y <= target.y and target.y + target.height <= box.y + box.height {
    0.0
  } else {
    room_above = ((box.height - target.height) / 2.0).clamp(0.0, box.height / 3.0)
    target.y - box.y - room_above
  }

  if dx == 0.0 and dy == 0.0 { return }
  origin = if is_reversed { content.y + content.height - box.height } else { content.y }
  Window.scroll(id, pixels(box.x - content.x + dx), pixels(box.y - origin + dy))
}

fn pixels(distance: F64) -> Int { distance.floor().to_int_clamped(-1_000_000, 1_000_000) }
