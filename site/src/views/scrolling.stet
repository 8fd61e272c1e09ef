// Keeps an element in view by scrolling the box that it's in, and never the page. A box is named by
// its id, and stays where it is if the element already shows.
import page

// Layout is in fractions of a pixel, but boxes scroll by whole ones. So an element can end up this
// far from where it was meant to be.
const rounding = 1.0

// The edge of its contents that a box counts its scrolling from.
pub type Origin = top | bottom

// Brings the element to the middle, from side to side. The box's left is `covered` for this many
// pixels, so nothing shows there.
pub fn keep_in_view_sideways(id: Str, selector: Str, covered: F64) {
  (some(box), some(target)) = (page.rect("#{id}"), page.rect("#{id} {selector}")) else return
  (left, right) = (box.x + covered, box.x + box.width)

  // At either end of the contents, it's on the very edge and can't be brought further in.
  if left - rounding <= target.x <= right + rounding { return }
  scroll_by(id, box, target.x - (left + right) / 2.0, 0.0, :top)
}

// Scrolls up or down to show the whole element, or as much of its top as fits.
pub fn keep_in_view(id: Str, selector: Str, origin: Origin = :top) {
  (some(box), some(target)) = (page.rect("#{id}"), page.rect("#{id} {selector}")) else return
  if box.y <= target.y and target.y + target.height <= box.y + box.height { return }

  // It's centered, but starts no more than a third of the way down. Reading goes downward, so that
  // leaves more room for what comes next than for what came before.
  room_above = ((box.height - target.height) / 2.0).clamp(0.0, box.height / 3.0)
  scroll_by(id, box, 0.0, target.y - box.y - room_above, origin)
}

// Keeps `whole` in view, unless showing it from its top would leave out this `part` of it.
pub fn keep_part_in_view(id: Str, whole: Str, part: Str) {
  (some(box), some(outer), some(inner)) =
    (page.rect("#{id}"), page.rect("#{id} {whole}"), page.rect("#{id} {part}")) else return
  fits = inner.y + inner.height - outer.y < box.height - rounding
  keep_in_view(id, if fits { whole } else { part })
}

// The box's first child shows how far it has already been scrolled.
fn scroll_by(id: Str, box: page.Rect, right: F64, down: F64, origin: Origin) {
  content = page.rect("#{id} > :first-child") else return
  if right == 0.0 and down == 0.0 { return }
  unscrolled_y = match origin {
    :top => content.y
    :bottom => content.y + content.height - box.height
  }

  Window.scroll(id, pixels(box.x - content.x + right), pixels(box.y - unscrolled_y + down))
}

fn pixels(distance: F64) -> Int { distance.floor().to_int_clamped(-1_000_000, 1_000_000) }
