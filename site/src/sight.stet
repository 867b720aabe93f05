// Brings what the player has chosen into view. In a small window, the map, the card and the desk
// are one long page, with the desk's footer fixed over it.
import page
import ./playback

// Whether all of it is in the window, and clear of the desk's footer.
fn is_clear(box: page.Rect) -> Bool {
  if page.rect(".desk > footer") is some(footer) and box.overlaps(footer) { return false }
  box.y >= 0.0 and box.y + box.height <= F64(Window.size().1)
}

// If its heading is out of view, this shows as much of the card as fits.
pub action show_card() {
  restart if running

  await next_draw()
  (some(card), some(heading)) = (page.rect("#card"), page.rect("#card h2")) else return

  // In a wide window, it's the card itself that scrolls.
  if is_clear(heading) and heading.y >= card.y { return }
  Window.scroll_into_view("card")
  Window.scroll_into_view("card-header")

  // Where there's no room for both, the storms come first, since they don't play again.
  if playback.position is not none { Window.scroll_into_view("map-frame") }
}

pub action show_map() {
  restart if running

  await next_draw()
  map = page.rect("#map-frame") else return
  if not is_clear(map) { Window.scroll_into_view("map-frame") }
}
