// All that scrolls the page, to bring what the player needs into view. In a small window, the map,
// the card and the desk are one long page, with the desk's footer fixed over it.
import page
import ./playback

// If its heading is out of view, this shows as much of the card as fits.
pub action scroll_to_card() {
  restart if running

  await next_draw()
  (some(card), some(heading)) = (page.rect("#card"), page.rect("#card h2")) else return

  // In a wide window, it's the card itself that scrolls.
  if is_clear(heading) and heading.y >= card.y { return }
  Window.scroll_into_view("card")
  Window.scroll_into_view("card-header")

  // Where there's no room for both, the storms come first, since they don't play again.
  if playback.position is not none { scroll_to_map() }
}

pub fn scroll_to_map() { Window.scroll_into_view("map-frame") }

pub action scroll_to_map_if_hidden() {
  restart if running

  await next_draw()
  map = page.rect("#map-frame") else return
  if not is_clear(map) { scroll_to_map() }
}

// The top bar has the cash, which stays in view only if there's room for both.
pub fn scroll_to_cash_and_map() {
  Window.scroll_into_view("top-bar")
  scroll_to_map()
}

// In a wide window it's the desk that has been scrolled, and in a small one the page.
pub fn scroll_to_top() {
  Window.scroll("desk", 0, 0)
  Window.scroll_into_view("top-bar")
}

pub fn scroll_to_price() { Window.scroll_into_view("pricing") }

// Whether all of it is in the window, and clear of the desk's footer.
fn is_clear(box: page.Rect) -> Bool {
  if page.rect(".desk > footer") is some(footer) and box.overlaps(footer) { return false }
  box.y >= 0.0 and box.y + box.height <= F64(Window.size().1)
}
