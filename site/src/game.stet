// The game in progress. Only the office is stored, and the rest follows from it.
import storage
import ./rules/door { doors_of }
import ./rules/office { Office, Order }
import ./rules/outcome { close_season, outcome_of }
import ./rules/outlook { Outlook }
import ./rules/undo_steps { Slider, UndoSteps }
import ./rules/world { Seed, World }

const first_seed = 2

var steps = UndoSteps()

pub live can_undo = @steps.can_undo()

// In any other area, a browser that's killed can lose its last minute, and take back a storm.
live saved =
  storage.slot("office", Office(first_seed), area: :unsent, on.outside_change: @steps.forget())

// The page used to save in the default area. A game there stands until the next move is saved.
live former_slot = storage.slot("office", Office(first_seed))
live has_saved = @saved.found is not none or @saved.is_unreadable

pub live office = if @has_saved { @saved.value } else { @former_slot.value }

pub live is_save_unreadable = if @has_saved {
  @saved.is_unreadable
} else {
  @former_slot.is_unreadable
}

// The seed is a value of its own, so that the world is only made again when that changes.
live seed = @office.seed
pub live world = World(@seed)

pub live doors = doors_of(@world, @office)
pub live outlook = Outlook(@world, @office, @doors)
pub live outcome = outcome_of(@world, @office)

// While a season's storms are in sight, there's no step to go back to.
tested claim if @outcome is not none { not @can_undo }

// A tab that has slept may have missed another's moves. It catches up in place of making its own,
// which would turn the game back.
fn is_out_of_date() -> Bool {
  shown = copy @office
  @saved.read_again()
  @former_slot.read_again()
  @office != shown
}

pub fn catch_up() { _ = is_out_of_date() }

// Saves a move that Undo can take back.
fn move_to(next: Office, slider: Slider? = none) {
  @steps.add(@office, next, slider)
  @saved.set(next)
}

// Gives the office some orders, of which it skips any that it has to refuse.
pub fn give(orders: [Order], slider: Slider? = none) {
  if is_out_of_date() { return }
  changed = @office.after(orders, @world)
  if not changed.is_same_game(@office) { move_to(changed, slider: slider) }
}

pub fn end_slide() { @steps.end_slide() }

// Returns false if it took nothing back.
pub fn take_back() -> Bool {
  if is_out_of_date() { return false }
  var earlier = copy @office
  if not @steps.take_back(edit earlier) { return false }
  @saved.set(earlier)
  true
}

// Undo can't go back past this, or the player could sell knowing the storms.
pub fn stop_selling() {
  if is_out_of_date() { return }
  @steps.forget()
  var stopped = copy @office
  stopped.stop_selling()
  @saved.set(stopped)
}

pub fn close_books() {
  if is_out_of_date() { return }
  var closed = copy @office
  close_season(edit closed, @world)
  move_to(closed)
}

pub fn start_over(new_seed: Seed) {
  if is_out_of_date() { return }
  move_to(Office(new_seed))
}
