part of office

// The limit on the office's cover. `stored_limit` is what the save holds, and `limit()` is what's
// in force. They differ only for an *old save*, from before there were limits, whose cover has a
// threshold and no stored limit. Nothing converts such a save as it's read. Instead:
// - If its storms are in sight, that season is on the *old terms*, and is settled as it was sold:
//   with no limit, at the lowest rate.
// - Once it's on sale, its limit is the most that its grade allows, as for cover that has just been
//   switched on. That's stored when the backup is next changed or the selling stops.

pub fn Office.is_on_old_terms(self) -> Bool {
  @backup_threshold is not none and @stored_limit is none and not @is_selling
}

// The limit on this season's cover. Any cover that's on sale has one.
pub fn Office.limit(self) -> Limit? {
  claim if @is_selling { (result is none) == (@backup_threshold is none) }

  if @backup_threshold is none or @is_on_old_terms() { return none }
  @stored_limit else largest_limit(@grade)
}

fn Office.store_limit(edit self) { @stored_limit = @limit() }

// The threshold and the limit together, as claims are settled by them.
pub fn Office.backing(self) -> Backing? {
  claim result?.threshold == @backup_threshold
  claim if @limit() is some(limit) {
    result?.limit == Dollars(limit)
  } else {
    result?.limit is none
  }

  Backing { threshold: try @backup_threshold, limit: @limit().map(it => Dollars(it)) }
}

// Ask this, and not `==`, whether a move has changed the game. Storing an old save's limit changes
// nothing that the player can see.
pub fn Office.is_same_game(self, other: Office) -> Bool {
  claim result
    == (Office { ..self, stored_limit: none } == Office { ..other, stored_limit: none }
      and @limit() == other.limit())

  if @stored_limit == other.stored_limit { return self == other }  // This spares two copies.
  Office { ..self, stored_limit: @limit() } == Office { ..other, stored_limit: other.limit() }
}
