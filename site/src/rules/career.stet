// What an office's ledger adds up to.
import ./office { Entry, Office, starting_cash }

// The cash at the end of each season.
pub fn cash_history(ledger: [Entry]) -> List<Int> {
  List.filled_by(ledger.size, i => starting_cash + ledger[..i + 1].sum(entry => entry.profit()))
}

pub fn reputation(office: Office) -> Str {
  if office.is_bankrupt() { return "Blown away" }
  match office.cash / 1000 {
    0..=199 => "Still standing"
    200..=599 => "A shingle by the harbor"
    600..=1199 => "A name that people trust"
    1200..=2499 => "A pillar of the islands"
    else => "The calm in the eye"
  }
}
