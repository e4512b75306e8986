// Keeps a report that a trail or a hut is open from undoing one that was made later. Each keeps the
// latest time at which any of its reports was made.
import error
import sql { Row }
import ./access { Warden }

pub data Reported is Row { id: Int, latest_made_at: Moment? }

// Returns the `latest_made_at` to save with the warden's report, or refuses that as stale.
pub fn Reported.take_report(self, warden: Warden, is_open: Bool, made_at: Moment?) -> Moment {
  latest_after(@latest_made_at, is_open, made_at, warden.request_began_at) else fail error.conflict(
    "A later report has been taken. Look again before you report it open.",
    code: "stale_report",
  )
}

// It's none if the report is stale.
fn latest_after(latest: Moment?, is_open: Bool, given: Moment?, began_at: Moment) -> Moment? {
  // A report was made no later than it says, and no later than it began to arrive.
  claim (result is none)
    == (is_open
      and latest is some(other)
      and (began_at < other or given is some(said) and said < other))

  // A closure that was made long ago doesn't let a stale report in after it.
  claim if result is some(kept) and latest is some(other) { other <= kept }
  claim if result is some(kept) { began_at <= kept or (given is some(said) and said <= kept) }

  // A report that's dated in the future doesn't keep later ones out.
  claim if result is some(kept) { kept == latest or kept <= began_at }
  claim if result is some(kept) and given is some(said) { kept == latest or kept <= said }

  made_at = min(given else began_at, began_at)
  other = latest else return made_at
  if is_open and made_at < other { return none }
  max(made_at, other)
}
