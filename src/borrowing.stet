// Whether a week borrows its thresholds, night hours and rates, or has its own. That's
// `borrows_rules`, in the App and in a saved Sheet.
//
// A week starts by borrowing them, from the first of its `lenders` that has its own. So a change
// carries on to the weeks that are yet to be filled in. The borrowing ends for good when
// - one of them is changed on that week, even if it's then changed back, or
// - the week is exported or left with a row, so that what's been paid can't change.
//
// Saving doesn't end it, since a sheet may be saved for no more than a holiday, a wage or a stray
// key. And the program can be killed, so that a week was left with a row is only noticed when its
// sheet is next loaded.
import ./entry { Entry }
import ./rules { Rules }
import ./week { FirstDay }

// Returns the other weeks in the order in which they're asked: back from this one, and then on.
// `weeks` are in the order of time.
pub fn lenders(borrower: FirstDay, weeks: [FirstDay]) -> List<FirstDay> {
  weeks.filter(other => other < borrower).reversed() + weeks.filter(other => other > borrower)
}

// The holidays are the whole shop's, so they don't count.
pub fn is_ended_by_change(before: Rules, after: Rules) -> Bool {
  Rules { ..after, holidays: before.holidays } != before
}

// `entries` are the ones with which the week is exported or left.
pub fn is_ended_by_rows(entries: [Entry]) -> Bool { entries.any(typed => not typed.is_blank()) }
