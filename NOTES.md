# Notes

## Open questions about the spec
- **Is premium always the highest rate?** The settings give no multipliers, so the rates rank in the order that the spec lists them: ordinary, overtime, premium. A night or holiday minute that's also overtime is paid as premium. A shop whose night rate is below its overtime rate would need another order.
- **Which day does a night shift count toward?** The spec splits a shift at midnight only for a holiday. So the whole shift counts toward the daily threshold of the day on which it starts, and toward that day's week. Otherwise twelve hours across midnight would earn no daily overtime.
- **Do premium minutes count toward the thresholds?** They do, since they were worked. One that's past the daily threshold is daily overtime even though it's paid as premium, so it doesn't count toward the week.
- **Are breaks paid?** They aren't. A paid break is simply left off the sheet.

## Rules that must always hold
1. Every minute that someone worked is paid exactly once, and no other minute is paid.
2. Each minute is paid at the highest rate that applies to it.
3. Overtime begins as soon as a threshold has been worked, and no sooner. Daily overtime never counts again toward the weekly threshold.
4. A holiday runs from midnight to midnight, whenever the shift began.
5. Nothing goes to payroll while a row is incomplete or overlaps another.
6. What I typed is still there when I come back, or I'm told that it couldn't be saved.
