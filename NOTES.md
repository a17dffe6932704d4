# Notes

## Open questions about the spec
There are none.

## Rules that must always hold
1. Every minute that someone worked is paid exactly once, and no other minute is paid.
2. Each minute is paid at the highest rate that applies to it. In a week with rates, that's the highest percentage, and never a combination. Ties go to holiday, then night, then overtime, then ordinary, which is also the order in a week without rates.
3. Overtime begins as soon as a threshold has been worked, and no sooner. Daily overtime never counts again toward the weekly threshold.
4. A holiday runs from midnight to midnight. Every minute worked on it is paid at least the holiday rate, or as premium in a week without rates, whenever the shift began, whichever sheet has it, and whichever week was open when I entered the date.
5. Nothing goes to payroll while a row is incomplete or overlaps another, or, in a week with rates, while a worked minute has no wage.
6. What I typed is still there when I come back, or I'm told that it couldn't be saved.
7. No holiday is removed, and no wage is changed or removed, unless I confirmed it. A holiday that I removed never comes back by itself.
8. If just one end of a break has am or pm, and the other is from 1:00 to 12:59, that end takes whichever makes the break shorter. So it's never read as 12 hours or more on the clock, and `5-5pm` is refused.
9. A wage holds from the midnight that begins its date until that person's next wage. Nobody has two from one date.
10. A person's gross pay is within half a cent of the exact worth of their worked minutes, each at the wage in force then and the highest percentage that applies. It's rounded once for the week, with a half going up.
11. A person's ordinary, overtime, night and holiday pay add up to their gross pay, and are the same on Ctrl-W and in the export. Each is less than a cent from the exact worth of the minutes paid at that rate, so a rate with no minutes has 0.00.
12. A complete row with more break than work always has its warning with the totals, before I export.
13. Once a week has its own thresholds, night hours and rates, they only change when I change them on that week.
14. Names are paid as one person if they differ only in case, in extra spaces, in invisible marks such as a zero-width space, or in the shape of a quote or a dash, as O'Brien and O’Brien do.

## Other rules that a user would notice

### Rows and times
- An empty row is ignored. A row is incomplete if its finish equals its start, or a break lies outside the shift or overlaps another.
- Two of a person's shifts overlap if they share any minute between start and finish, even one in a break. That includes shifts on the sheets of the weeks before and after.
- A row that's incomplete or overlaps isn't counted, and the panel warns that the person's other rows may change.
- A break is unpaid, so a paid one is left off the sheet. It needs its two clock times. A bare length is refused, since where it falls decides which minutes are paid at which rate.
- A break that's saved in the middle of typing stays as it was typed, and is read by the same rules.
- Times are in whole minutes, so `9:00:00 AM` is accepted and `9:00:30` is refused.
- In a clock time, any of Unicode's spaces, such as a no-break one, counts as an ordinary space. They're those with its White_Space property, so a zero-width space is refused. They can also stand around the commas between breaks or holidays.
- Times are in the computer's time zone, or the one in TZ, and a night when the clocks change is paid for as long as it really lasted. A time that the clocks skipped is refused, and one that they showed twice needs `1st` or `2nd` after it, in either case. The table shows that in a start or a finish, and while a row has one, the names and breaks get less room.
- Pasted rows are inserted above the cursor. In a dialog, Ctrl-Z does nothing.
- Both warnings are in the panel and with the totals, with the one about a break first. A row that overlaps another keeps the warning about its break, but not the one about its length. With the totals, each warning gives the numbers of its first three rows, and counts the rest.

### Names
- Turkish ı and İ count as i. Other accents make another name.
- Each of Unicode's quotation marks counts as `'` if it's single, and `"` if it's double. They're those with its Quotation_Mark property, which leaves out ornaments such as ❝. Of the corner brackets, 「」 are single and 『』 are double. `´`, `` ` ``, `′`, `ʻ` and `ʼ` count as `'` too, and `″` as `"`. Any dash, or the minus sign `−`, counts as `-`.
- A later wage under another spelling of a name is a raise, even for a saved week whose rows have just the first spelling.
- A person's line has the name on their first row. In the totals and the export, the rarer quotes and the minus sign sort as themselves, so `O´Brien` comes after `Olsen`. In the wages they sort as the keyboard's, so `O´Brien` comes first.

### Overtime and pay
- A whole shift counts toward the daily threshold of the day written on its row, even if it starts at 24:00, and toward that day's week. So a week's last night is paid on that week's sheet, at that week's rates.
- Premium minutes count toward the thresholds. One that's past the daily threshold is daily overtime even though it's paid as premium, so it doesn't count toward the week.
- For a row that lacks a wage, the panel names the first date on which it does. Its minutes still count toward the thresholds. That person has no gross pay until it's fixed, and Ctrl-E says that its sum leaves them out. A break needs no wage.
- The pay at each rate is rounded down, and the cents that are left of the gross pay go one each to the rates that lost the most by that. Ties go as in rule 2, so two rates that are worth 5.005 each are paid as 5.00 and 5.01. Ctrl-W lists a rate that has minutes even if they come to 0.00.

### Settings and wages
- A new shop starts with thresholds of 8 and 40 hours, night hours from 22:00 to 06:00, and no holidays, rates or wages. A blank setting turns its rule off. A threshold can't be longer than its day or week.
- Until a week has its own thresholds, night hours and rates, it borrows those of the last week before it that has, or else the next. A change makes them its own even if it's changed back. A row that's entered and removed in one visit, with no export between, doesn't, and nor does an export that fails or a change of just the holidays or the wages.
- To edit a setting's text without replacing it, first press Backspace, Delete, Left, Right, Home, End or one of readline's keys, such as Ctrl-A or Ctrl-W. A setting that Enter has just refused is being edited already. Coming back to a setting makes typing replace it again, but returning from the question about holidays doesn't. A blank paste replaces nothing.
- Settings with just one or two of the three rates are refused.
- A rate or a wage is written in digits, with a point before any decimals. A sign, a comma, an exponent or a third decimal is refused, even as in `12.500`. A wage's date is written as 2027-01-01.
- A refused paste of wages gives the number of its first bad line. A line that repeats a wage exactly is refused too.
- A wage can be entered for a name that has no rows. Changing a wage's name or date asks first too.

### The folder
- All of a folder's weeks start on the same day, which is Monday unless its first sheet says otherwise. A week gets a sheet only once a row or a setting is changed on it, which includes the holidays and the wages, so `--starts-on` is needed until then.
- A change is saved within about half a second. While saving fails, Ctrl-Q, exporting and turning the week are refused. Ctrl-C still leaves, and then prints the sheet, the holidays if they aren't saved, and the wages if they aren't. An empty list of wages may be left out of that.
- Exporting again replaces the week's CSV. Until then, the top line says if the totals have changed since the export, as they can by a holiday or a wage that was entered on another week.
- A folder can be open in one window at a time.
- A file that can't be read is left as it is. No week is opened if it's holidays.json or wages.json, or if wages.json has two wages for one person and date. A week isn't opened if it's that week's sheet, a neighboring one or one that may lend it its settings.
- If holidays.json goes missing, or wages.json does from a shop that has had wages, no week is opened until it's put back.

### Files from earlier versions
- In a folder whose sheets each list their own holidays, the shop's are all the dates that any of them lists, so no week is opened unless every sheet can be read. They go into holidays.json with the first change that's saved, and the sheets' lists are ignored from then on.
- An empty sheet keeps its own settings, unless the version that saved it marked them as borrowed. A sheet from before there were rates has none.
- A week that was saved with noon in its night hours keeps them until they're changed, and they carry on to other weeks like any night hours, with no warning.
- A break that an earlier version misread was saved on the 24-hour clock, so it stays misread until it's retyped.
- Equal wages from one date, for spellings that an earlier version took for two people, are one wage, under the name that comes first in the file.
- An export with just the first nine columns counts as exported while those nine are right, on the top line and on Ctrl-E. Exporting it again writes all thirteen, and then all thirteen have to be right.
