# Overtime Time Sheet

A weekly sheet of clock times, for a terminal of 80 by 24 or larger. As you type, each row splits into ordinary, overtime and premium minutes, and a panel says when overtime began and why. Once every row is complete and none overlaps, you can export the totals for payroll.

    stet build
    tmp/main shop                           # this week's sheet, in the folder shop
    tmp/main shop --week 2027-01-06         # the week that has this date
    tmp/main cafe --starts-on Sunday        # a new folder, whose weeks start on Sunday

A new folder opens with the settings: the daily and weekly thresholds, the night hours and the holidays. Press Enter to accept them. Then type `Ann`, `mon`, `8`, `6pm` and `12-1230`, with Enter after each:

         Name          Day Start  Finish  Breaks        Ordinary Overtime  Premium
       1 Ann           Mon 08:00  18:00   12:00-12:30        480       90        0

Press Up, and the panel explains that row:

    Daily overtime began Mon 16:30, after 8h of work for Monday.
    Mon 08:00–12:00  240 min  ordinary  within the thresholds
    Mon 12:00–12:30   30 min  break     unpaid
    Mon 12:30–16:30  240 min  ordinary  within the thresholds
    Mon 16:30–18:00   90 min  overtime  past the daily threshold

Night hours and holidays are premium, which outranks overtime. The holidays are the whole shop's, so adding or removing one holds for every week. The thresholds and night hours belong to each week. A finish that's before the start is on the next day. You can paste rows from a spreadsheet, with the columns in the order above.

| Key | What it does |
|-|-|
| Arrows, Tab, Page Up, Page Down, Home, End | Move |
| Enter | Goes to the next cell. In an empty one, it first repeats the name above, or gives the next day |
| Backspace, Delete, Esc | Edit the cell, clear it, or cancel the typing |
| Ctrl-W | Explains this person's whole week |
| Ctrl-G | Goes to the next row that needs fixing |
| Ctrl-N, Ctrl-D, Ctrl-Z | Insert a row, delete one, or undo a change to the rows |
| Ctrl-O | Opens the settings |
| Ctrl-E | Shows everyone's totals. Enter exports them |
| Ctrl-B, Ctrl-F | Turn to the week before or after |
| Ctrl-Q | Quits |

The sheet is saved as you type, as `shop/2027-01-04.json`, and the holidays as `shop/holidays.json`. The sheet's export is `shop/2027-01-04-payroll.csv`, with a line for each person:

    week_start,name,ordinary_minutes,overtime_minutes,premium_minutes,total_minutes
    2027-01-04,Ann,480,90,0,570

## What's proved
For any settings, and any of a person's shifts that are passed on to be paid:
- Each minute of them outside a break is paid exactly once, and no other minute is. The three totals count those minutes by their rates.
- Each minute has the highest rate that applies to it.
- Overtime begins with the first minute past a threshold, and daily overtime doesn't count toward the weekly one. Nobody gets more ordinary minutes than a threshold, and there's no weekly overtime until that whole threshold has been worked outside any overtime.
- Nights and holidays go by the clock in each minute, so a holiday runs from midnight to midnight.

It's also proved that the shifts that are passed on never overlap each other, and that there's a report to export exactly when no row is marked as incomplete or overlapping.

A week is proved to open with the shop's holidays as they were loaded, whatever its own sheet lists. Loading and saving them is only tested, apart from the order: the holidays are saved before the sheet.

## What's only tested
- Reading the typed times, and what the clock shows when it changes for summer or winter.
- Grouping the rows by person, marking those with problems, passing all the others on, and giving each row its share. These are compared with a slow model on generated sheets.
- Overlaps with the weeks before and after, the explanations, the screen and the CSV's text.
- That a holiday which is added or removed holds for every week, also after a restart, and that an older folder gets those of all its sheets. The whole program is compared with a model, on generated folders and keys.
- Saving, including a full disk, a signal, a power cut and a second copy of the program.

A key takes about 25 ms with 200 people on the sheet, and 200 ms with 2,000. NOTES.md has the decisions that the spec left open.
