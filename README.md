# Overtime Time Sheet

A weekly sheet of clock times, for a terminal of 80 by 24 or larger. As you type, each row splits into ordinary, overtime and premium minutes, and a panel says when overtime began and why. Once every row is complete and none overlaps, you can export the totals for payroll. If you give it rates and wages, it works out gross pay too, and the pay at each rate.

    stet build
    tmp/main shop                           # this week's sheet, in the folder shop
    tmp/main shop --week 2027-01-06         # the week that has this date
    tmp/main cafe --starts-on Sunday        # a new folder, whose weeks start on Sunday

A new folder opens with the settings: the daily and weekly thresholds, the night hours, the holidays and the rates. Press Enter to accept them. Then type `Ann`, `mon`, `8`, `6pm` and `12-1230`, with Enter after each:

         Name          Day Start  Finish  Breaks        Ordinary Overtime  Premium
       1 Ann           Mon 08:00  18:00   12:00-12:30        480       90        0

Press Up, and the panel explains that row:

    Daily overtime began Mon 16:30, after 8h of work for Monday.
    Mon 08:00–12:00  240 min  ordinary  within the thresholds
    Mon 12:00–12:30   30 min  break     unpaid
    Mon 12:30–16:30  240 min  ordinary  within the thresholds
    Mon 16:30–18:00   90 min  overtime  past the daily threshold

When you arrive at a threshold, the night hours or a rate, what you first type or paste replaces its text. To edit the text instead, first press Backspace, Delete, Left, Right, Home or End. You're also editing a setting that Enter has just refused. Typing in the holidays adds to them.

In a week without rates, night hours and holidays are premium, which outranks overtime. Night hours can't include noon, so write `22-6` or `10pm-6am`, and not `10-6`. A week that already has such hours keeps them until you change them, and they carry on to other weeks like any night hours, with no warning. The holidays are the whole shop's, so adding or removing one holds for every week. Before any is removed or changed, you're asked: Y goes ahead, and N or Esc returns to the settings with none of them applied. The thresholds, night hours and rates belong to each week, and carry on to the later weeks that have none of their own yet. A week's are its own for good once you change one of them on it, or open, leave or export it with a row.

A finish that's before the start is on the next day. If just one end of a break has am or pm, and the other is from 1:00 to 12:59, that end takes whichever makes the break shorter: `5-5:30pm` becomes 17:00-17:30, and `5-5pm` is refused. You can paste rows from a spreadsheet, with the columns in the order above. Times are in whole minutes, so `9:00:00 AM` is accepted and `9:00:30` is refused. In a clock time, any of Unicode's spaces, such as a no-break one, counts as an ordinary space.

| Key | What it does |
|-|-|
| Arrows, Tab, Page Up, Page Down, Home, End | Move |
| Enter | Goes to the next cell. In an empty one, it first repeats the name above, or gives the next day |
| Backspace, Delete, Esc | Edit the cell, clear it, or cancel the typing |
| Ctrl-W | Explains this person's whole week, and their pay |
| Ctrl-G | Goes to the next row that needs fixing |
| Ctrl-N, Ctrl-D, Ctrl-Z | Insert a row, delete one, or undo a change to the rows |
| Ctrl-O | Opens the settings |
| Ctrl-P | Opens the wages |
| Ctrl-E | Shows everyone's totals. Enter exports them |
| Ctrl-B, Ctrl-F | Turn to the week before or after |
| Ctrl-Q | Quits |

The sheet is saved as you type, as `shop/2027-01-04.json`, the holidays as `shop/holidays.json` and the wages as `shop/wages.json`. The sheet's export is `shop/2027-01-04-payroll.csv`, with a line for each person:

    week_start,name,ordinary_minutes,overtime_minutes,premium_minutes,total_minutes
    2027-01-04,Ann,480,90,0,570

## Rates, wages and gross pay
The settings end with three percentages of the wage, for overtime, nights and holidays. Each is from 100 to 1000, such as `150` or `162.5%`. Fill in all three or none. A week without them needs no wages, and has no gross pay.

In a week with rates, each minute is paid at the highest percentage that applies to it, and they're never combined. Ties go to holiday, then night, then overtime, then ordinary time, which is 100. The Premium column has the minutes that are paid as night or holiday, and the panel names what else applied:

    Mon 14:00–22:00  480 min  ordinary 100%  within the thresholds
    Mon 22:00–02:00  240 min  overtime 150%  daily, outranks night

Ctrl-P opens the whole shop's wages. Each has a name, a first date and an hourly wage from 0.01 to 9999.99, and holds from the midnight that begins that date until the person's next. So for a raise, add a line.

| In the wages | What it does |
|-|-|
| `Ann`, `2027-01-01` and `20`, with Enter after each | Adds a wage |
| Pasting those three columns from a spreadsheet | Adds all the lines, or none if one is refused |
| Up, Down, Page Up, Page Down, or the start of a name | Selects a line |
| Ctrl-R, Ctrl-D | Change the selected line, or remove it. Both ask first |
| Esc | Cancels the typing, or else closes the list |

A row needs fixing if its person has no wage for one of its worked minutes, though those still count toward the thresholds. Gross pay is added up exactly, and rounded once for the week, with a half cent going up. Ctrl-W shows the working and the pay at each rate that has minutes, and Ctrl-E each person's gross pay and the sum. The export gains seven columns:

    week_start,name,ordinary_minutes,overtime_minutes,premium_minutes,total_minutes,night_minutes,holiday_minutes,gross_pay,ordinary_pay,overtime_pay,night_pay,holiday_pay
    2027-01-04,Ann,480,240,0,720,0,0,280.00,160.00,120.00,0.00,0.00

The last four are the whole pay for the minutes at each rate, and always add up to the gross pay. Each is its nearest cent if those add up. Otherwise one or two are rounded the other way, so two rates that are worth 5.005 each are paid as 5.00 and 5.01.

A week that was exported with just the first nine columns still says that it's exported, for as long as those nine are right. Exporting it again writes all thirteen.

## Limits
- Apart from a break with am or pm at its other end, a time with no am or pm is on the 24-hour clock, so 1 to 5 is at night.
- A shift of over 16 hours gets a warning, but can be exported.
- So does a row whose breaks add up to more minutes than its work, as `12:30-1` does in a shift from `11am` to `1am`. A misread break that takes half of its shift or less gets no warning.
- There's no list of staff, so a misspelled name is a second person, who in a week with rates lacks a wage, and two people with one name are paid as one.
- In a name, each of Unicode's quotation marks counts as `'` if it's single, and `"` if it's double. So do `´`, `` ` ``, `′`, `ʻ` and `ʼ` as `'`, and `″` as `"`. Any dash, or the minus sign `−`, counts as `-`. Other look-alikes make another name.
- Each row counts toward the day written on it, so to count unbroken work as one day, write it as one row.
- New thresholds and rates don't reach other weeks that have their own, even ones whose rows have all been deleted since.
- Nothing else may change the folder's files while the program is open.
- The export is UTF-8 with no byte-order mark, since it's for payroll, so Excel may garble a name such as Zoé.
- Settings and wages have no undo.
- A wage that's added with a past date changes the pay of those weeks, without asking. One that was exported says so when it's next opened.

## What's proved
The proofs cover any rows, settings and wages, but don't show that the program never crashes. For all the rules below, these are only tested: what typed text such as `5:30pm` or `162.5%` means, which names are one person's, what each key does, and what's drawn on the screen.

**From a row to a shift.** If a row is read as a shift, it starts when the clock shows the typed time on the typed day, and finishes when the clock next shows the typed finish. It has the typed breaks and no others, and they lie apart inside it. A break's end is only moved to the other half of the day if it's from 1:00 to 12:59 and just the other end has am or pm. Such a break is under 12 hours on the clock, which is checked on every call. Only tested: how a cell is rewritten once it's typed or pasted, which time `1st` or `2nd` picks, when the clocks change, and which rows are refused as incomplete.

**Which rows are paid.** Each complete row's minutes are paid, unless it overlaps another of that person's or a shift that was loaded from a neighboring week. Then it isn't paid, and is marked with one that it does overlap. Each paid row counts once toward the person who has its name, and nothing else does. Only tested: which rows are blank, and loading the neighboring sheets.

**The division** of each person's paid shifts:
- Each minute of them outside a break is paid exactly once, and no other minute is.
- Each minute has the highest rate that applies to it: by percentage and then the order for ties, or in a week without rates, by that order alone. So a minute of a holiday is paid at least the holiday rate, or without rates, as premium.
- In a week with rates, each minute has that person's wage for its date, or is marked as having none.
- Overtime begins with the first minute past a threshold, and daily overtime doesn't count toward the weekly one. Nobody gets more ordinary minutes than a threshold, and there's no weekly overtime until that whole threshold has been worked outside any overtime.
- Nights and holidays go by the clock in each minute, so a holiday runs from midnight to midnight.
- A person's totals count those minutes by their rates, and a row's count those within its shift.

**Gross pay.** A person has a gross pay if the week has rates and each of their paid minutes has a wage, and not otherwise. It's the nearest cent to the exact worth of those minutes, each at its wage and percentage, with a half going up. The working counts each minute once, on the line for its rate and wage. Only tested: the sum on Ctrl-E.

**The pay at each rate.** Whoever has a gross pay has four amounts that add up to it. Each is less than a cent from the exact worth of the minutes at its rate, and is 0.00 if there are none. Moving a cent from one rate to another would never make the amounts more exact. Only tested: which rate wins a tie for a cent, and that Ctrl-W shows the export's amounts.

**The wages.** Nobody has two from one date. Adding wages leaves the others as they were, and adds none if it's refused. A wage is only changed or removed after a Y, and then it's just the one that the question was for. Only tested: that a valid wage is never refused.

**The explanations.** A shift's parts cover it from start to finish, with no gap or overlap. Each part is one of its breaks, or has the rate at which its minutes are paid. Each threshold that's passed has a moment at which overtime began. That's the first minute worked past it, with exactly the threshold's minutes before it. Only tested: that the words give the right reason and moment, the amount of daily overtime that a sentence mentions, and which sentences the panel picks.

**The settings.** Night hours that are accepted never include noon, unless they're the ones that the week already has. Settings that lack one of the holidays are only applied after a Y, and the question's list is just those that they lack. Only tested: that all other night hours are accepted.

**A week's own settings.** A week is marked as having its own thresholds, night hours and rates when it's opened or exported with a row, or when one of them changes. A change of just the holidays doesn't mark it. No edit takes the mark off, and it's handed over to be saved with the sheet. Only tested: that nothing else marks a week, and that a marked week opens with its own settings again.

**Nothing is out of date.** After any edit, undo, paste or change of settings or wages, the open week's figures are those of its rows, settings and wages as they are.

**The export.** A row holds back the export if it's incomplete, overlaps or, in a week with rates, has a worked minute without a wage. No other row does. Each person has one line, with their name and totals in the order shown above. In a week with rates, it also has their night and holiday minutes, gross pay and pay at each rate. The payroll file is only ever written with the current figures, after the sheet is saved. An export is only recorded once the file is written. Only tested: the header's words, turning the lines into CSV text, their order, the file's name, and that the screen is right when it says that a week is exported or has changed since.

**Saving.** The rows, settings and wages that are handed over to be saved are the current ones, and the holidays and wages are saved before the sheet. A change only counts as saved once the files are written, and Ctrl-Q and turning the week wait for it. A sheet's own list of holidays never overrides the shop's. Only tested: the files' names and what's in them, reading them back, how soon a save comes, that each week opens with the shop's latest wages and holidays, and which thresholds, night hours and rates it opens with.

## What's only tested
Besides what's named above:
- A slow model (src/model.tests) works out drawn weeks with several breaks and holidays, rates, raises, missing wages, clock changes and neighboring weeks. It's compared with which rows are refused, the shifts, the totals, the gross pay, the pay at each rate, the CSV, and the panel's and the whole week's text on the screen. The rows' figures, the totals and the CSV are also compared after drawn edits, pastes, undos and changes of settings and wages.
- That a holiday which is added or removed holds for every week, also after a restart, and that an older folder gets those of all its sheets. The whole program is compared with a model, on generated folders and keys.
- That a name stays one person's with any of Unicode's invisible marks, dashes or quotation marks in it, or with any letter in its other case, and that no other character counts as a quote or a dash.
- That a break with am or pm at one end is read as the shorter length, in every hour and around each clock change.
- That each of Unicode's spaces is read as an ordinary one in a start, a finish, the breaks and the night hours.
- That seconds of `:00` are accepted in every time and no others are, and that the table shows `1st` and `2nd` at 80 columns.
- That a week without rates is exported byte for byte as it was before there were any.
- That no week opens with a damaged or lost file of wages, and that equal wages which were saved for two spellings of a name are read as one.
- The warnings about shifts of over 16 hours, and about rows with more break than work.
- Saving, including a full disk, a signal, a power cut and a second copy of the program.
- That the built program puts back the terminal's modes, screen and cursor after Ctrl-Q, Ctrl-C, a signal to stop or a failed save. On a simulated terminal, no other control key leaves it.

A key takes about 25 ms with 200 people on the sheet, and 200 ms with 2,000, or 300 ms with rates and ten wages each. NOTES.md has the decisions that the spec left open.
