# Overtime Time Sheet

This program helps a shop's manager turn a week of clock times into totals for payroll. You type or paste everyone's starts, finishes and breaks. As you type, each row splits into ordinary, overtime and premium minutes, and a panel says when overtime began and why. Once every row is complete and none overlaps, you can export the totals as a CSV file. If you give it rates and wages, it works out gross pay too.

It runs in a terminal of 80 by 24 or larger, and keeps a shop's sheets in one folder.

## From an empty folder to an export
Build the program, and open the week of 2027-01-04 in a folder named `shop`. The folder is created if it's missing.

    stet build
    tmp/main shop --week 2027-01-04

A new folder opens with the settings. Press Enter to accept them, so that overtime begins after 8 hours in a day or 40 in a week.

Now type `Ann`, `mon`, `8`, `6pm` and `12-1230`, with Enter after each. The row shows its minutes:

         Name          Day Start  Finish  Breaks        Ordinary Overtime  Premium
       1 Ann           Mon 08:00  18:00   12:00-12:30        480       90        0

Press Up, and the panel explains that row:

    Daily overtime began Mon 16:30, after 8h of work for Monday.
    Mon 08:00–12:00  240 min  ordinary  within the thresholds
    Mon 12:00–12:30   30 min  break     unpaid
    Mon 12:30–16:30  240 min  ordinary  within the thresholds
    Mon 16:30–18:00   90 min  overtime  past the daily threshold

Press Ctrl-E to see everyone's totals, and Enter to export them. Then press Esc to close the totals, and Ctrl-Q to quit. The export is `shop/2027-01-04-payroll.csv`, and it has a line for each person:

    week_start,name,ordinary_minutes,overtime_minutes,premium_minutes,total_minutes
    2027-01-04,Ann,480,90,0,570

You never have to save. The sheet is saved as you type, as `shop/2027-01-04.json`. The shop's holidays are in `shop/holidays.json`, and its wages in `shop/wages.json`.

`--week` takes any date in the week that you want, and without it the program opens the current week. Weeks start on Monday, unless you open a new folder with another day, as in `tmp/main cafe --starts-on Sunday`.

## Filling in a sheet
You can write a time as `9`, `930`, `17:30` or `5:30pm`. A time with no am or pm is on the 24-hour clock, and a finish that's before the start is on the next day. A break needs am or pm at just one end, so `5-5:30pm` becomes 17:00-17:30. Put commas between breaks.

You can also paste rows from a spreadsheet, with the columns in the order shown above.

| Key | What it does |
|-|-|
| Arrows, Tab, Page Up, Page Down, Home, End | These move the cursor. |
| Enter | It goes to the next cell. In an empty one, it first repeats the name above, or gives the next day. |
| Backspace, Delete, Esc | These edit the cell, clear it, and cancel the typing. |
| Ctrl-W | It explains this person's whole week, and their pay. |
| Ctrl-G | It goes to the next row that needs fixing. |
| Ctrl-N, Ctrl-D, Ctrl-Z | These insert a row, delete one, and undo a change to the rows. |
| Ctrl-O | It opens the settings. |
| Ctrl-P | It opens the wages. |
| Ctrl-E | It shows everyone's totals, and Enter then exports them. |
| Ctrl-B, Ctrl-F | These turn to the week before and the week after. |
| Ctrl-Q | It quits. |

The program warns you of a shift of over 16 hours, and of a row with more break than work, since either may be missing a pm. You can still export them.

## The settings
Ctrl-O opens the daily and weekly thresholds, the night hours, the holidays and the rates. Tab goes to the next setting, and Enter applies them all. What you first type or paste in a setting replaces its text, except in the holidays, where it adds to them.

In a week without rates, night hours and holidays are premium, which outranks overtime. Night hours can't include noon, so write `22-6` or `10pm-6am`, and not `10-6`.

The holidays are the whole shop's, so adding or removing one holds for every week. You're asked before any is removed or changed. Y goes ahead, and N or Esc returns to the settings with none of them applied.

The thresholds, night hours and rates belong to each week. A new week borrows them, usually from the week before. They become its own for good once you change one of them on it, or open, leave or export it with a row.

## Rates, wages and gross pay
To get gross pay, fill in all three rates in the settings, for overtime, nights and holidays. Each is a percentage of the wage from 100 to 1000, such as `150` or `162.5%`. A week without rates needs no wages, and has no gross pay.

In a week with rates, each minute is paid at the highest percentage that applies to it, and they're never combined. Ties go to holiday, then night, then overtime, then ordinary time, which is 100. The Premium column has the minutes that are paid as night or holiday, and the panel names what else applied. With rates of 150, 125 and 200, a shift from `14` to `2` is explained like this:

    Mon 14:00–22:00  480 min  ordinary 100%  within the thresholds
    Mon 22:00–02:00  240 min  overtime 150%  daily, outranks night

Ctrl-P opens the whole shop's wages. Each has a name, a first date and an hourly wage from 0.01 to 9999.99. It holds from the midnight that begins that date until the person's next wage, so for a raise, add a line.

- To add a wage, type `Ann`, `2027-01-01` and `20`, with Enter after each.
- You can paste those three columns from a spreadsheet. If one line is refused, none is added.
- To select a line, use Up, Down, Page Up or Page Down, or type the start of a name.
- Ctrl-R changes the selected line, and Ctrl-D removes it. Both ask first.
- Esc cancels the typing, or else closes the list.

A row needs fixing if its person has no wage for one of its worked minutes. Gross pay is added up exactly, and rounded once for the week, with a half cent going up. Ctrl-W shows the working and the pay at each rate, and Ctrl-E shows each person's gross pay and the sum. The export gains seven columns. For that shift at a wage of 20, it is:

    week_start,name,ordinary_minutes,overtime_minutes,premium_minutes,total_minutes,night_minutes,holiday_minutes,gross_pay,ordinary_pay,overtime_pay,night_pay,holiday_pay
    2027-01-04,Ann,480,240,0,720,0,0,280.00,160.00,120.00,0.00,0.00

The last four columns are the whole pay for the minutes at each rate, and they always add up to the gross pay.

[NOTES.md](NOTES.md) has the rarer rules, such as those for the night when the clocks change, and for files that earlier versions saved.

## Limits
**Times**
- A shift from `1` to `5` is at night, since it's on the 24-hour clock.
- A shift of exactly 16 hours, such as `1` to `5pm`, gets no warning. Nor does a misread break that takes half of its shift or less.
- Night hours of `8pm-12` end at noon. For midnight, write `8pm-12am`.
- Each row counts toward the day written on it, so to count unbroken work as one day, write it as one row.
- The folder keeps no time zone. If you open it in another, a night when the clocks change may be paid differently.

**Names**
- There's no list of staff. A misspelled name is a second person, who in a week with rates lacks a wage, and two people with one name are paid as one.
- `Weiß` and `Weiss` are one person, since case doesn't count. Nor does the shape of a quote or a dash, but other look-alikes make another name.
- `=Ann` is exported as `'=Ann`, so that a spreadsheet won't run it as a formula.

**Pasting and undo**
- Where the terminal doesn't mark pastes, pasted rows arrive as typing, and overwrite others.
- Every pasted column after the finish is read as breaks.
- Undo ends when you turn the week or quit. Settings and wages have no undo.

**Other weeks**
- New thresholds and rates don't reach other weeks that have their own, even ones whose rows have all been deleted since.
- A stray row that's left on a future week makes that week's settings its own.
- A wage that's added with a past date changes the pay of those weeks, without asking. One that was exported says so when it's next opened.

**Exports and files**
- Minutes that are moved to the next week are in both exports until the first week is exported again.
- A week whose export was moved out of the folder looks unexported.
- The export is UTF-8 with no byte-order mark, since it's for payroll, so Excel may garble a name such as Zoé.
- Nothing else may change the folder's files while the program is open.

A key takes about 25 ms with 200 people on the sheet, and 200 ms with 2,000, or 300 ms with rates and ten wages each.

## What's proved
`stet prove` shows that the rules below hold for any rows, settings and wages. It doesn't show that the program never crashes. Four things that all of these rules rest on are only tested: what typed text such as `5:30pm` or `162.5%` means, which names are one person's, what each key does, and what's drawn on the screen.

**From a row to a shift.** If a row is read as a shift, it starts when the clock shows the typed time on the typed day, and finishes when the clock next shows the typed finish. It has the typed breaks and no others, and they lie apart inside it. A break's end is only moved to the other half of the day if it's from 1:00 to 12:59 and just the other end has am or pm. Such a break is under 12 hours on the clock, which is checked on every call. Only tests cover how a cell is rewritten once it's typed or pasted, which time `1st` or `2nd` picks, when the clocks change, and which rows are refused as incomplete.

**Which rows are paid.** Each complete row's minutes are paid, unless it overlaps another of that person's or a shift that was loaded from a neighboring week. Then it isn't paid, and is marked with one that it does overlap. Each paid row counts once toward the person who has its name, and nothing else does. Only tests cover which rows are blank, and loading the neighboring sheets.

**The division.** These hold for each person's paid shifts:
- Each minute of them outside a break is paid exactly once, and no other minute is.
- Each minute has the highest rate that applies to it. That goes by percentage and then the order for ties, or in a week without rates, by that order alone. So a minute of a holiday is paid at least the holiday rate, or without rates, as premium.
- In a week with rates, each minute has that person's wage for its date, or is marked as having none.
- Overtime begins with the first minute past a threshold, and daily overtime doesn't count toward the weekly one. Nobody gets more ordinary minutes than a threshold, and there's no weekly overtime until that whole threshold has been worked outside any overtime.
- Nights and holidays go by the clock in each minute, so a holiday runs from midnight to midnight.
- A person's totals count those minutes by their rates, and a row's count those within its shift.

**Gross pay.** A person has a gross pay if the week has rates and each of their paid minutes has a wage, and not otherwise. It's the nearest cent to the exact worth of those minutes, each at its wage and percentage, with a half going up. The working counts each minute once, on the line for its rate and wage. The sum on Ctrl-E is only tested.

**The pay at each rate.** Whoever has a gross pay has four amounts that add up to it. Each is less than a cent from the exact worth of the minutes at its rate, and is 0.00 if there are none. Moving a cent from one rate to another would never make the amounts more exact. Only tests cover which rate wins a tie for a cent, and that Ctrl-W shows the export's amounts.

**The wages.** Nobody has two from one date. Adding wages leaves the others as they were, and adds none if it's refused. A wage is only changed or removed after a Y, and then it's just the one that the question was for. Only tests show that a valid wage is never refused.

**The explanations.** A shift's parts cover it from start to finish, with no gap or overlap. Each part is one of its breaks, or has the rate at which its minutes are paid. Each threshold that's passed has a moment at which overtime began. That's the first minute worked past it, with exactly the threshold's minutes before it. Only tests cover that the words give the right reason and moment, the amount of daily overtime that a sentence mentions, and which sentences the panel picks.

**The settings.** Night hours that are accepted never include noon, unless they're the ones that the week already has. Settings that lack one of the holidays are only applied after a Y, and the question's list is just those that they lack. Only tests show that all other night hours are accepted.

**A week's own settings.** A week stops borrowing its thresholds, night hours and rates when it's opened or exported with a row, or when one of them changes. A change of just the holidays doesn't stop it. No edit makes the open week borrow again, and whether it borrows is handed over to be saved with the sheet. Only tests show that nothing else ends the borrowing, and that the week opens with its own settings again.

**Nothing is out of date.** After any edit, undo, paste or change of settings or wages, the open week's figures are those of its rows, settings and wages as they are.

**The export.** A row holds back the export if it's incomplete, overlaps or, in a week with rates, has a worked minute without a wage. No other row does. Each person has one line, with their name and totals in the order shown above. In a week with rates, it also has their night and holiday minutes, gross pay and pay at each rate. The payroll file is only ever written with the current figures, after the sheet is saved. An export is only recorded once the file is written. Only tests cover the header's words, turning the lines into CSV text, their order, the file's name, and that the screen is right when it says that a week is exported or has changed since.

**Saving.** The rows, settings and wages that are handed over to be saved are the current ones, and the holidays and wages are saved before the sheet. A change only counts as saved once the files are written, and Ctrl-Q and turning the week wait for it. A sheet's own list of holidays never overrides the shop's. Only tests cover the files' names and what's in them, reading them back, how soon a save comes, that each week opens with the shop's latest wages and holidays, and which thresholds, night hours and rates it opens with.

## What's only tested
`stet test --scripts` runs the tests. Besides what's named above, they check these things:
- The program agrees with a slow model (src/model.tests) on drawn weeks, which have several breaks and holidays, rates, raises, missing wages, clock changes and neighboring weeks. They're compared on which rows are refused, the shifts, the totals, the gross pay, the pay at each rate, the CSV, and the panel's and the whole week's text. The rows' figures, the totals and the CSV are also compared after drawn edits, pastes, undos and changes of settings and wages.
- A holiday that's added or removed holds for every week, also after a restart, and an older folder gets those of all its sheets. For this the whole program is compared with a model, on generated folders and keys.
- A name stays one person's with any of Unicode's invisible marks, dashes or quotation marks in it, or with any letter in its other case. Apart from a few look-alikes, no other character counts as a quote or a dash.
- A break with am or pm at one end is read as the shorter length, in every hour and around each clock change.
- Each of Unicode's spaces is read as an ordinary one in a start, a finish, the breaks and the night hours.
- Seconds of `:00` are accepted in every time and no others are, and the table shows `1st` and `2nd` at 80 columns.
- A week without rates is exported byte for byte as it was before there were any.
- No week opens with a damaged or lost file of wages, and equal wages that were saved for two spellings of a name are read as one.
- The warnings appear for just the shifts of over 16 hours, and the rows with more break than work.
- Saving copes with a full disk, a signal, a power cut and a second copy of the program.
- The built program puts back the terminal's modes, screen and cursor after Ctrl-Q, Ctrl-C, a signal to stop or a failed save. On a simulated terminal, no other control key leaves it.
- The steps from an empty folder to an export give what's shown above.
