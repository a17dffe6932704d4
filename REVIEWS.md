# Reviews

## 2027-01-06, at 900eba9

### What I tried
All of it was through the built program, on a terminal.
- The ticket's six cases, which are right.
- 2,160 random weeks of one person each, pasted and exported, against a separate model in exact fractions. They had breaks, raises, holidays, tied rates, thresholds of 0 or none, wages from 0.01 to 9999.99, and clock changes in six zones. All thirteen columns agreed, including on the 631 lines whose nearest cents don't add up. So did Ctrl-W, for the 72 people that I opened.
- Overlaps between weeks, odd names and pastes, undo, the ends of the calendar, an unknown zone, and 18,000 random keys with resizing. Nothing panicked.
- Each file cut short or linked from outside the folder, a linked folder, and a second window. Each worked, or was refused with a message. An export that's cut short shows as changed.
- 14,000 rows for 2,000 people with ten wages each, which were pasted and exported in about a second.

### Bugs
**1. A week that was already exported loses its settings if it's left without rows, and is then paid by another week's.**

Input, in a new folder with `--week 2027-01-04`:
1. Accept the settings, with their daily threshold of 8h. Paste the row `Ann`, `Mon`, `8`, `18`, and export. The line is `Ann,480,120,0,600`.
2. Press Ctrl-F, and set that next week's daily threshold to 10h. Press Ctrl-B. The first week still has 480 and 120, and says that it's exported.
3. Delete the row with Ctrl-D, as before pasting a corrected sheet. Quit, and open the week again.
4. Paste the same row, and export.

The right answer is `Ann,480,120,0,600` again, as it is if the row is pasted back without leaving the week. NOTES.md says that a week keeps its own thresholds, night hours and rates "once it has a row", and has another's only "until then". Nobody changed this week's settings.

The program exports `Ann,600,0,0,600`, so Ann loses two hours of overtime to a threshold that was set for a later week. It says "changed since the export", as it would after any correction, but not that the settings have changed. Turning the week and coming back does it too: an exported week of 2027-01-11 that was emptied took a threshold of 6h that had since been set on the week before, and the same row went from 480 and 120 to 360 and 240.

### For the owner to decide
These aren't counted as bugs. README.md or NOTES.md names all but the last two, but they could hurt a user. The amounts are at a wage of 20.00, with rates of 150, 125 and 200.
- **A four-hour shift that lacks a pm is paid as 16 hours, with no warning.** `1` to `5pm`, and `5pm` to `9`, are each exactly 16 hours, and the warning is only for more. The two rows were exported as 840.00, where 160.00 was meant. A break written as `1-5pm` is read as the afternoon.
- **In a week without rates, a misspelled name loses overtime.** Ann's five days of 8 hours and a Saturday for `Anne` were exported as two people, with no overtime and no warning.
- **Unbroken work pays less as two rows.** Mon 16 to 8 is 410.00. Mon 16 to 24 and Tue 0 to 8 are 360.00.
- **Old night hours that include noon carry on to new weeks.** After a sheet with 10:00-06:00, the next week's 9 to 17 had 420 premium minutes, with no warning.
- **A sheet that's replaced while it's open is overwritten** by the next edit, with no warning. That would lose a restored backup, or rows synced from another computer.
- **A deleted row can't be brought back after turning the week.** Ctrl-D doesn't ask, and Ctrl-F is the next key. The emptied week can then be exported, which leaves just a header in its payroll file.
- **The folder doesn't keep its time zone.** Sat 22 to 6 in the week of 2027-03-08 is 420 minutes in New York, and 480 when the folder is opened in UTC. The top line does say that it changed since the export.
- **A time with a no-break space before AM or PM is refused,** though it looks just like `9:00:00 AM`. Some programs write times so (U+202F). The advice doesn't say what's wrong.
- **A name that starts with `=` is exported with `'` before it,** which protects a spreadsheet, but payroll would get another name.

## 2027-01-07, at 6a8c12f

### What I tried
All of it was through the built program, on a terminal. The code is as it was for the review above, so I didn't repeat its checks of the pay, and its bug is still open.
- Closing the terminal just after an edit, and `kill -9` 0.7 seconds after one, also in a dialog, and during steady typing. The rows were saved.
- Moving the folder away while it's open. Quitting, turning the week and exporting were refused, and nothing was lost once it was back.
- A folder whose sheets list their own holidays, removing one of those, losing holidays.json afterwards, and restoring a sheet from a backup.
- 60 runs of 80 random edits, pastes and moves, each undone all the way. Every one gave back the sheet as it was opened.
- The questions about wages and holidays, with a no, a double Y, Enter and a pasted `y`. Wages and holidays in the years 0000 and 9999.
- TZ as a rule, as a path and with a colon, and the night of a clock change in 2040, Dublin, Lord Howe, Nuuk and Havana. The explanations of a shift with four breaks, a raise, a holiday and both thresholds.
- A paste that stalls for six seconds, 10,000 overlapping rows of one name, and 150,000 rows, which were pasted and saved in four seconds.
- 18 pairs of spellings of one name.

### Bugs
**1. Some shapes of quote make one person into two, who then loses overtime.**

Input, in a new folder with `--week 2027-01-04` and the settings accepted:
1. Type five rows for `Robert "Bob" Lee`, Mon to Fri, each `9` to `17`.
2. Paste the row `Robert „Bob“ Lee`, `Sat`, `9`, `17`, with the quotes as they're curled in German. Export.

The right answer is one line, with `2400,480,0,2880`, as it is if Saturday's name is `Robert “Bob” Lee`. NOTES.md says that names are one person's if they differ only "in the shape of a quote or a dash".

The program says "Ready to export", and exports two people, with `2400,0,0,2400` and `480,0,0,480`. So eight hours of weekly overtime are paid as ordinary. In a week with rates, the Saturday row holds back the export instead.

These split a person in the same way:
- `„Bob”` or `«Bob»` against `"Bob"`, and `‚Bob‘` against `'Bob'`.
- `O'Brien` against the same with a full-width apostrophe (U+FF07).
- Marks that aren't strictly quotes or dashes, but are typed for them: `´`, `` ` ``, `′` (U+2032) or `ʻ` (U+02BB) for an apostrophe, and `−` (U+2212) for a hyphen. `O´Brien` is probably the likeliest of all these.

### For the owner to decide
These aren't counted as bugs, and none is in the list above. The first five follow from limits or rules that README.md or NOTES.md names. The amounts are at a wage of 20.00, with rates of 150, 125 and 200.
- **A lunch break with no pm can swallow a shift that ends after midnight.** `11am` to `1am` with the break `12:30-1` has a break of 12h 30m, and was exported as 30.00, with no warning. With `12:30-1pm`, it's 325.00. In a shift of `9am` to `5pm`, the same break is refused.
- **Night hours of `8pm-12` are accepted as 20:00 to noon,** since they stop just short of including it. A shift of `8am` to `4pm` then has 240 night minutes, and was exported as 180.00. With `8pm-12am`, it's 160.00.
- **One stray key on a future week fixes its settings.** I pressed `q` on the next week, went back, lowered the daily threshold to 7h, and later typed a real row over the `q`. That week and the one after it were both exported by 8h.
- **Minutes can be exported in two weeks.** I exported Sun 22 to 6, shortened it to end at 24, and exported Mon 0 to 6 in the next week. Both files then have those six hours. The second week says "exported", and nothing there says that the first needs exporting again.
- **`--starts-on` is forgotten if the first visit changes nothing,** even if the settings were accepted. The folder then opens with weeks from Monday.
- **Where a terminal doesn't mark its pastes, pasted rows overwrite the sheet.** They arrive as keys, and a week opens with the cursor on row 1. Bob's row replaced Ann's, kept her break, and was exported without a warning. The program can't tell this from typing, but NOTES.md says that pasted rows overwrite nothing.
- **Any pasted column after the finish is read as a break.** `8:55` to `17:05`, with the planned hours `9-17` in a later column, was exported as 10 minutes.
- **Typing adds to a setting, though it replaces a cell.** Ctrl-O, `10` and Enter make the daily threshold `8h10`, which is accepted as 8h 10m.
- **A week whose export was moved out of the folder looks as if it never had one.** A holiday then took it from 220.00 to 400.00, and the top line said nothing.
- **`Weiß` and `Weiss` are paid as one person,** on a line with the first row's name.

Bug 1 of the review above has a second way in. On a week with no rows, set the daily threshold to 10h and then back to 8h. Set the week before to 6h, and return. A row of `8` to `18` is then exported as 360 and 240, though this week's settings had been changed on it.
