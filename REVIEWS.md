# Reviews

## 2027-01-06, at 900eba9

### What I tried
All of it was through the built program, on a terminal.
- The ticket's six cases, which are right.
- 2,160 random weeks of one person each, pasted and exported, against a separate model in exact fractions. They had breaks, raises, holidays, tied rates, thresholds of 0 or none, wages from 0.01 to 9999.99, and clock changes in six zones. All thirteen columns agreed, including on the 631 lines whose nearest cents don't add up. So did Ctrl-W, for the 72 people that I opened.
- Overlaps between weeks, odd names and pastes, undo, the ends of the calendar, an unknown zone, and 18,000 random keys with resizing. Nothing panicked.
- Each file cut short or linked from outside the folder, a linked folder, and a second window. Each worked, or was refused with a message. An export that's cut short shows as changed.
- 14,000 rows for 2,000 people with ten wages each, which were pasted and exported in about a second.

### Bugs
**1. A week that was already exported loses its settings if it's left without rows, and is then paid by another week's.**

Input, in a new folder with `--week 2027-01-04`:
1. Accept the settings, with their daily threshold of 8h. Paste the row `Ann`, `Mon`, `8`, `18`, and export. The line is `Ann,480,120,0,600`.
2. Press Ctrl-F, and set that next week's daily threshold to 10h. Press Ctrl-B. The first week still has 480 and 120, and says that it's exported.
3. Delete the row with Ctrl-D, as before pasting a corrected sheet. Quit, and open the week again.
4. Paste the same row, and export.

The right answer is `Ann,480,120,0,600` again, as it is if the row is pasted back without leaving the week. NOTES.md says that a week keeps its own thresholds, night hours and rates "once it has a row", and has another's only "until then". Nobody changed this week's settings.

The program exports `Ann,600,0,0,600`, so Ann loses two hours of overtime to a threshold that was set for a later week. It says "changed since the export", as it would after any correction, but not that the settings have changed. Turning the week and coming back does it too: an exported week of 2027-01-11 that was emptied took a threshold of 6h that had since been set on the week before, and the same row went from 480 and 120 to 360 and 240.

### For the owner to decide
These aren't counted as bugs. README.md or NOTES.md names all but the last two, but they could hurt a user. The amounts are at a wage of 20.00, with rates of 150, 125 and 200.
- **A four-hour shift that lacks a pm is paid as 16 hours, with no warning.** `1` to `5pm`, and `5pm` to `9`, are each exactly 16 hours, and the warning is only for more. The two rows were exported as 840.00, where 160.00 was meant. A break written as `1-5pm` is read as the afternoon.
- **In a week without rates, a misspelled name loses overtime.** Ann's five days of 8 hours and a Saturday for `Anne` were exported as two people, with no overtime and no warning.
- **Unbroken work pays less as two rows.** Mon 16 to 8 is 410.00. Mon 16 to 24 and Tue 0 to 8 are 360.00.
- **Old night hours that include noon carry on to new weeks.** After a sheet with 10:00-06:00, the next week's 9 to 17 had 420 premium minutes, with no warning.
- **A sheet that's replaced while it's open is overwritten** by the next edit, with no warning. That would lose a restored backup, or rows synced from another computer.
- **A deleted row can't be brought back after turning the week.** Ctrl-D doesn't ask, and Ctrl-F is the next key. The emptied week can then be exported, which leaves just a header in its payroll file.
- **The folder doesn't keep its time zone.** Sat 22 to 6 in the week of 2027-03-08 is 420 minutes in New York, and 480 when the folder is opened in UTC. The top line does say that it changed since the export.
- **A time with a no-break space before AM or PM is refused,** though it looks just like `9:00:00 AM`. Some programs write times so (U+202F). The advice doesn't say what's wrong.
- **A name that starts with `=` is exported with `'` before it,** which protects a spreadsheet, but payroll would get another name.
