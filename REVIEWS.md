# Reviews

## 2027-01-06, at 6955af4: no bug found

All of this was run on the built program.
- **Plans:** 12,000 random crops over 1 to 4 days, with screens, work hours, split nights, ties and negative prices, against a separate planner. The best score, dark periods, screen hours, lit work hours, each row's figures, the notes on dark work hours, the number of warnings, the totals and the exit code all agreed. So did the 22 given cases.
- **Files:** odd and huge numbers, each limit of the work hours, years 0000 and 9999, leap days, a byte-order mark, CR and CR LF, UTF-16, stray quotes, control characters, the same content twice, 16,000 columns, links, pipes, swapped arguments and a full disk. Each was read rightly or refused with a reason.
- **Money:** half cents on both sides of zero, and the largest price and power.
- **Time:** with a screen allowed at any hour, 100 crops for a year took 16 s, and so did 5,000 crops for a week.

### For the owner to decide
README.md or NOTES.md names each of these gaps, so none counts as a bug, but each could hurt a grower. Unless it says otherwise, the forecast has two days, with a sun of 1 in each hour from 08:00 to 16:00 and a price of 0.1, and `lamp_output` and `lamp_kw` are 1.

1. **People can be left to work in the dark, with exit 0.** With target 8, 14 dark hours, `dark_before` 8 and work from 5 to 18, the work hours 05:00-06:00 and 16:00-18:00 are unlit every day. The ticket has every such hour lit, and a script that reads the exit code sees nothing wrong. Should it be a warning? This is question 1 in NOTES.md.
2. **Without `dark_before`, the first day loses work hours and light that a dark evening would spare.** With target 20, 10 dark hours and work from 5 to 14, the first day's work is unlit from 05:00 to 08:00, and it's 1 short, with exit 1. With `dark_before` 5, neither happens. With only 6 dark hours and target 8, the plan says that the crop "has to stay dark" from 05:00 to 06:00, though one dark hour the evening before would do. Should the output suggest `dark_before`? Only README.md does.
3. **The rule that a dark period can't cross noon now darkens work hours too.** It was settled before there were any. With no sun at all, target 8, 14 dark hours, `dark_before` 2 and work from 16 to 24, the work is unlit from 22:00 to 24:00 every day, with exit 0. Darkness from 00:00 to 14:00 would light all of it. Should the grower choose the hour that divides the nights?
4. **One stray sun reading puts out the work lights, where that adds nothing to the longest dark stretch.** Take a sun of 0.001 at 03:00 on the second day, target 14, 12 dark hours, `dark_before` 8 and work from 5 to 14. The night is reported as 11 hours, from 16:00 to 03:00, and the work from 05:00 to 08:00 is unlit as well. There is a warning. This is question 2 in NOTES.md.
5. **The note on the evening before says nothing of that evening's work.** With target 8, 12 dark hours, no `dark_before` and work from 14 to 22, it asks for darkness from 20:00. The clash with the work is pointed out for every evening but that one.
6. **A file that's cut inside its last number is still planned.** A last price of `0.35` cut to `0.` makes that hour free, and the plan lights it and shows a cost of 0.00, with exit 0. Should a file with no final line break get a note?

## 2027-01-06, at 635ad41: no bug found

This looked where the review above didn't, again on the built program.
- **Old plans:** 5,000 random crops over 1 to 30 days, with many ties, against the programs built at 6147508 (before screens) and 448e3ce (before work hours). The output and the exit code were the same to the character, as rules 9 and 11 in NOTES.md ask.
- **Planning again every day:** following each plan for one day, and passing on `dark_before` as README.md says. All 910 nights of the runs with no warning on darkness got their whole dark period.
- **Order and form:** 200 pairs of files with their rows and columns shuffled, every cell quoted, CR LF and a byte-order mark. No crop's plan changed.
- **Numbers:** about 2,500 odd spellings, against Python's decimals. None was misread. Some that nobody would write, such as `0E0500`, were refused.
- **Names and arguments:** crops named like a header, a comment or the total; file names that begin with a dash or aren't UTF-8; a folder; a pipe that stalls for 40 s; a closed output; and the plan piped back in.
- **Size:** one crop for 100 years took 10 s and 150 MB, and 100,000 crops for a day took 2 s.

### More for the owner to decide
These too follow README.md and NOTES.md, so none counts as a bug. The forecast and the lamps are as above, unless it says otherwise.

7. **A crop can be lit for 24 hours on end, with exit 0 and no note.** Take three days, whose sunny hours have a sun of 3, 1 and 3, with target 20, 6 dark hours, `lamp_output` 0.5 and `dark_before` 6. The lamps burn 00:00-24:00 on the second day, as one night's darkness comes before it and the next one's after. With the usual sun and lamps, a price of -0.01 for all of that day does the same at target 8, which the sun alone meets. Should there be a limit on the time between dark periods?
8. **The last night can be broken by an earlier sunrise, and the plan doesn't say that the morning is a guess.** With target 24, 12 dark hours and `dark_before` 12, the lamps burn until Thu 20:00, and the dark period runs to Fri 08:00, with exit 0. If Friday's sun comes at 07:00, the crop gets 11 hours. Given that third day, the plan stops the lamps at 16:00 and warns of a shortfall. Only README.md says to give a spare day. Should the note on the last dark period say so too?
9. **A `dark_before` that overlaps the work hours is believed without a word.** With target 16, 10 dark hours, `dark_before` 8 and work from 14 to 22, the first night is shown as Tue 16:00 to Wed 02:00, and the lamps come on at 02:00, with exit 0. If people worked that evening, as on every other, the crop had 4 dark hours. It would happen when work hours are added to a file that already has `dark_before`. Should it get a note?
10. **Sun in the first night can give a note that doesn't add up, with exit 0.** Take a sun of 0.001 at 02:00 on the first day, target 8, 12 dark hours and no `dark_before`. The table shows Wed 03:00 to 08:00, and the note says "only 5 of the 12 dark hours, so the evening before has to be dark from Tue 14:00". That's 10 more hours and not 7, as it counts on 00:00 to 02:00, which isn't shown. It also asks for darkness at an hour that has sun on every day of the forecast. With `dark_before` 8, the same night is a warning. Should the note name the whole dark period that it means?
11. **Values under a blank heading vanish without a note.** With the header `name,target,dark_hours,lamp_output,lamp_kw,,` and the row `T,8,6,1,1,5,14`, whose last two cells were meant as work hours, no lamp is lit, with exit 0. A misspelled heading gets a note. Should a missing one, if its column isn't empty?
