# Reviews

## 2027-01-06, at 6955af4: no bug found

All of this was run on the built program.
- **Plans:** 12,000 random crops over 1 to 4 days, with screens, work hours, split nights, ties and negative prices, against a separate planner. The best score, dark periods, screen hours, lit work hours, each row's figures, the notes on dark work hours, the number of warnings, the totals and the exit code all agreed. So did the 22 given cases.
- **Files:** odd and huge numbers, each limit of the work hours, years 0000 and 9999, leap days, a byte-order mark, CR and CR LF, UTF-16, stray quotes, control characters, the same content twice, 16,000 columns, links, pipes, swapped arguments and a full disk. Each was read rightly or refused with a reason.
- **Money:** half cents on both sides of zero, and the largest price and power.
- **Time:** with a screen allowed at any hour, 100 crops for a year took 16 s, and so did 5,000 crops for a week.

### For the owner to decide
README.md or NOTES.md names each of these gaps, so none counts as a bug, but each could hurt a grower. Unless it says otherwise, the forecast has two days, with a sun of 1 in each hour from 08:00 to 16:00 and a price of 0.1, and `lamp_output` and `lamp_kw` are 1.

1. **People can be left to work in the dark, with exit 0.** With target 8, 14 dark hours, `dark_before` 8 and work from 5 to 18, the work hours 05:00-06:00 and 16:00-18:00 are unlit every day. The ticket has every such hour lit, and a script that reads the exit code sees nothing wrong. Should it be a warning? This is question 1 in NOTES.md.
2. **Without `dark_before`, the first day loses work hours and light that a dark evening would spare.** With target 20, 10 dark hours and work from 5 to 14, the first day's work is unlit from 05:00 to 08:00, and it's 1 short, with exit 1. With `dark_before` 5, neither happens. With only 6 dark hours and target 8, the plan says that the crop "has to stay dark" from 05:00 to 06:00, though one dark hour the evening before would do. Should the output suggest `dark_before`? Only README.md does.
3. **The rule that a dark period can't cross noon now darkens work hours too.** It was settled before there were any. With no sun at all, target 8, 14 dark hours, `dark_before` 2 and work from 16 to 24, the work is unlit from 22:00 to 24:00 every day, with exit 0. Darkness from 00:00 to 14:00 would light all of it. Should the grower choose the hour that divides the nights?
4. **One stray sun reading puts out the work lights, where that adds nothing to the longest dark stretch.** Take a sun of 0.001 at 03:00 on the second day, target 14, 12 dark hours, `dark_before` 8 and work from 5 to 14. The night is reported as 11 hours, from 16:00 to 03:00, and the work from 05:00 to 08:00 is unlit as well. There is a warning. This is question 2 in NOTES.md.
5. **The note on the evening before says nothing of that evening's work.** With target 8, 12 dark hours, no `dark_before` and work from 14 to 22, it asks for darkness from 20:00. The clash with the work is pointed out for every evening but that one.
6. **A file that's cut inside its last number is still planned.** A last price of `0.35` cut to `0.` makes that hour free, and the plan lights it and shows a cost of 0.00, with exit 0. Should a file with no final line break get a note?
