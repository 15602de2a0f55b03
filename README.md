# lightplan

Picks the cheapest greenhouse lamp hours that meet each crop's daily light target, and gives the crop an unbroken dark period every night. If a crop has a blackout screen, that's planned along with the lamps, and if people work among it, their hours are lit. If a target is out of reach, the darkness stays and the shortfall is reported.

    stet build -o tmp/lightplan
    tmp/lightplan example/forecast.csv example/crops.csv

It prints a schedule like this for each crop, and then the total cost:

    Chrysanthemum: a light target of 9 a day, and 13 dark hours a night
    Date            Lamps on                  Dark that night         Sunlight  Lamplight  Short   Cost
    Night before                              Wed 00:00 to Wed 08:00
    Wed 2027-01-06  10:00-15:00               Wed 16:00 to Thu 05:00       6.6        2.7      0   7.56
    Thu 2027-01-07  05:00-17:00, 18:00-19:00  Thu 19:00 to Fri 08:00      1.98       7.02      0  30.13
    Fri 2027-01-08  12:00-13:00               Fri 16:00 to Sat 05:00      8.58       0.54      0   1.22
    Total           19 hours                                                                      38.91
    Note: the first morning has only 8 of the 13 dark hours, so the evening before has to be dark from Tue 19:00.
    Note: the last dark period ends after the forecast, and needs no sun or lamps until Sat 05:00.

It exits with 0 if all is well, 1 if the plan warns that a crop goes short of light or darkness, 2 for a bad file or command line, and 3 if the plan couldn't be printed.

## The files
Both are CSV, with the columns' names on the first line. Use any unit of light and any currency, as long as both files agree. Numbers can have up to 6 decimal places.

Each row has to be on one line. A cell with a line break in it is refused, even in quotes or in a column that isn't used, so a spreadsheet's two-line note has to be put on one line. That's what stops a stray quote, such as a ditto mark, from swallowing the rows below it.

The forecast has a row for every hour of every day. Use local time and not UTC, because nights are divided at noon. Each day has 24 hours, so stay on standard time when the clocks change.

| Column | Meaning |
|-|-|
| `date` | Such as 2027-01-06 |
| `hour` | When the hour begins, from 0 to 23 |
| `sun` | The light that the sun gives the crops in that hour. Only 0 counts as dark |
| `price` | For a kWh. It may be negative |

The crops file has a row for each crop.

| Column | Meaning |
|-|-|
| `name` | Different for each crop |
| `target` | The light that it needs from sun and lamps, from midnight to midnight |
| `dark_hours` | The length of its dark period, in whole hours from 0 to 24 |
| `lamp_output` | The light that its lamps give in an hour |
| `lamp_kw` | The power that its lamps draw |
| `dark_before` | Optional. How many hours of the first night's dark period it has had by the midnight when the forecast begins, from 0 to 12 |
| `screen_from` | Optional. The hour from which its blackout screen may be closed, from 12 to 24 |
| `screen_until` | The hour of the next morning until which it may be closed, from 0 to 12. Give both of these, or neither for a crop with no screen |
| `work_from` | Optional. The hour from which people work among it every day, from 0 to 23 |
| `work_until` | The later hour of the same day until which they work, from 1 to 24. Give both of these, or neither for a crop with no work hours |

Any other column of the crops file that has a name gets a note above the total cost, in case it's misspelled. So does one with no name, if any of its cells isn't blank, and its number counts all the columns from 1. The notes change neither the plan nor the exit code.

    Note: the crops file's column "dark before" isn't used.
    Note: the crops file's column 6 has no name, and isn't used.

## Nights
A night runs from noon to noon, so a dark period never crosses noon, even where a day with no sun would make that cheaper. If the sun leaves it no room for the whole dark period, and no screen can make room, the lamps stay off in all of its sunless hours, and the plan warns you.

**The first night** began before the forecast. Unless you give `dark_before`, none of that evening counts, so the dark period has to fit in the first morning. If it doesn't, that morning's sunless hours stay unlit, and a note says from when the evening has to be dark. If even a dark evening from noon wouldn't be enough, it's a warning. Giving `dark_before` can free some cheap hours: if yesterday's plan was dark from 22:00, it's 2.

If the stretch that's shown for that morning doesn't begin at midnight, the evening can't join up with it, so the note names the whole dark period:

    Note: sun breaks up the first morning, so the crop has to be dark from Tue 14:00 to Wed 02:00.

Without `dark_before`, if the screen is closed or a work hour stays dark before the first noon, the crop's notes end with this one, unless no evening could make the night up:

    Note: giving dark_before may spare the first morning's sun or work hours.

**The last night** ends after the forecast. The next morning is taken to have the same sun as the last one, and a note says how long it has to stay dark. That morning's own light isn't planned, so give one more day than you mean to use.

## The screen
With a `screen_from` of 17 and a `screen_until` of 8, a crop's screen may be closed in any hours from 17:00 to 08:00. It's open or closed for a whole hour, and costs nothing. It closes only in hours that have sun, and only for the night's dark period. Such a crop's schedule has one more column:

    Mum: a light target of 9 a day, and 13 dark hours a night
    Date            Lamps on     Screen closed             Dark that night         Sunlight  Lamplight  Short   Cost
    Night before                                           Wed 00:00 to Wed 08:00
    Wed 2027-06-16  11:00-15:00  05:00-08:00, 18:00-21:00  Wed 18:00 to Thu 07:00      7.25       2.16      0  11.55
    Thu 2027-06-17  12:00-14:00  05:00-07:00, 19:00-21:00  Thu 19:00 to Fri 08:00      7.95       1.08      0   5.78
    Total           6 hours      10 hours                                                                      17.33
    Note: the first morning has only 8 of the 13 dark hours, so the evening before has to be dark from Tue 19:00.
    Note: the last dark period ends after the forecast, and needs no sun or lamps until Fri 08:00.
    Note: on the morning after the forecast, the screen has to be closed 05:00-08:00.
    Note: giving dark_before may spare the first morning's sun or work hours.

An hour under the closed screen counts as sunless. `Sunlight` is the sun that reaches the crop, so lamps may be needed even on a day whose sun would have been enough. Darkness still comes before light.

Screen and lamps are chosen together: the least total shortfall, then the lowest cost, then the fewest lamp hours, then the least sun shut out, then the earliest dark periods. So the screen may close on a night that's already long enough, if that frees cheaper hours for the lamps.

If even the screen can't make room for the whole dark period, it closes in every sunny hour of that night that you allow, the lamps stay off in those hours too, and the plan warns you. The first night has a rule of its own, below.

The screen may close on the morning after the forecast, and then a note gives the hours. It changes nothing before the forecast, so **the first night** may not fit even with it. If so, and you haven't given `dark_before`, the evening before is supposed to have had the first day's sun, from noon to midnight:
- If the sun alone would then leave room for the whole dark period, the first night is planned and reported as for a crop with no screen. The screen stays open that morning, and the note asks for an evening that's long enough without it.
- If not, the screen closes for all of the first morning's sun that you allow, as in any night that's too short.

This rule has a limit: it's all or nothing. If the dark period fits in the first morning under the screen, or if the sun alone falls even an hour short, the screen still closes. It can then make a crop dearer, or shorter of light, than it would be with no screen, and giving `dark_before` may save that light. The evening's sun is also only a guess, so check that it can be dark from the hour in the note.

## Work hours
With a `work_from` of 5 and a `work_until` of 14, people work among a crop from 05:00 to 14:00. In a work hour that has no sun, the lamps are on, whatever the price and even if the target is met. In one that has sun, the screen is open, and the lamps are planned as in any other hour. The rest of the plan is chosen around these hours, by the same ranking. Here the sun rises at 08:00:

    Tomato: a light target of 10 a day, and 6 dark hours a night
    Date            Lamps on                  Dark that night         Sunlight  Lamplight  Short   Cost
    Night before                              Tue 18:00 to Wed 00:00
    Wed 2027-01-06  01:00-04:00, 05:00-08:00  Wed 16:00 to Wed 22:00         4          6      0   8.70
    Thu 2027-01-07  03:00-04:00, 05:00-08:00  Thu 16:00 to Thu 22:00         6          4      0   7.20
    Total           10 hours                                                                      15.90

These are lamp hours like any others, so they count toward the target, the cost and the totals. The morning after the forecast has the same work hours, though its lamps aren't shown or paid for.

**Darkness comes before work.** If a night's dark period can't fit around the work hours, it's still whole, and takes as few of them as it can. A night that's too short anyway stays as dark as it can be, work hours included. A note names each work hour that's left unlit or under the screen, and doesn't change the exit code. Switching the lamps on by hand then would cut into the crop's darkness.

    Note: on Wed 2027-01-06, the crop has to stay dark in the work hours 05:00-06:00.

The evening before the forecast isn't planned around its work. If the first night's dark period, as it's shown or as the first morning's note asks for it, has work hours before midnight, a note names them. If the lights were on then, that night may be too short.

    Note: the plan counts on darkness in the work hours 16:00-22:00 of the evening before.

Give `dark_before` for a crop with early work hours. Without it, the first night's darkness has only the first morning, and may take work hours that a dark evening would have spared.

## What's proved, and what's tested
The proofs cover the plan that's worked out for each crop, and parts of reading the files. **What's printed is only tested:** the tables, warnings and notes, the rounding, the total over all crops and the exit code.

**Proved of each crop's plan.** The claims are in src/planner.stet and src/proofs/harm.stet, and their terms in src/rules.stet.

A night *has room* if its whole dark period fits between noon and noon, with the screen's help if there is one. Any other night is *too short*. The first night has only its morning and the hours of `dark_before`, so it can be too short here even if a dark evening would mend it. Where it's planned with no screen, by the rule under "The screen", it counts as allowing the screen no hour. The last night's morning is assumed to have the same sun as the one before.

- **Darkness.** A night that has room gets its whole dark period, in one stretch with no lamp and no sun on the crop. In a night that's too short, every hour that's sunless or that the screen may cover is dark, even a work hour.
- **Work.** If the dark period can fit around a night's work hours, the screen is open in all of them, and the lamps are on in those with no sun. If it can't, and the night has room, as few work hours as possible are dark.
- **Screen.** It never closes outside its hours, or for a crop that has none. It closes in just the sunny hours of each dark period, or in a night that's too short, in all the sunny hours that you allow.
- **First morning.** Without `dark_before`, the screen never closes in a first night that's still too short, if an evening with the first day's sun would have left room with no screen.
- **Best plan.** No schedule that follows those rules is better. Better means less total shortfall, then lower cost, then fewer lamp hours, then less sun shut out, then earlier dark periods, first night first. A schedule that breaks a rule, such as one that's dark across noon, isn't compared, and may be cheaper or less short.
- **Targets.** If some schedule that follows those rules meets every day's target, the plan does too.
- **No needless lamps.** If the sun alone meets every target, and every work hour has sun, you pay nothing, and no lamp burns unless a price is negative. Sun in the hours when the screen may close doesn't count toward the target here.
- **Totals.** The crop's total shortfall, cost, lamp hours and sun shut out are exactly those of its schedule. Each lit work hour of the forecast counts once, and sun that's shut out never counts as light.
- **The dark period that's named** for a night is the earliest that the lamp and screen hours allow. For a night that's too short, it's the longest dark stretch, and the first on a tie.

**Proved of the warnings,** in src/report.stet, src/nights.stet and src/proofs/harm.stet:
- Their count is above zero exactly when some crop has a day that's short of light, or a night that's too short. That each one is then printed, and names the right day, is only tested.
- Without `dark_before`, the first night is counted only if no dark evening could make it whole. If one could, the evening hours that are worked out for it are the fewest that will do, not counting a screen that the night is planned without. With those hours dark, the dark period that's worked out for the note is whole, under the plan's own lamp and screen hours. Whether that evening can be dark isn't known, and finding its work hours is only tested.

**Proved of reading the files,** in src/input.stet:
- A cell is accepted as a number exactly when it is one, whole or to 6 places as required, and is within its limits. It's never rounded or clamped.
- The screen's hours are read as just the numbers in its two cells, and as no screen only if both are blank. The same goes for the work hours.
- A day is accepted exactly when all of its 24 hours were read, and it holds those readings.
- An accepted forecast has at least one day, and its dates follow one another. An accepted crops file has at least one crop, and no name twice.

The rest of the reading is only tested, so **it isn't proved that the planner gets just what your files say.** That covers splitting a file into rows and cells and reading it to its end, which column and limits go with each number, and putting what's read with the right crop, date and hour. It also covers accepting a good file, refusing a repeated hour or a line break in a cell, finding the unused columns, and the words of a refusal.

**How the rest is tested:**
- On generated forecasts for one to three crops, a separate hour-by-hour planner (src/model.tests) judges the printed lamp and screen hours. Every other character, and the exit code, has to match what src/printout.tests works out from them.
- The same is done for first nights that are too short or broken up by sun. A grower who does just as the notes say, and lights every work hour of the evening that they don't name, has to get a whole first night or a warning. The hours in the first morning's note have to add up.
- Crops with no work hours are planned for a day with and without a screen. Where the sun leaves room, the screen may only cost light or money if it makes the first night whole.
- A gap, a repeat or nonsense is put at a random place in a good file, and the refusal has to name that place. Stray space, empty columns and blank lines have to change nothing.
- A column of remarks, some with stray quotes, is added to a good file. The refusal has to name the first line that has one, and with none the file has to say what it did before.
- Nonsense is put in each column of a generated crops file in turn. Of the columns that had a name or a value, those where it isn't refused have to be just those that get a note.
- Files with damaged bytes are also read by a separate reader (src/reference.tests). The command has to refuse at the same place, or plan for just what the file now says. Damage that leaves a good file, such as one digit changed to another, can't be noticed.
- test/run.sh runs the built program on a year's forecast for 20 crops, with screens, with work hours and with neither.
- test/old_plans.sh checks that 200 crops get, to the character, the plans that they got before screens were planned, and with screens, those that they got before work hours were. The notes that suggest `dark_before` are newer, and are only counted.

**Checked at run time:** indexes and overflow. The proofs are about calls that return, so they don't rule out a crash.
