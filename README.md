# lightplan

lightplan is a command for greenhouse growers. It reads an hourly forecast of sunlight and electricity prices, and picks the cheapest lamp hours that meet each crop's daily light target and still leave it an unbroken dark period every night. If a target is out of reach, the darkness stays and the shortfall is reported. It can also plan a crop's blackout screen, and light the hours when people work among it.

## Running it
You give it two files, a forecast and a list of crops. To try it on the examples, build it in the project's top folder with `stet build -o tmp/lightplan`, and type the commands that follow a `$`.

This forecast has a line for each hour of three January days, and there are two crops:

    $ head -n 4 example/forecast.csv
    date,hour,sun,price
    2027-01-06,0,0,0.110
    2027-01-06,1,0,0.090
    2027-01-06,2,0,0.080
    $ cat example/crops.csv
    name,target,dark_hours,lamp_output,lamp_kw
    Lettuce,13,6,0.72,12
    Chrysanthemum,9,13,0.54,9

The command prints a table for each crop, and then the total cost:

    $ tmp/lightplan example/forecast.csv example/crops.csv
    Lettuce: a light target of 13 a day, and 6 dark hours a night
    Date            Lamps on                               Dark that night         Sunlight  Lamplight  Short   Cost
    Night before                                           Wed 02:00 to Wed 08:00
    Wed 2027-01-06  00:00-02:00, 10:00-15:00, 22:00-24:00  Wed 16:00 to Wed 22:00       6.6       6.48      0  15.48
    Thu 2027-01-07  00:00-07:00, 09:00-16:00, 22:00-24:00  Thu 16:00 to Thu 22:00      1.98      11.52      0  33.12
    Fri 2027-01-08  00:00-06:00, 23:00-24:00               Fri 16:00 to Fri 22:00      8.58       5.04      0   7.45
    Total           32 hours                                                                                   56.05

    Chrysanthemum: a light target of 9 a day, and 13 dark hours a night
    Date            Lamps on                  Dark that night         Sunlight  Lamplight  Short   Cost
    Night before                              Wed 00:00 to Wed 08:00
    Wed 2027-01-06  10:00-15:00               Wed 16:00 to Thu 05:00       6.6        2.7      0   7.56
    Thu 2027-01-07  05:00-17:00, 18:00-19:00  Thu 19:00 to Fri 08:00      1.98       7.02      0  30.13
    Fri 2027-01-08  12:00-13:00               Fri 16:00 to Sat 05:00      8.58       0.54      0   1.22
    Total           19 hours                                                                      38.91
    Note: the first morning has only 8 of the 13 dark hours, so the evening before has to be dark from Tue 19:00.
    Note: the last dark period ends after the forecast, and needs no sun or lamps until Sat 05:00.

    Total cost: 94.96

Each day's row says when to switch the lamps on, and when the crop is dark in the night that follows. `Short` is how much of that day's target is missed.

The command exits with 0 if all is well, 1 if the plan warns that a crop goes short of light or darkness, 2 for a bad file or command line, and 3 if the plan couldn't be printed.

## The files
Both files are CSV, with the columns' names on the first line. Use any unit of light and any currency, as long as both files agree. Numbers can have up to 6 decimal places.

Each row has to be on one line. A cell with a line break in it is refused, even in quotes or in a column that isn't used, so a spreadsheet's two-line note has to be put on one line. That's what stops a stray quote, such as a ditto mark, from swallowing the rows below it.

The forecast has a row for every hour of every day. Use local time and not UTC, because nights are divided at noon. Each day has 24 hours, so stay on standard time when the clocks change.

| Column | Meaning |
|-|-|
| `date` | Such as 2027-01-06 |
| `hour` | When the hour begins, from 0 to 23 |
| `sun` | The light that the sun gives the crops in that hour. Only 0 counts as dark |
| `price` | For a kWh. It may be negative |

The crops file has a row for each crop.

| Column | Meaning |
|-|-|
| `name` | Different for each crop |
| `target` | The light that it needs from sun and lamps, from midnight to midnight |
| `dark_hours` | The length of its dark period, in whole hours from 0 to 24 |
| `lamp_output` | The light that its lamps give in an hour |
| `lamp_kw` | The power that its lamps draw |
| `dark_before` | Optional. How many hours of the first night's dark period it has had by the midnight when the forecast begins, from 0 to 12. See [The first night](#the-first-night) |
| `screen_from` | Optional. The hour from which its blackout screen may be closed, from 12 to 24 |
| `screen_until` | The hour of the next morning until which it may be closed, from 0 to 12. Give both of these, or neither for a crop with no screen |
| `work_from` | Optional. The hour from which people work among it every day, from 0 to 23 |
| `work_until` | The later hour of the same day until which they work, from 1 to 24. Give both of these, or neither for a crop with no work hours |

Any other column of the crops file that has a name gets a note above the total cost, even if it's empty, in case it's misspelled. So does one with no name, if any of its cells isn't blank, and its number counts all the columns from 1. The notes change neither the plan nor the exit code.

    Note: the crops file's column "dark before" isn't used.
    Note: the crops file's column 6 has no name, and isn't used.

## Which plan is chosen
Of the schedules that keep a crop's darkness and its work hours, the command picks the one with the least total shortfall, and then the lowest cost. Ties go to the fewest lamp hours, then to the least sun shut out by a screen, and then to the earliest dark periods, first night first.

## Nights
A night runs from noon to noon, so a dark period never crosses noon, even where a day with no sun would make that cheaper. If the sun leaves it no room for the whole dark period, and no screen can make room, the lamps stay off in all of its sunless hours, and the plan warns you.

The table shows the earliest dark period that the lamp and screen hours allow. For a night that's too short, it shows the longest dark stretch, and the first of them on a tie.

The last night ends after the forecast. The next morning is taken to have the same sun as the last one, and a note says how long it has to stay dark. That morning's own light isn't planned, so give one more day than you mean to use.

## The screen
With a `screen_from` of 17 and a `screen_until` of 8, a crop's screen may be closed in any hours from 17:00 to 08:00. It's open or closed for a whole hour, and costs nothing. It closes only in hours that have sun, and only for the night's dark period. Such a crop's table has one more column:

    $ cat example/screen_crops.csv
    name,target,dark_hours,lamp_output,lamp_kw,screen_from,screen_until
    Mum,9,13,0.54,25,17,8
    $ tmp/lightplan example/june_forecast.csv example/screen_crops.csv
    Mum: a light target of 9 a day, and 13 dark hours a night
    Date            Lamps on     Screen closed             Dark that night         Sunlight  Lamplight  Short   Cost
    Night before                                           Wed 00:00 to Wed 08:00
    Wed 2027-06-16  11:00-15:00  05:00-08:00, 18:00-21:00  Wed 18:00 to Thu 07:00      7.25       2.16      0  11.55
    Thu 2027-06-17  12:00-14:00  05:00-07:00, 19:00-21:00  Thu 19:00 to Fri 08:00      7.95       1.08      0   5.78
    Total           6 hours      10 hours                                                                      17.33
    Note: the first morning has only 8 of the 13 dark hours, so the evening before has to be dark from Tue 19:00.
    Note: the last dark period ends after the forecast, and needs no sun or lamps until Fri 08:00.
    Note: on the morning after the forecast, the screen has to be closed 05:00-08:00.
    Note: giving dark_before may spare the first morning's sun or work hours.

    Total cost: 17.33

An hour under the closed screen counts as sunless. `Sunlight` is the sun that reaches the crop, so lamps may be needed even on a day whose sun would have been enough. Darkness still comes before light.

The screen and the lamps are chosen together, by the same ranking. So the screen may close on a night that's already long enough, if that frees cheaper hours for the lamps.

If even the screen can't make room for the whole dark period, it closes in every sunny hour of that night that you allow, the lamps stay off in those hours too, and the plan warns you.

The screen may close on the morning after the forecast, and then a note gives the hours.

## Work hours
With a `work_from` of 5 and a `work_until` of 14, people work among a crop from 05:00 to 14:00. In a work hour that has no sun, the lamps are on, whatever the price and even if the target is met. In one that has sun, the screen is open, and the lamps are planned as in any other hour. The rest of the plan is chosen around these hours, by the same ranking. Here the sun rises at 08:00:

    $ cat example/work_crops.csv
    name,target,dark_hours,lamp_output,lamp_kw,dark_before,work_from,work_until
    Tomato,10,6,1,10,6,5,14
    $ tmp/lightplan example/forecast.csv example/work_crops.csv
    Tomato: a light target of 10 a day, and 6 dark hours a night
    Date            Lamps on                  Dark that night         Sunlight  Lamplight  Short   Cost
    Night before                              Tue 18:00 to Wed 00:00
    Wed 2027-01-06  02:00-03:00, 05:00-08:00  Wed 16:00 to Wed 22:00       6.6          4      0   6.40
    Thu 2027-01-07  00:00-08:00, 23:00-24:00  Thu 16:00 to Thu 22:00      1.98          9      0  13.56
    Fri 2027-01-08  05:00-08:00               Fri 16:00 to Fri 22:00      8.58          3      0   5.04
    Total           16 hours                                                                      25.00

    Total cost: 25.00

These are lamp hours like any others, so they count toward the target, the cost and the totals. The morning after the forecast has the same work hours, though its lamps aren't shown or paid for.

**Darkness comes before work.** If a night's dark period can't fit around the work hours, it's still whole, and takes as few of them as it can, whatever that does to the shortfall or the cost. A night that's too short anyway stays dark in every hour that it can, work hours included, and not just in its longest stretch. A note names each work hour that's left unlit or under the screen, and doesn't change the exit code. Switching the lamps on by hand then would cut into the crop's darkness.

    Note: on Wed 2027-01-06, the crop has to stay dark in the work hours 05:00-06:00.

## The first night
**Give `dark_before` whenever you know how dark the evening before the forecast is.** If yesterday's plan was dark from 22:00, it's 2. It matters most for a crop with a long dark period, a screen or early work hours. Without it, none of that evening counts, so the dark period has only the first morning, where it may take cheap lamp hours, sun or work hours that a dark evening would have spared.

The first night turns out in one of four ways:
- **It fits** in the first morning and any hours of `dark_before`, and is planned like any other night.
- **It's too short despite `dark_before`,** and the plan warns you.
- **It needs a dark evening,** and you haven't given `dark_before`. A note says from when that evening has to be dark, as for the chrysanthemums above. The forecast doesn't give that evening's sun, so check that it can be dark by then.
- **No evening could make it up,** even one that's dark from noon, and the plan warns you.

Unless the night fits, the first morning's sunless hours all stay unlit. If it needs a dark evening, and the table shows a stretch that doesn't begin at midnight, the two can't join up. The note then names the whole dark period:

    Note: sun breaks up the first morning, so the crop has to be dark from Tue 14:00 to Wed 02:00.

**A screen** changes nothing before the forecast, so the first night may not fit even with it. If so, and you haven't given `dark_before`, the evening before is supposed to have had the first day's sun, from noon to midnight:
- If the sun alone would then leave room for the whole dark period, the first night is planned and reported as for a crop with no screen. The screen stays open that morning, and the note asks for an evening that's long enough without it.
- If not, the screen closes for all of the first morning's sun that you allow, as in any night that's too short.

This rule has a limit: it's all or nothing. If the dark period fits in the first morning under the screen, or if the sun alone falls even an hour short, the screen still closes. It can then make a crop dearer, or shorter of light, than it would be with no screen, and giving `dark_before` may save that light. But a small `dark_before` can also close a screen that this rule would have left open.

**Work hours** of the evening before aren't planned around. If the first night's dark period, as it's shown or as the note asks for it, has work hours before midnight, another note names them. If the lights were on then, that night may be too short.

    Note: the plan counts on darkness in the work hours 16:00-22:00 of the evening before.

Without `dark_before`, if the screen is closed or a work hour stays dark before the first noon, the crop's notes end with this one, unless no evening could make the night up:

    Note: giving dark_before may spare the first morning's sun or work hours.

## What's proved, and what's tested
**Each crop's plan is proved** to follow these rules. The claims are in src/planner.stet and src/proofs/harm.stet, and the rules' terms are in src/rules.stet.
- A night that has room, with the screen's help if need be, gets its whole dark period in one stretch. A night that's too short is dark wherever it can be. The stretch that's named is the one described under "Nights".
- No more work hours are dark than the darkness needs.
- The screen closes in just the sunny hours of that darkness, and only when you allow. It stays open on a first morning that's planned without it.
- No schedule that follows those rules ranks higher. So the plan meets every target if any of them does.
- If the sun outside the screen's hours meets every target, and every work hour has sun, you pay nothing, and no lamp burns unless a price is negative.
- The crop's total shortfall, cost, lamp hours and sun shut out are exactly those of its schedule.

**The count of warnings is proved** to be above zero exactly when a day is short of light or a night is too short, other than a first night that only needs a dark evening. That evening is proved to be the shortest that makes the night whole, with the screen as it's planned (src/report.stet, src/first_night.stet and src/proofs/harm.stet).

**Parts of reading the files are proved** (src/input.stet). A cell is accepted as a number exactly when it is one within its limits, and is never rounded. Screen and work hours are just what their cells say. A forecast has one or more whole days in a row, and a crops file has one or more crops, with no name twice.

**The proofs have limits:**
- A schedule that breaks a rule isn't compared, and may be cheaper or less short. That includes one that's dark across noon, or that uses the screen in a first night that's planned without it.
- The first night has only its morning and `dark_before`, so it can be too short here even if a dark evening would mend it. Whether that evening can be dark isn't known. The sun on the morning after the forecast is assumed too.
- They're about calls that return, so they don't rule out a crash. Indexes and overflow are checked at run time.

**The rest is only tested:**
- All that's printed is only tested: the tables, each warning and its day, the notes and the work hours that they name, the rounding, the total over all crops and the exit code.
- It isn't proved that the planner gets just what your files say. Only tests cover splitting a whole file into rows and cells, giving each number its column, limits, crop, date and hour, accepting a good file, refusing a repeated hour or a line break, finding unused columns, and wording a refusal. Damage that leaves a good file, such as a changed digit, can't be noticed.

The tests compare the command with a separate planner, printer and reader, on generated and damaged files. `stet prove --thorough` checks the proofs, and `stet test --thorough --scripts` runs the tests.
