# Notes

## Open questions
None.

## Rules that must always hold
1. Every night, my crop gets its hours of darkness in one unbroken stretch, with no sun and no lamp, whenever the sun leaves room or its screen can make room. If not, no lamp makes it worse.
2. My crop is never left short of light that the lamps could have given it without breaking its darkness or leaving more work hours dark.
3. I never pay more than I have to: no schedule of lamps and screen that keeps the darkness and the work hours is less short, or as short and cheaper.
4. The light, the shortfall and the cost that I'm shown are those of the lamp and screen hours that I'm shown. Each lit work hour counts just once, sun that the screen shuts out never counts as light, and no shortfall is hidden.
5. If my files have a gap, a repeat, a number that makes no sense, or a line that isn't blank and can't be read as a row of its own, they're refused and I'm told where. I get no plan built on a guess.
6. Each column of my crops file that holds anything, if only a name, is either used or pointed out to me.
7. The screen closes only in hours that I allow.
8. I'm told of every work hour that a plan needs dark, even on the evening before.

## Other rules
### The plan
- A first night that's planned without the screen, as README.md describes, counts as allowing it no hour, in all of these rules. So that morning's sunny hours may be lit, and people who work in them have the sun.
- Work hours before the forecast don't change the hour from which that evening has to be dark, even where a later dark period would have missed them.
- Only a crop's total shortfall is ranked. So two days may each fall a little short where one could have taken it all, and a day whose own target was in reach may be one of them.
- Lamps are on or off for a whole hour, and may burn while the sun shines. At a negative price they may burn past the target, outside the dark period.
- In the ranking, sun that the screen keeps out on the morning after the forecast counts as shut out, though no day's light loses it.

### What's printed
- The dark period that's shown for the last night allows for the lamps for work on the morning after the forecast. In any night, the crop may be dark for longer than is shown.
- A crop that has a screen gets the `Screen closed` column even if it's never closed, as with 24 and 0, which allow no hour. The `Total` row leaves out the morning after the forecast.
- The notes on work hours that stay dark come one to a day, after any notes on the first morning and the evening before. The morning after the forecast has its own, which ends at noon.
- Costs are worked out exactly, and each is rounded to hundredths, with halves away from zero, only when it's shown, so a total can differ a little from the sum of its rows. Light is never rounded.
- The notes on a crops file's unused columns are in the file's order, and give each name as it's written, without the space around it. A control character in a column's name or a crop's is shown as �.

### The files
- Rows and columns can be in any order. The forecast's other columns, capitals in a column's name, columns with no name and only blank cells, lines with nothing but space, and any kind of space around a name or a cell are ignored. But nothing may stand between a quoted cell's quotes and its commas, not even a space. Two columns with the same name are refused, even if neither is used.
- A cell that holds a line break (LF, CR LF or a lone CR) is refused with the line on which it begins, before anything else that's wrong with its row's cells or their number. But a quote that's never closed, or a quote or CR that's out of place, is told as such if it's on the row's first line. A line with only an empty quoted cell, `""`, counts as blank.
- A bad `screen_from` is told before a bad `screen_until`, and either of them before one that's given without the other. The work hours' refusals come next, in the same order, and then a `work_from` that isn't before `work_until`.
- A file has to be UTF-8. Crops' names are compared as they're written, so Kale and kale are two crops.
- Light and prices go up to a billion, and power up to a million kW, so that the arithmetic can't overflow. A larger number, or one that needs more than 6 decimal places, is refused and not rounded. Light, prices and power may have an exponent, as in 1.5e3.
- A forecast with no hours is refused, and so is a crops file with no crops.
