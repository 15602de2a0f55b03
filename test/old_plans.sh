#!/bin/sh
# A crop has to get exactly the plan that it got before screens or work hours were planned, if it
# has none, even where another is as good. Each checksum is of what the program of that time printed
# for these files, whose few prices make ties common. The exception is a first night that's planned
# without its screen, which changes none of these plans.
set -e

# awk's own random numbers differ from one machine to the next.
below='function below(count) { seed = (seed * 75 + 74) % 65537; return seed % count }'

awk "$below"' BEGIN {
  print "date,hour,sun,price"
  for (month = 7; month <= 8; month++)
    for (day = 1; day <= 31; day++) {
      sunrise = below(12)
      sunset = below(5) == 0 ? 0 : 13 + below(12)
      for (hour = 0; hour < 24; hour++) {
        sun = (hour >= sunrise && hour < sunset) || below(30) == 0 ? 1 + below(9) : 0
        printf "2027-%02d-%02d,%d,0.%d,%d\n", month, day, hour, sun, below(30) == 0 ? -1 : below(4)
      }
    }
}' > forecast.csv

awk "$below"' BEGIN {
  print "name,target,dark_hours,lamp_output,lamp_kw,dark_before"
  for (crop = 0; crop < 200; crop++) {
    printf "crop %d,%d,%d,", crop, below(20), crop % 25
    printf "0.%d,", below(10)
    printf "%d,", below(4)
    print (crop < 100 ? below(13) : "")
  }
}' > crops.csv

# That program didn't suggest dark_before, so those notes are counted apart.
advice="Note: giving dark_before may spare the first morning's sun or work hours."

expect_plan() {
  code=0
  "$PROGRAM" forecast.csv "$1" > plan || code=$?
  test "$code" = 1
  test "$(grep -vxF "$advice" plan | cksum)" = "$2"
  test "$(grep -cxF "$advice" plan)" = "$3"
}

expect_plan crops.csv "2822514268 2627641" 0

# The same crops with screens, from before work hours were planned.
awk "$below"' NR == 1 { print $0 ",screen_from,screen_until" }
  NR > 1 { printf "%s,%d,", $0, 12 + below(13); print below(13) }' crops.csv > screened.csv
expect_plan screened.csv "2167717695 2695372" 56
