#!/bin/sh
# Runs the built program, $PROGRAM, on a year's forecast for 20 crops. With no sun and a short dark
# period, every night has many places for its darkness, which is the planner's slowest case.
set -e

awk 'BEGIN {
  split("31 28 31 30 31 30 31 31 30 31 30 31", month_days)
  print "date,hour,sun,price"
  for (month = 1; month <= 12; month++)
    for (day = 1; day <= month_days[month]; day++)
      for (hour = 0; hour < 24; hour++)
        printf "2027-%02d-%02d,%d,0,%s\n", month, day, hour, (hour < 4 ? "0.5" : "0.1")
}' > forecast.csv

awk 'BEGIN {
  print "name,target,dark_hours,lamp_output,lamp_kw"
  for (crop = 1; crop <= 20; crop++) print "crop " crop ",20,4,1,1"
}' > crops.csv

# Each crop is dark for the 4 dear hours and lit for the other 20, which costs 2 a day.
"$PROGRAM" forecast.csv crops.csv > plan
test "$(grep -c ' 04:00-24:00 ' plan)" = 7300
test "$(tail -n 1 plan)" = "Total cost: 14600.00"

# One more unit of light is out of reach on every day, and the darkness stays where it was.
printf 'name,target,dark_hours,lamp_output,lamp_kw\nhungry,25,4,1,1\n' > crops.csv
code=0
"$PROGRAM" forecast.csv crops.csv > plan || code=$?
test "$code" = 1
test "$(tail -n 1 plan)" = "See the 365 warnings above."

# Under a sun that never sets, a screen that may close at any hour has as many places to go. It
# closes for the 4 dear hours, and the lamps make up their sun for 0.40 a day.
awk -F, -v OFS=, 'NR > 1 { $3 = ($2 < 4 ? 1 : 2) } { print }' forecast.csv > sunny.csv
awk 'BEGIN {
  print "name,target,dark_hours,lamp_output,lamp_kw,screen_from,screen_until"
  for (crop = 1; crop <= 20; crop++) print "crop " crop ",44,4,1,1,12,12"
}' > crops.csv
"$PROGRAM" sunny.csv crops.csv > plan
test "$(grep -c ' 04:00-08:00  00:00-04:00 ' plan)" = 7300
test "$(tail -n 1 plan)" = "Total cost: 2920.00"

# With work from 02:00 to 06:00, each night is dark from 22:00 to 02:00. So two of the dear hours are
# lit, and a day costs 2.80.
awk 'BEGIN {
  print "name,target,dark_hours,lamp_output,lamp_kw,dark_before,work_from,work_until"
  for (crop = 1; crop <= 20; crop++) print "crop " crop ",20,4,1,1,2,2,6"
}' > crops.csv
"$PROGRAM" forecast.csv crops.csv > plan
test "$(grep -c ' 02:00-22:00 ' plan)" = 7300
test "$(tail -n 1 plan)" = "Total cost: 20440.00"
