// The first night began before the forecast, so it depends on an evening that can't be planned.
part of nights

pub type FirstNight =
  | fits  // in its morning, and any hours of dark_before
  | short_despite_dark_before
  | needs_evening(whole: Darkness)  // dark_before isn't given, and `whole` takes the least evening
  | beyond_any_evening  // dark_before isn't given, and even darkness from noon wouldn't do

pub spec fn is_first_night(days: [Day], crop: Crop, first: FirstNight) -> Bool {
  if rules.has_room(days, crop, 0) { return first is :fits }
  if crop.dark_before is not none { return first is :short_despite_dark_before }
  if not rules.has_room_after(days, crop, evening: 12) { return first is :beyond_any_evening }
  first is :needs_evening(_)
}

pub fn first_night(days: [Day], crop: Crop) -> FirstNight {
  require days.size > 0
  claim is_first_night(days, crop, result)
  claim if result is :needs_evening(whole) {
    0 <= whole.start < midnight
      and whole.end == whole.start + crop.dark_hours
      and whole.end <= 24
      and rules.can_be_sunless_from(days, crop, 0, midnight, whole.end)
      and every fewer in 0..midnight - whole.start { not rules.has_room_after(days, crop, fewer) }
  }

  if crop.dark_before is not none {
    darkenable = darkenable_hours(days, crop, 0)
    return if has_room(darkenable, crop.dark_hours) { :fits } else { :short_despite_dark_before }
  }

  prove every hours in 0..13 {
    rules.has_room_after(days, crop, hours) == has_morning_for(days, crop, hours)
  } by {
    room_is_in_morning(days, crop, hours)
  }

  evening = evening_needed(days, crop) else return :beyond_any_evening
  if evening == 0 { return :fits }
  start = midnight - evening
  :needs_evening(stretch(start, start + crop.dark_hours))
}

// Returns the fewest dark hours before the forecast that leave room for the first night's dark
// period, or none if even the whole evening isn't enough.
fn evening_needed(days: [Day], crop: Crop) -> EveningHours? {
  require days.size > 0
  claim if result is some(hours) { rules.has_room_after(days, crop, hours) }
  claim every hours in 0..13 {
    if rules.has_room_after(days, crop, hours) { result is some(fewest) and fewest <= hours }
  }

  // The evening has to be enough for the plan as it's made, so a screen that stays open can't help.
  screen = first_night_screen(days, crop)
  for hours in 0..13 {
    if has_room(darkenable_under(days, 0, screen, dark_before: hours), crop.dark_hours) {
      return hours
    }
  }

  none
}

// Returns the screen that the first night is planned with. That's none if the grower has to be
// asked for a dark evening anyway, and one with the first day's sun would be enough by itself.
fn first_night_screen(days: [Day], crop: Crop) -> Screen? {
  require days.size > 0
  claim result == if rules.goes_unscreened(days, crop, 0) { none } else { crop.screen }

  screen = try crop.screen
  if crop.dark_before is not none
      or has_room(darkenable_under(days, 0, screen, 0), crop.dark_hours) {
    return screen
  }

  var sunless = [false; 24]
  for night_hour in 0..24 { sunless[night_hour] = days[0].sun[to_hour(night_hour)] == 0 }
  if has_room(sunless, crop.dark_hours) { none } else { screen }
}

// Some dark period begins at most `evening` hours before midnight, and the first morning can hold
// the rest of it.
spec fn has_morning_for(days: [Day], crop: Crop, evening: Int) -> Bool {
  any start in midnight - evening..25 - crop.dark_hours {
    rules.can_be_sunless_from(days, crop, 0, max(start, midnight), start + crop.dark_hours)
  }
}

proof fn room_is_in_morning(days: [Day], crop: Crop, evening: EveningHours) {
  claim rules.has_room_after(days, crop, evening) == has_morning_for(days, crop, evening)
}
