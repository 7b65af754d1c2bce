test "a sensor is believed just when its last three readings agree" (readings: List<Bool>) {
  var streak = Streak.new()
  for tick, is_shown in readings {
    expect streak.confirms(is_shown) == (readings[..tick + 1].last_items(3) == [true, true, true])
  }
}
