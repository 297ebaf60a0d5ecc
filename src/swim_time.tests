expect SwimTime.read("31.20") == SwimTime { hundredths: 3120 }
expect SwimTime.read("1:05.32") == SwimTime { hundredths: 6532 }
expect SwimTime.read("65.32") == SwimTime { hundredths: 6532 }
expect "{SwimTime { hundredths: 1 }}" == "0.01"
expect "{SwimTime { hundredths: 5999 }}" == "59.99"
expect "{SwimTime { hundredths: 6000 }}" == "1:00.00"

test "what isn't a time in whole hundredths is refused" {
  text = each("", "31", "31.2", "31.204", ".20", "0.00", "-1.00", "1:5.00", "1:60.00", "1.05.32")
  expect SwimTime.read(text) is none
}

test "a time that's too large to hold is refused" {
  expect SwimTime.read(each("92233720368547758.08", "999999999999999999:00.00")) is none
}

test "a time reads back as it's printed" (time: SwimTime) { expect SwimTime.read("{time}") == time }
