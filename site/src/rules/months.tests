expect label(75) == "6y 3m"
expect parse(each("6y 3m", " 6Y3M ", "75m", "6.25", "5 y 15 m")) == 75
expect parse(each("20", "20y")) == 240
expect parse(each("", "y", "soon", "-1", "20y 1m", "1y -2m", "6y 3", "1e99", "NaN")) is none

test "every label reads back as its time" {
  for time in 0..=horizon { expect parse(label(time)) == time }
}
