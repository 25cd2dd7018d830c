test "a number may have a prefix and its own unit" {
  expect parse("4.7k", :ohm) == 4700.0
  expect parse("4.7kΩ", :ohm) == 4700.0
  expect parse("1M", :ohm) == 1e6
  expect parse("1meg", :ohm) == 1e6
  expect parse("10mohm", :ohm) == 0.01
  expect parse("100µF", :farad) == 1e-4
  expect parse("0.1m", :farad) == 1e-4
  expect parse("1F", :farad) == 1.0
  expect parse("-1.5e-3kV", :volt) == -1.5
}

test "anything else isn't a number" {
  expect parse(each("", "k", "4k7", "1uH", "1e", "1e999", "1e308G", "nan", "inf"), :farad) is none
}

test "times are whole picoseconds" {
  expect parse_instant("0.3us") == 300_000
  expect parse_instant("1.6p") == 2
  expect parse_instant("1M") == last_instant
  expect parse_instant(each("-1p", "-0.1p", "1.1M", "1e30")) is none
}

test "a long time keeps its last picosecond" {
  expect parse_instant("999999.999999999999") == last_instant - 1
  expect parse_instant("+.100000000000000001E3ks") == 100_000_000_000_000_001
  expect parse_instant("1000000.0000000000004999") == last_instant
  expect parse_instant("1000000.0000000000005") is none
}

test "a time may have any number of digits, and any exponent" {
  expect parse_instant("0.{"0".repeat(6000)}3e6001p") == 3
  expect parse_instant(each("0e999999999999999999999", "1e-999999999999", "0.49p")) == 0
  expect parse_instant(each("1e999999999999", "1e", ".", "1.2.3", "+-1", "")) is none
}

test "every time reads back as it's shown" (time: Instant) {
  expect parse_instant(show_exact_time(time).replace(" ", "")) == time
  expect parse_instant("{last_instant - time}e-12") == last_instant - time
}

test "a long period and a share of one are exact too" {
  expect parse_period("3uHz") == 333_333_333_333_333_333
  expect parse_period("60") == 16_666_666_667
  expect parse_period(each("0", "0.999999999999999999u", "2001G")) is none
  expect parse_part_of(last_instant - 2, "50%") == 499_999_999_999_999_999
  expect parse_part_of(10, "15%") == 2
  expect parse_part_of(10, "4.9%") is none
}

test "values are shown to five digits" {
  expect show(0.0047, :volt) == "4.7000 mV"
  expect show(-123.456, :ampere) == "-123.46 A"
  expect show(0.999999, :volt) == "1.0000 V"
  expect show(-1e-15, :volt) == "0 V"
  expect show(2e13, :watt) == "2.0000e+13 W"
  expect show_exact_time(1_250_000_000) == "1.25 ms"
  expect show_exact_time(100) == "100 ps"
  expect show_exact_time(2_000_000_000_000_001) == "2000.000000000001 s"
}

test "what's shown reads back to five digits" (digits: i16, power: u8) {
  value = F64.from_decimal(digits, Int(power) % 30 - 12) * 1.0000001
  read_back = parse(show(value, :volt).replace(" ", ""), :volt) else panic("not a number")
  expect read_back.is_near(value, value.abs() * 5e-5)
}
