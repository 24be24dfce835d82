fn temperature(text: Str) -> Level { Measurement.parse(text).temperature() }
fn light(text: Str) -> Level { Measurement.parse(text).light() }

test "well-known temperatures agree in both scales" {
  expect temperature("0C") == temperature("32F")
  expect temperature("-40 °C") == temperature("-40f")
  expect temperature("+21.0625c") == temperature("69.9125°F")
  expect temperature("-0.5C") == temperature("31.1F")
  expect temperature("-273.15C") == 0
  expect temperature("1000C") == max_level
}

test "a degree is as large as its scale says" {
  expect temperature("11C") - temperature("10C") == Scale.celsius.levels_per_degree
  expect temperature("11F") - temperature("10F") == Scale.fahrenheit.levels_per_degree
}

type Degrees = Decimal(9)
type HundredMillionths = Int where -27_315_000_000 <= it <= 100_000_000_000

test "digits finer than a level round the same way in both scales" (celsius: HundredMillionths) {
  fahrenheit = Degrees.units(celsius * 18) + 32
  expect temperature("{Degrees.units(celsius * 10)}C") == temperature("{fahrenheit}F")
}

test "a logger's float noise is rounded away" {
  expect temperature("70.69999999999999F") == temperature("21.5C")
  expect temperature("21.11111111111111C") == temperature("70F")
}

test "finer digits go to the nearest level" {
  expect temperature("50.0000049999F") == temperature("50F")
  expect temperature("50.000005F") == temperature("50.00001F")
}

test "a written unit wins over the default" {
  expect Measurement.parse("50", "F").temperature() == temperature("10C")
  expect Measurement.parse("10C", "F").temperature() == temperature("10C")
}

test "light is read in any of its units" {
  expect light("54000 lux") == light("1000umol")
  expect light("5.4klux") == light("100 µmol")
  expect light("0lx") == 0
  expect light("2000klux") == 200_000_000
}

test "what can't be a reading is refused" {
  expect temperature(
    each("", "C", "-C", "1.C", ".5C", "1.2.3C", "-+1C", "1-2C", "NaN")
  ) fails :not_a_number
  expect temperature(each("20", "20K", "20,5C", "2e1C")) fails :no_scale
  expect temperature(each("-273.16C", "-999F", "1000.1C")) fails :impossible_temperature
  expect temperature("9".repeat(each(13, 50)) + "C") fails :too_many_digits
  expect temperature("0." + "1".repeat(25) + "C") fails :too_many_digits
  expect light(each("5", "5C")) fails :no_light_unit
  expect light(each("-0.001lux", "2000.1klux", "999999999999klux")) fails :impossible_light
}
