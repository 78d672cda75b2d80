type Cents = Decimal(2)

test "an amount is printed as a Decimal would be" (any_units: Int) {
  units = each(any_units, 49, 50, -49, -50, -150, 9_999_950, -9_999_950)
  rounded = Cents.from_decimal(Money.units(units), :half_up) else panic("fewer places always fit")
  expect amount(Amount(units)) == rounded.text().with_commas()
}
