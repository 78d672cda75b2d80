import io
import system { FakeDisk }
import ./samples

type Cents = Decimal(2)

test "an amount is printed as a Decimal would be" (any_units: Int) {
  units = each(any_units, 49, 50, -49, -50, -150, 9_999_950, -9_999_950)
  rounded = Cents.from_decimal(Money.units(units), :half_up) else panic("fewer places always fit")
  expect amount(Amount(units)) == rounded.text().with_commas()
}

test "layouts that aren't listed cost no reading"
    with Fs, Disk, FileInfo, FileControl = FakeDisk.new() {
  io.save("mailing", "tall | 9: 9000\n")
  file = io.open("mailing")
  stat = file.stat()
  mailing = Mailing.in_file(file, stat)
  job = samples.demo_job()
  found = comparison.compare(job, mailing)

  reads_before = Disk.read_at_yielding.calls.size
  expect compared(job, mailing, found, 1).ends_with("in tall\n... and 5 more\n")
  expect Disk.read_at_yielding.calls.size == reads_before + 1
}
