test "only letters, digits and a few marks skip the CSV writer, which would leave them alone" {
  for code in 0x21..=0xff {
    byte = u8(code)
    is_plain = byte.is_letter() or byte.is_digit() or "-./_".bytes.has(byte)
    expect may_need_quotes([byte]) != is_plain
    if is_plain { expect as_cell([byte]) == [byte] }
  }
}
