test "a number is put as it's printed" (number: Int, shift: u8) {
  power = 10.pow(Int(shift % 10))
  for n in [number >> (shift % 64), power - 1, power] {
    var page = [u8(0); 32], at: Size = 0
    put_number(n, edit page, edit at)
    expect page[..at] == "{n}".bytes
  }
}
