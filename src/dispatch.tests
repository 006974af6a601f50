import tasks

// Changes one byte of a valid input, or truncates the input there.
test "damaged input is answered or refused, with no panic or hang" (
  position: u16,
  new_byte: u8?,
  tiles: Bool,
) {
  var input = copy "# frame\n-1,0 3,0 5,0 5,5 -1,5 -1,0\r\n1,1 2,1 2,2 1,2\n".bytes
  index = Int(position) % input.size
  if new_byte is some(byte) { input[index] = byte } else { input.truncate(index) }
  options = Options { file: none, cuts: true, tiles, solid: none, tile_size: none, window: none }
  _ = tasks.isolated(
    limits: tasks.Limits { cpu: :total(1s), memory: 1 << 28 },
    () => (answer(input, options) catch e { "{e}" }).size,
  )
}
