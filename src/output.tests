import ./message { Message }

// What a player's connection is sent for this mail.
pub fn bytes_of(mail: [Message]) -> List<u8> {
  var output = Output.new(), sent = List<u8>()
  for message in mail { message.write(edit output, bytes => sent.extend(bytes)) }
  output.flush(bytes => sent.extend(bytes))
  sent
}

test "all that's added is sent once and in order, whatever the sizes" {
  var output = Output.new(), added = List<u8>(), sent = List<u8>()
  for i in 0..3 {
    piece = List.filled(each(0, 1, 16_383, 16_384, 16_385), u8(i))
    added.extend(piece)
    output.add(piece, bytes => sent.extend(bytes))
  }

  output.flush(bytes => sent.extend(bytes))
  expect sent == added
}
