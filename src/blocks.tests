import system { FakeDisk }

with Fs, Disk, FileInfo, FileControl = FakeDisk.new()

data Contents is Bytes { chapters: List<Address> }

fn sample_file() -> List<u8> {
  var writer = Writer.new()
  chapters = ["Mörðr hét maðr", "er kallaðr var gígja"].map(text => writer.add<Text>(text))
  writer.finish(Contents { chapters })
}

fn chapters(take reader: Reader) -> List<Text> {
  reader.header<Contents>().chapters.map(address => reader.read<Text>(address))
}

test "blocks read back from a file, even after it's replaced" {
  io.save("saga", sample_file())
  reader = Reader.open("saga")
  io.save("saga", "something else")
  expect chapters(reader) == ["Mörðr hét maðr", "er kallaðr var gígja"]
}

test "any flipped bit is reported" {
  file = sample_file()
  for at in 0..file.size {
    for bit in 0..8 {
      var damaged = file
      damaged[at] ^= u8(1 << bit)
      expect chapters(Reader.in_memory(damaged)) fails Damaged { .. }
    }
  }
}

test "a file that's cut short is reported by its name" {
  file = sample_file()
  io.save("saga", file[..each(0..file.size)])
  expect chapters(Reader.open("saga")) fails Damaged { file: "saga" }
}
