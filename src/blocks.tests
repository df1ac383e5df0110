import system { FakeDisk }

with Fs, Disk, FileInfo, FileControl = FakeDisk.new()

data Contents is Bytes { chapters: List<Address> }

fn sample_file() -> List<u8> {
  var writer = Writer.new()
  chapters = ["Mörðr hét maðr", "er kallaðr var gígja"].map(text => writer.add<Text>(text))
  writer.finish(Contents { chapters })
}

fn chapters(take reader: Reader) -> List<Text> {
  reader.header<Contents>().chapters.map(address => reader.read<Text>(address))
}

test "blocks read back from a file, even after it's replaced" {
  io.save("saga", sample_file())
  reader = Reader.new(io.open("saga"))
  io.save("saga", "something else")
  expect chapters(reader) == ["Mörðr hét maðr", "er kallaðr var gígja"]
}

test "any flipped bit is reported" {
  file = sample_file()
  for at in 0..file.size {
    for bit in 0..8 {
      var damaged = file
      damaged[at] ^= u8(1 << bit)
      expect chapters(Reader.in_memory(damaged)) fails Damaged { .. }
    }
  }
}

test "a file that's cut short is reported by its name" {
  file = sample_file()
  io.save("saga", file[..each(0..file.size)])
  expect chapters(Reader.new(io.open("saga"))) fails Damaged { file: "saga" }
}

fn file_of(chapter: Str) -> List<u8> {
  var writer = Writer.new()
  address = writer.add<Text>(chapter)
  writer.finish(Contents { chapters: [address] })
}

fn holding(files: [List<u8>]) -> List<u8> {
  var writer = Writer.new()
  addresses = files.map(file => writer.add_file(file))
  writer.finish(Contents { chapters: addresses })
}

fn inner_chapters(file: [u8], is_on_disk: Bool) -> List<Text> {
  io.save("saga", file)
  var outer = Reader.new(io.open("saga"))
  outer.header<Contents>().chapters.flat_map(address => {
    reader = if is_on_disk { Reader.new(io.open("saga")) } else { Reader.in_memory(copy file) }
    chapters(reader.into_inner(address))
  })
}

test "files inside a file read back, and damage to any of their bytes is reported" {
  is_on_disk = each(false, true)
  file = holding([file_of("Njáll"), file_of("Gunnar")])
  expect inner_chapters(file, is_on_disk) == ["Njáll", "Gunnar"]

  for at in 0..file.size {
    var damaged = copy file
    damaged[at] ^= u8(1 << (at % 8))
    expect inner_chapters(damaged, is_on_disk) fails Damaged { .. }
  }
}

test "a sound file that's in another's place is reported as damage" {
  (right, wrong) = (file_of("Njáll"), file_of("Gunnar"))
  expect right.size == wrong.size
  expect inner_chapters(holding([right]).replace(right, wrong), each(false, true)) fails Damaged {
    ..,
  }
}

test "several files inside one can be read at once, for as long as it's open" {
  io.save("saga", holding([file_of("Njáll"), file_of("Gunnar")]))
  var outer = Reader.new(io.open("saga"))
  addresses = outer.header<Contents>().chapters
  (first, second, late) =
    (outer.inner(addresses[0]), outer.inner(addresses[1]), outer.inner(addresses[0]))
  expect chapters(second) == ["Gunnar"] and chapters(first) == ["Njáll"]

  _ = take outer
  expect chapters(late) fails io.Error { reason: :closed, .. }
}
