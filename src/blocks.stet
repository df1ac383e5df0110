// A file that's written once and then read a block at a time. It holds a magic number, the blocks,
// a header, and a footer with the header's offset and checksum. A block's address includes its
// checksum, so every byte is checked before it's used. One such file may hold others whole.
import bytes { Anywhere, Bytes }
import crc
import io
import system { FileId }

const magic = "spans\n"
const footer_size = 12

pub data Address { offset: Size, size: Size, checksum: u32 }

pub data Damaged { file: Text }

pub Damaged is Shown {
  fn text(self) -> LogLine { "{@file} is damaged" }
}

pub spec fn has_block<T: Bytes<Anywhere>>(file: [u8], address: Address, value: T) -> Bool {
  end = address.offset + address.size
  end <= file.size and bytes.spells(file[address.offset..end], value)
}

pub spec fn has_header<T: Bytes<Anywhere>>(file: [u8], header: T) -> Bool {
  footer = file.size - footer_size
  if footer < 0 { return false }

  offset = little_endian(file[footer..footer + 8])
  0 <= offset <= footer and bytes.spells(file[offset..footer], header)
}

pub type Writer { pub readonly contents: List<u8> }

pub fn Writer.new() -> Writer { Writer { contents: copy magic.bytes } }

pub fn Writer.add<T: Bytes<Anywhere>>(edit self, value: T) -> Address {
  claim (old @contents).is_prefix_of(@contents)
  claim result.offset == old @contents.size and has_block(@contents, result, value)

  offset = @contents.size
  bytes.encode_to(value, edit @contents)
  block = @contents[offset..]
  Address { offset, size: block.size, checksum: crc.crc32c(0, block) }
}

// Adds a finished file. Its address has its header's checksum, which covers all of its blocks.
pub fn Writer.add_file(edit self, file: [u8]) -> Address {
  require file.size >= footer_size
  claim @contents == old @contents + file
  claim result.offset == old @contents.size and result.size == file.size

  offset = @contents.size
  @contents.extend(file)
  Address { offset, size: file.size, checksum: file.load_le32(file.size - 4) }
}

// Returns the whole file.
pub fn Writer.finish<T: Bytes<Anywhere>>(take self, header: T) -> List<u8> {
  claim (old @contents).is_prefix_of(result) and has_header(result, header)

  address = @add(header)
  @contents.put_le64(u64(address.offset))
  @contents.put_le32(address.checksum)
  take @contents
}

// A proof can't know what's on a disk. So a reader is told what its file is `expected` to hold, and
// it's *intact* for as long as all that it has read agrees with that. Only proofs see either field,
// so what they show about an intact reader is true of any file that reads back as it was written.
pub type Reader {
  source: Source,
  owned: io.File? = none,  // This keeps the source open, unless another reader does.
  size: Size,
  pub readonly expected: ProofOnly<List<u8>>,
  pub readonly is_intact: ProofOnly<Bool>,
}
  claim if @is_intact { @size == @expected.size }
  claim if @source is :memory(contents) { @is_intact and contents == @expected }
  claim every method { @follows(old self) }

type Source = file(FileId, name: Text, start: Size) | memory(List<u8>)

pub spec fn Reader.is_in_memory(self) -> Bool { @source is :memory(_) }

pub spec fn Reader.follows(self, earlier: Reader) -> Bool {
  @expected == earlier.expected
    and @is_in_memory() == earlier.is_in_memory()
    and (earlier.is_intact or not @is_intact)
}

fn nothing_known() -> ProofOnly<List<u8>> { proof_only([]) }

// The reader keeps seeing these contents, even if the file is replaced or removed.
pub fn Reader.new(take file: io.File, expected: ProofOnly<List<u8>> = nothing_known()) -> Reader {
  size = file.size()
  Reader {
    source: :file(file.handle.id(), file.name, start: 0),
    owned: file,
    size,
    expected,
    is_intact: proof_only(size == expected.size),
  }
}

pub fn Reader.in_memory(take contents: List<u8>) -> Reader {
  claim result.is_in_memory() and result.expected == old contents

  Reader {
    size: contents.size,
    expected: proof_only(contents),
    source: :memory(contents),
    is_intact: proof_only(true),
  }
}

pub fn Reader.header<T: Bytes<Anywhere> + Owned>(edit self) -> T {
  claim every header: T {
    if succeeds and @is_intact and has_header(@expected, header) { result == header }
  }

  @try_header<T>() else fail @damaged()
}

// Returns none if the header is sound, but is of another type.
pub fn Reader.try_header<T: Bytes<Anywhere> + Owned>(edit self) -> T? {
  if @bytes_at(0, magic.size) != magic.bytes { fail @damaged() }

  footer_offset = @size - footer_size
  footer = @bytes_at(footer_offset, footer_size)
  offset = Size.of(footer.load_le64(0)) else fail @damaged()
  size = Size.of(footer_offset - offset) else fail @damaged()
  bytes.try_decode<T>(@block(Address { offset, size, checksum: footer.load_le32(8) }))
}

pub fn Reader.read<T: Bytes<Anywhere> + Owned>(edit self, address: Address) -> T {
  claim every value: T {
    if succeeds and @is_intact and has_block(@expected, address, value) { result == value }
  }

  bytes.try_decode<T>(@block(address)) else fail @damaged()
}

fn Reader.block(edit self, address: Address) -> List<u8> {
  block = @bytes_at(address.offset, address.size)
  if crc.crc32c(0, block) != address.checksum { fail @damaged() }

  block
}

// Like `inner`, but the new reader takes over the open file.
pub fn Reader.into_inner(take self, address: Address) -> Reader {
  claim if succeeds and result.is_intact {
    appears_at(old @expected, result.expected, address.offset)
      and result.expected.size == address.size
  }

  var inner = @inner(address)
  inner.owned = @owned.take()
  inner
}

// Returns a reader of the file that `add_file` put at this address. It shares this reader's open
// file, so its reads fail once this one has been dropped.
pub fn Reader.inner(edit self, address: Address) -> Reader {
  claim if succeeds and result.is_intact {
    appears_at(old @expected, result.expected, address.offset)
      and result.expected.size == address.size
  }

  Address { offset, size, checksum } = address
  if size < footer_size { fail @damaged() }

  // Another sound file in its place would pass all of its own checks.
  if @bytes_at(offset + size - 4, 4).load_le32(0) != checksum { fail @damaged() }

  expected: ProofOnly<List<u8>> =
    proof_only(if @is_intact { @expected[offset..offset + size] } else { [] })
  is_intact = @is_intact
  match @source {
    :file(id, name, start) => Reader {
      source: :file(id, name, start: start + offset),
      size,
      expected,
      is_intact,
    }
    :memory(contents) => Reader.in_memory(copy contents[offset..offset + size])
  }
}

pub fn Reader.damaged(self) -> Damaged {
  Damaged { file: if @source is :file(_, name, _) { name } else { "an index in memory" } }
}

fn Reader.bytes_at(edit self, offset: Int, size: Size) -> List<u8> {
  claim if succeeds and @is_intact {
    appears_at(@expected, result, offset) and result.size == size
  }

  if not 0 <= offset <= @size - size { fail @damaged() }

  found = match @source {
    :file(id, name, start) => {
      block = id.read_exact(start + offset, size) catch reason {
        fail io.Error { path: name, reason }
      }

      block else fail @damaged()
    }
    :memory(contents) => copy contents[offset..offset + size]
  }

  @is_intact = proof_only(@is_intact and appears_at(@expected, found, offset))
  found
}
