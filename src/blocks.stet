// A file that's written once and then read a block at a time. It holds a magic number, the blocks,
// a header, and a footer with the header's offset and checksum. A block's address includes its
// checksum, so every byte is checked before it's used.
import bytes { Anywhere, Bytes }
import crc
import io

const magic = "spans\n"
const footer_size = 12

pub data Address { offset: Size, size: Size, checksum: u32 }

pub data Damaged { file: Text }

pub Damaged is Shown {
  fn text(self) -> LogLine { "{@file} is damaged" }
}

pub type Writer { contents: List<u8> }

pub fn Writer.new() -> Writer { Writer { contents: copy magic.bytes } }

pub fn Writer.add<T: Bytes<Anywhere>>(edit self, value: T) -> Address {
  offset = @contents.size
  bytes.encode_to(value, edit @contents)
  block = @contents[offset..]
  Address { offset, size: block.size, checksum: crc.crc32c(0, block) }
}

// Returns the whole file.
pub fn Writer.finish<T: Bytes<Anywhere>>(take self, header: T) -> List<u8> {
  address = @add(header)
  @contents.put_le64(u64(address.offset))
  @contents.put_le32(address.checksum)
  take @contents
}

pub type Reader { source: Source, size: Size }
type Source = file(io.File) | memory(List<u8>)

// The reader keeps seeing these contents, even if the file is replaced or removed.
pub fn Reader.open(path: Path) -> Reader {
  file = io.open(path)
  size = file.size()
  Reader { source: :file(file), size }
}

pub fn Reader.in_memory(take contents: List<u8>) -> Reader {
  size = contents.size
  Reader { source: :memory(contents), size }
}

pub fn Reader.header<T: Bytes<Anywhere> + Owned>(self) -> T {
  if @bytes_at(0, magic.size) != magic.bytes { fail @damaged() }

  footer_offset = @size - footer_size
  footer = @bytes_at(footer_offset, footer_size)
  offset = Size.of(footer.load_le64(0)) else fail @damaged()
  size = Size.of(footer_offset - offset) else fail @damaged()
  @read<T>(Address { offset, size, checksum: footer.load_le32(8) })
}

pub fn Reader.read<T: Bytes<Anywhere> + Owned>(self, address: Address) -> T {
  block = @bytes_at(address.offset, address.size)
  if crc.crc32c(0, block) != address.checksum { fail @damaged() }

  bytes.try_decode<T>(block) else fail @damaged()
}

pub fn Reader.damaged(self) -> Damaged {
  Damaged { file: if @source is :file(file) { file.name } else { "an index in memory" } }
}

fn Reader.bytes_at(self, offset: Int, size: Size) -> List<u8> {
  if not 0 <= offset <= @size - size { fail @damaged() }

  match @source {
    :file(file) => file.read_exact(offset, size) else fail @damaged()
    :memory(contents) => copy contents[offset..offset + size]
  }
}
