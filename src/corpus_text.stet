// The text, stored in blocks of so many characters that a passage can be read without the rest.
import bytes { Bytes }
import lru
import ./blocks { Address }
import ./span { Span }

const cached_blocks = 256

type BlockSize = Int where 1 <= it <= 1 << 20

// Sizes count characters. Every block but the last is full.
data Header { size: Size, block_size: BlockSize, blocks: List<Address> }
  where blocks.size == size.ceil_div(block_size)

Header is Bytes { is_saved = true }

// Returns the file for this text.
pub fn build(text: Str, block_size: BlockSize = 4096) -> List<u8> {
  var writer = blocks.Writer.new(), addresses = List<Address>(), block = "", size = 0
  for c in text.chars {
    block.push_char(c)
    size += 1
    if size % block_size == 0 { addresses.push(writer.add(replace(edit block, ""))) }
  }

  if not block.is_empty() { addresses.push(writer.add(block)) }
  writer.finish(Header { size, block_size, blocks: addresses })
}

pub type CorpusText {
  reader: blocks.Reader,
  header: Header,
  cache: lru.Lru<Size, Frozen<List<Char>>>,  // by the block's number
}

pub fn CorpusText.new(take reader: blocks.Reader) -> CorpusText {
  header = reader.header<Header>()
  cache =
    lru.Lru<Size, Frozen<List<Char>>>.new(max_entries: cached_blocks, max_weight: cached_blocks)
  CorpusText { reader, header, cache }
}

// Returns the number of characters in the text.
pub fn CorpusText.size(self) -> Size { @header.size }

// Returns the span's text, written so that it stays on one line and is safe for a terminal.
pub fn CorpusText.quote(edit self, span: Span) -> Text {
  require span.end <= @size()

  block_size = @header.block_size
  var quoted = ""
  for number in span.start / block_size..=(span.end - 1) / block_size {
    block = @block(number)
    first = number * block_size
    for c in block[max(span.start - first, 0)..min(span.end - first, block_size)] {
      add_escaped(edit quoted, c)
    }
  }

  quoted
}

fn CorpusText.block(edit self, number: Size) -> Frozen<List<Char>> {
  if @cache.get(number) is some(cached) { return cached }

  block = Frozen.of(@reader.read<Text>(@header.blocks[number]).char_list())
  _ = @cache.put(number, block, weight: 1)
  block
}

fn add_escaped(edit out: Text, c: Char) {
  match c {
    '\\' => out.add(`\\`)
    '\n' => out.add(`\n`)
    '\r' => out.add(`\r`)
    '\t' => out.add(`\t`)
    _ if c.is_unsafe_to_print() => out.add("\\u\{{Int(c).hex(1)}}")
    else => out.push_char(c)
  }
}
