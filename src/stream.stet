// Picks the snapshot requests out of a test's standard output. A request is
//
//     RS "snapshot " SIZE LF CONTENT RS
//
// where RS is byte 30, and SIZE is the content's size in bytes. The closing RS exposes a wrong
// size, or a print that landed inside the content. Everything between requests is ordinary
// printing.
import ./snapshots { Content }
import ./transcript { Transcript }

const separator: u8 = 30
const marker = "\u{1e}snapshot "
const max_digits = 19  // As many as an Int has.

pub type Decoder { pending: List<u8>, is_broken: Bool }

pub fn Decoder.new() -> Decoder { Decoder { pending: [], is_broken: false } }

// Takes the next chunk of output, which may end anywhere, and returns the snapshots that it
// completes. After a malformed request no later one can be numbered, so the rest is only printing.
pub fn Decoder.feed(edit self, chunk: [u8], edit printed: Transcript) -> List<Content> {
  @pending.extend(chunk)
  var contents = List<Content>(), at = 0
  while at < @pending.size {
    rest = @pending[at..]
    match if @is_broken { Piece.printing(rest.size) } else { first_piece(rest) } {
      :printing(size) => {
        printed.add(rest[..size])
        at += size
      }
      :request(from, to) => {
        contents.push(copy rest[from..to])
        at += to + 1
      }
      :malformed => @is_broken = true
      :unfinished => break
    }
  }

  if at > 0 { @pending.remove_range(0, at) }
  contents
}

// Call this at the end of the output. Returns whether every request was whole and well formed.
pub fn Decoder.finish(self, edit printed: Transcript) -> Bool {
  printed.add(@pending)
  not @is_broken and not @pending.starts_with(marker)
}

// A request's `from` and `to` are the bounds of its content.
type Piece = printing(size: Int) | request(from: Int, to: Int) | unfinished | malformed

fn first_piece(bytes: [u8]) -> Piece {
  if not bytes.starts_with(marker) {
    if marker.bytes.starts_with(bytes) { return :unfinished }
    return :printing(1 + bytes[1..].find_or_end(separator))
  }

  (digits, after) = bytes[marker.size..].first_items(max_digits + 1).cut('\n')
  if after is none {
    return if digits.size > max_digits { :malformed } else { :unfinished }
  }

  size = digits.parse_digits(10) else return :malformed
  from = marker.size + digits.size + 1
  if size >= bytes.size - from { return :unfinished }
  if bytes[from + size] == separator { :request(from, from + size) } else { :malformed }
}
