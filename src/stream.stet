// Picks the snapshot requests out of a test's standard output. A request is
//
//     RS "snapshot " SIZE LF CONTENT RS
//
// where RS is byte 30, and SIZE is the content's size in bytes. The closing RS exposes a wrong
// size, or a print that landed inside the content. Everything between requests is ordinary
// printing.
part proofs/stream

import ./protocol { begins_request, first_request, Reading, reading_of, Request }
import ./snapshots { Content }
import ./transcript { Transcript }

const separator: u8 = 30
const marker = "\u{1e}snapshot "
const max_digits = 19  // As many as an Int has.

pub type Decoder {
  pending: List<u8>,
  is_broken: Bool,
  pub readonly output: ProofOnly<List<u8>>,  // All that it has been fed.
}
  claim is_waiting(@pending)
  claim stands_for(@output, reading_of(@output).snapshots, @pending, @is_broken)

pub fn Decoder.new() -> Decoder {
  claim result.output == []

  Decoder { pending: [], is_broken: false, output: proof_only([]) }
}

// Takes the next chunk of output, which may end anywhere, and returns the snapshots that it
// completes. After a malformed request no later one can be numbered, so the rest is only printing.
pub fn Decoder.feed(edit self, chunk: [u8], edit printed: Transcript) -> List<Content> {
  // Each snapshot is returned once, in order, as soon as its last byte has come.
  claim @output == old @output + chunk
  claim reading_of(@output).snapshots == reading_of(old @output).snapshots + result

  spec earlier = reading_of(@output).snapshots
  proof more_output(@output, earlier, @pending, @is_broken, chunk)
  @output = proof_only(@output + chunk)
  @pending.extend(chunk)
  var contents = List<Content>(), at = 0
  while at < @pending.size {
    // The bytes before `at` have given their snapshots, and can't affect how the rest is read.
    invariant stands_for(@output, earlier + contents, @pending[at..], @is_broken)

    rest = @pending[at..]
    match if @is_broken { Piece.printing(rest.size) } else { first_piece(rest) } {
      :printing(size) => {
        proof past_printing(@output, earlier + contents, rest, @is_broken, size)
        printed.add(rest[..size])
        at += size
      }
      :request(from, to) => {
        proof past_request(@output, earlier + contents, rest, rest[from..to], rest[to + 1..])
        contents.push(copy rest[from..to])
        at += to + 1
      }
      :malformed => {
        proof past_malformed(@output, earlier + contents, rest)
        @is_broken = true
      }
      :unfinished => break
    }
  }

  proof nothing_is_held_back(@output, earlier + contents, @pending[at..], @is_broken)
  if at > 0 { @pending.remove_range(0, at) }
  contents
}

// Call this at the end of the output. Returns whether every request was whole and well formed.
pub fn Decoder.finish(self, edit printed: Transcript) -> Bool {
  claim result == reading_of(@output).is_whole

  proof nothing_is_held_back(@output, reading_of(@output).snapshots, @pending, @is_broken)
  printed.add(@pending)
  not @is_broken and not @pending.starts_with(marker)
}

// A request's `from` and `to` are the bounds of its content.
type Piece = printing(size: Int) | request(from: Int, to: Int) | unfinished | malformed

fn first_piece(bytes: [u8]) -> Piece {
  claim match result {
    :printing(size) => is_printing(bytes, size)
    :request(from, to) => 0 <= from <= to < bytes.size
      and first_request(bytes) == Request { content: bytes[from..to], rest: bytes[to + 1..] }
    :unfinished => is_waiting(bytes)
    :malformed => is_malformed(bytes)
  }

  if not bytes.starts_with(marker) {
    if marker.bytes.starts_with(bytes) { return :unfinished }
    return :printing(1 + bytes[1..].find_or_end(separator))
  }

  (digits, after) = bytes[marker.size..].first_items(max_digits + 1).cut('\n')
  if after is none {
    return if digits.size > max_digits { :malformed } else { :unfinished }
  }

  size = digits.parse_digits(10) else return :malformed
  from = marker.size + digits.size + 1
  if size >= bytes.size - from { return :unfinished }
  if bytes[from + size] == separator { :request(from, from + size) } else { :malformed }
}
