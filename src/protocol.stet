// What a test's whole output means, as README.md gives it. This is only for claims, and shares
// nothing with the decoder in stream.stet, which is proved to agree with it.

// The snapshots that come before any malformed request, and whether there's no such request.
pub spec data Reading { snapshots: List<List<u8>>, is_whole: Bool }

pub spec fn reading_of(output: [u8]) -> Reading {
  decreases output.size

  if output.size == 0 { return Reading { snapshots: [], is_whole: true } }
  if not begins_request(output) { return reading_of(output[1..]) }

  request = first_request(output) else return Reading { snapshots: [], is_whole: false }
  reading_of(request.rest).after([request.content])
}

pub spec fn Reading.after(self, earlier: List<List<u8>>) -> Reading {
  Reading { snapshots: earlier + @snapshots, is_whole: @is_whole }
}

pub spec fn begins_request(output: [u8]) -> Bool { output.starts_with("\u{1e}snapshot ") }

pub spec data Request { content: List<u8>, rest: List<u8> }

// Returns none unless the output starts with a whole, well formed request.
pub spec fn first_request(output: [u8]) -> Request? {
  claim if result is some(request) { request.rest.size < output.size }

  body = output.strip_prefix("\u{1e}snapshot ") else return none
  (digits, some(after)) = body.cut('\n') else return none
  size = digits.parse_digits(10) else return none
  if digits.size > 19 or after.get(size) != 30 { return none }
  Request { content: after[..size], rest: after[size + 1..] }
}

// What README.md tells a test to write.
spec fn request_for(content: [u8]) -> List<u8> {
  "\u{1e}snapshot " + signed_decimal(content.size) + "\n" + content + [30]
}

// Any content arrives as it was sent, even if it's empty or looks like a request itself.
pub proof fn a_request_is_one_snapshot(content: List<u8>, rest: [u8]) {
  require content.size <= 0x7fff_ffff_ffff_ffff
  claim reading_of(request_for(content) + rest) == reading_of(rest).after([content])

  number_reads_back(content.size, 0)
  digits = signed_decimal(content.size)
  body = digits + "\n" + content + [30] + rest
  prove (request_for(content) + rest).strip_prefix("\u{1e}snapshot ") == body
  prove body.cut('\n') == (digits, some(content + [30] + rest))
}

// Printing that has no byte 30 in it neither makes a snapshot nor hides one.
pub proof fn printing_is_skipped(printing: [u8], rest: [u8]) {
  require not printing.has(30)
  claim reading_of(printing + rest) == reading_of(rest)

  if printing.size > 0 {
    printing_is_skipped(printing[1..], rest)
    prove (printing + rest)[1..] == printing[1..] + rest
  }
}

// An output that stops inside a request gives no part of that snapshot, and isn't whole.
pub proof fn half_a_request_is_refused(content: List<u8>, size: Int) {
  require content.size <= 0x7fff_ffff_ffff_ffff, 0 <= size < request_for(content).size
  require begins_request(request_for(content)[..size])
  claim reading_of(request_for(content)[..size]) == Reading { snapshots: [], is_whole: false }
}
