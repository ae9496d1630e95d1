// Why the decoder reads an output as protocol.stet does, wherever its chunks end.
part of stream

// Any output that may still come.
spec data Later { bytes: List<u8> }

// Whatever comes later, the output has the snapshots that were `given`, and then reads as what's
// `pending` does.
spec fn stands_for(output: [u8], given: List<List<u8>>, pending: [u8], is_broken: Bool) -> Bool {
  opaque
  every later: Later { goes_on(output, given, pending, is_broken, later) }
}

spec fn goes_on(
  output: [u8],
  given: List<List<u8>>,
  pending: [u8],
  is_broken: Bool,
  later: Later,
) -> Bool {
  reading_of(output + later.bytes)
    == if is_broken {
      Reading { snapshots: given, is_whole: false }
    } else {
      reading_of(pending + later.bytes).after(given)
    }
}

// The bytes may be the start of a request, but aren't a whole one.
spec fn is_waiting(bytes: [u8]) -> Bool {
  marker.bytes.starts_with(bytes) or (begins_request(bytes) and first_request(bytes) is none)
}

// No request can begin in the first `size` bytes.
spec fn is_printing(bytes: [u8], size: Int) -> Bool {
  1 <= size <= bytes.size
    and not begins_request(bytes)
    and not marker.bytes.starts_with(bytes)
    and not bytes[1..size].has(separator)
}

// The bytes begin a request that nothing can complete.
spec fn is_malformed(bytes: [u8]) -> Bool {
  if not begins_request(bytes) { return false }

  (digits, after) = bytes[marker.size..].cut('\n')
  if digits.size > max_digits { return true }

  content = after else return false
  size = digits.parse_digits(10) else return true
  size < content.size and content[size] != separator
}

proof fn more_output(
  output: [u8],
  given: List<List<u8>>,
  pending: [u8],
  is_broken: Bool,
  chunk: [u8],
) {
  require stands_for(output, given, pending, is_broken)
  claim stands_for(output + chunk, given, pending + chunk, is_broken)

  prove every later: Later {
    goes_on(output + chunk, given, pending + chunk, is_broken, later)
  } by {
    prove goes_on(output, given, pending, is_broken, Later { bytes: chunk + later.bytes })
  }
}

proof fn past_printing(
  output: [u8],
  given: List<List<u8>>,
  pending: [u8],
  is_broken: Bool,
  size: Int,
) {
  require stands_for(output, given, pending, is_broken)
  require 0 <= size <= pending.size, is_broken or is_printing(pending, size)
  claim stands_for(output, given, pending[size..], is_broken)

  prove every later: Later { goes_on(output, given, pending[size..], is_broken, later) } by {
    if not is_broken {
      protocol.printing_is_skipped(pending[1..size], pending[size..] + later.bytes)
    }
  }
}

proof fn past_request(
  output: [u8],
  given: List<List<u8>>,
  pending: [u8],
  content: [u8],
  rest: [u8],
) {
  require stands_for(output, given, pending, false)
  require first_request(pending) == Request { content, rest }
  claim stands_for(output, given + [content], rest, false)

  prove every later: Later { goes_on(output, given + [content], rest, false, later) } by {
    header_stays(pending, later.bytes)
  }
}

proof fn past_malformed(output: [u8], given: List<List<u8>>, pending: [u8]) {
  require stands_for(output, given, pending, false), is_malformed(pending)
  claim stands_for(output, given, pending, true)
}

// Later output can finish the line that has a request's size, but can't change what's there.
proof fn header_stays(bytes: [u8], later: [u8]) {
  require begins_request(bytes)

  digits = bytes[marker.size..].cut('\n').0
  claim begins_request(bytes + later)
  claim if bytes[marker.size..].cut('\n').1 is some(content) {
    (bytes + later)[marker.size..].cut('\n') == (digits, some(content + later))
  } else {
    (bytes + later)[marker.size..].cut('\n').0.size >= digits.size
  }
}

proof fn nothing_is_held_back(output: [u8], given: List<List<u8>>, pending: [u8], is_broken: Bool) {
  require stands_for(output, given, pending, is_broken), is_waiting(pending)
  claim reading_of(output)
    == Reading { snapshots: given, is_whole: not is_broken and not begins_request(pending) }

  prove goes_on(output, given, pending, is_broken, Later { bytes: [] })

  if not begins_request(pending) { too_short(pending) }
}

proof fn too_short(output: [u8]) {
  require output.size < marker.size
  claim reading_of(output) == Reading { snapshots: [], is_whole: true }
}
