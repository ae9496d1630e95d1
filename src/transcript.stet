// The end of what a process printed, to show if it fails. Only the end is kept, since a test that's
// stuck in a loop may print until its time runs out.

const kept_bytes = 64 << 10

pub type Transcript { recent: List<u8>, total_bytes: Int }

pub fn Transcript.new() -> Transcript { Transcript { recent: [], total_bytes: 0 } }

pub fn Transcript.add(edit self, printed: [u8]) {
  @recent.extend(printed)
  @total_bytes += printed.size

  // Waiting for twice the size keeps many small prints from each moving the whole buffer.
  if @recent.size > 2 * kept_bytes { @recent.remove_range(0, @recent.size - kept_bytes) }
}

pub fn Transcript.tail(self) -> [u8] { @recent.last_items(kept_bytes) }

pub fn Transcript.omitted_bytes(self) -> Int { @total_bytes - @tail().size }

test "a long transcript keeps its end, and counts the rest" {
  var transcript = Transcript.new()
  for _ in 0..300 { transcript.add("x".repeat(1000)) }
  transcript.add("the end")
  expect transcript.tail() == "x".repeat(65_529) + "the end"
  expect transcript.omitted_bytes() == 300_007 - 65_536
}
