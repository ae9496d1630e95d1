data Decoded { contents: List<Content>, printed: List<u8>, is_whole: Bool }

fn decode(output: [u8], chunk_size: Int) -> Decoded {
  var decoder = Decoder.new(), printed = Transcript.new(), contents = List<Content>()
  for chunk in output.chunks(chunk_size) { contents.append(decoder.feed(chunk, edit printed)) }
  is_whole = decoder.finish(edit printed)
  Decoded { contents, printed: copy printed.tail(), is_whole }
}

fn request(content: [u8]) -> List<u8> {
  concat(["\u{1e}snapshot {content.size}\n", content, "\u{1e}"])
}

table Noise | text: Str {
  line      | "a line\n"
  unended   | "no line feed"
  lone      | "\u{1e}"
  near_miss | "\u{1e}snapshots\n"
}

type Write = snapshot(Content) | nested(Content) | print(Noise)

test "snapshots and printing come apart, wherever the chunks end" (writes: List<Write>, cut: u8) {
  var output = List<u8>(), expected = Decoded { contents: [], printed: [], is_whole: true }
  for write in writes {
    match write {
      :snapshot(content) => {
        output.append(request(content))
        expected.contents.push(content)
      }
      :nested(content) => {
        output.append(request(request(content)))
        expected.contents.push(request(content))
      }
      :print(noise) => {
        output.extend(noise.text)
        expected.printed.extend(noise.text)
      }
    }
  }

  expect decode(output, Int(cut) + 1) == expected
}

test "nothing after a malformed request is taken for a snapshot" {
  bad = each(
    "\u{1e}snapshot 1\né\u{1e}",  // It counted characters.
    "\u{1e}snapshot 3\nab\u{1e}x",
    "\u{1e}snapshot -1\n\u{1e}",
    "\u{1e}snapshot \n\u{1e}",
    "\u{1e}snapshot 9223372036854775807\n",
    "\u{1e}snapshot 9999999999999999999\n",
    "\u{1e}snapshot 99999999999999999999999\n",
  )

  expect decode(concat([request("good"), bad, request("later")]), each(1, 7, 1000)) == Decoded {
    contents: [copy "good".bytes],
    printed: concat([bad, request("later")]),
    is_whole: false,
  }
}

test "a request that's cut short gives no snapshot" {
  whole = request("content")
  decoded = decode(whole[..each(marker.size..whole.size)], 4)
  expect decoded.contents.is_empty() and not decoded.is_whole
}

test "any bytes give the same result in one chunk as in many" (parts: List<List<u8>>) {
  output = parts.join(marker.bytes)
  expect decode(output, 1) == decode(output, output.size + 1)
}
