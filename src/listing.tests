import exec { FakeExec, FakeStreams, Script, Scripts }

expect parse("b\n\na test") == ["b", "a test"]
expect parse("\n") fails BadList.empty
expect parse("a\nb\na\n") fails BadList.repeated("a")
expect parse("a\nb\u{1b}\n") fails BadList.bad_name(2)
expect parse([255]) fails BadList.bad_name(1)

test "a module that can't list its tests is left out, even if it listed some"
    with Exec, Scripts = FakeExec.new(), Net = FakeStreams.new() {
  Exec.register("./slow", Script { steps: [:stdout("a\nb"), :sleep(1s), :stdout("c\n")] })
  Exec.register("./dies", Script { steps: [:stdout("a\n"), :stderr("oops\n")], code: 1 })
  Exec.register("./quick", Script { steps: [:stderr("a warning\n"), :stdout("z\n")] })
  var told = ""
  listings = list_tests(["slow", "dies", "quick"], Limits { jobs: 3, timeout: 5s }, news => {
    told.add(report.describe(news, :check))
  })

  expect listings
    == [Listing { module: "slow", tests: ["a", "bc"] }, Listing { module: "quick", tests: ["z"] }]
  expect told == "ERROR  dies: --list exited with code 1\n  it printed:\n    oops\n"
}
