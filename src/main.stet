// snaprun [--update] [--jobs N] [--timeout TIME] MODULE...
import cli
import cores
import io
import queue { Queue }
import tasks
import ./module { Module }
import ./owner { Mode }
import ./pool { Jobs, Limits }
import ./report { News, Tally }
import ./runner

// Without --update, the runner changes no file. What the tests do is up to them.
claim before owner.save(_, _) {
  any cli.read<Options>(_, _, _, _, _) returned options { options.update }
}

claim never uses files except [files.read, owner.save, pool.start]

// Runs each test of each MODULE in its own process, and checks its snapshots against
// snapshots/MODULE.snap. `MODULE --list` has to name its tests, and `MODULE --run NAME` to run one.
data Options {
  modules: ModulePaths,
  update: Bool,           // accept the snapshots of the tests that pass
  jobs: Jobs?,            // how many tests to run at once, if not one for each CPU
  timeout: Timeout = 5m,  // how long each test may take
}

type ModulePaths = List<Text> where it.size > 0
type Timeout = Duration where it > 0s, "has to be more than 0s"

Options is cli.Cli {
  modules as "MODULE", update as "-u --update", jobs as "-j --jobs", timeout as "-t --timeout"
}

// A module that's named twice runs once.
fn modules_of(paths: [Text]) -> List<Module> {
  var modules = Set<Module>()
  for path in paths {
    modules.add(
      module.from_path(path) else fail cli.invalid(
        "snaprun",
        "a MODULE has to be a relative path below the working folder, without ..",
      )
    )
  }

  modules.keys()
}

shared port Reports = Queue<News> { handle }

fn news(take request: queue.Request<News>) -> queue.Response<News> { Reports.handle(request) }

// The report has a task of its own, and a queue that never fills. Otherwise a slow reader, such as
// a pager, would stop the runner from reading the tests' output, and they would time out.
fn run(modules: [Module], mode: Mode, limits: Limits) -> u8 {
  with Reports = Queue<News>.new(Size.max_items()) {
    (_, exit_code) = tasks.all(
      () => {
        runner.run(modules, mode, limits, item => {
          if not queue.try_put(news, item) { panic("the queue is open, and never fills") }
        })

        queue.close(news)
      },
      () => {
        var tally = Tally.new()
        while queue.pop(news) is :ok(item) {
          tally.count(item, mode)

          // A large diff takes seconds, during which no test would be read or timed on this core.
          text = cores.compute(() => report.describe(item, mode)) else break
          io.write_stdout(text)
        }

        if not tasks.is_canceled() { io.write_stdout(tally.summary()) }
        tally.exit_code()
      },
    )

    exit_code
  }
}

fn main() -> u8 {
  options = cli.read<Options>("snaprun") catch e { return cli.report(e) }
  modules = modules_of(options.modules) catch e { return cli.report(e) }
  limits = Limits { jobs: options.jobs else cores.count(), timeout: options.timeout }
  run(modules, if options.update { :update } else { :check }, limits) catch e {
    io.report(2, "snaprun: stopped early: {e}")
  }
}
