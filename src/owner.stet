// The one task that reads, compares and rewrites snapshot files. Other tasks call it by its
// mailbox.
import io
import system
import tasks
import server/mailbox
import ./book { Book, Comparison }
import ./layout { is_sound, saved_in }
import ./module { Module, snapshot_file }
import ./outcome { Outcome }
import ./snap_file
import ./snapshots { Content, Snapshots, TestName }

pub type Mode = check | update

pub data Test { module: Module, name: TestName }

// A snapshot file couldn't be read or written.
pub data FileTrouble { message: Text }

type Request = open(Module) | record(Test, Content) | finish(Test, Outcome) | close(Module)

type Reply =
  | opened(saved_tests: List<TestName>)
  | recorded(Comparison)
  | finished(stale: List<Comparison>)
  | closed(was_written: Bool)
  | trouble(FileTrouble)

pub shared port Inbox = mailbox.Mailbox<Request, Reply>

// Reads the module's file, and returns the names of the tests that have entries in it.
pub fn open(module: Module) -> List<TestName> {
  match mailbox.call(Inbox, :open(module)) {
    :opened(saved_tests) => saved_tests
    :trouble(trouble) => fail trouble
    else => panic("the reply fits the request")
  }
}

// Numbers and compares the next snapshot of a test whose module is open.
pub fn record(test: Test, take content: Content) -> Comparison {
  :recorded(comparison) =
    mailbox.call(Inbox, :record(test, content)) else panic("the reply fits the request")
  comparison
}

// Says how a test ended, and returns its stale entries.
pub fn finish(test: Test, outcome: Outcome) -> List<Comparison> {
  :finished(stale) =
    mailbox.call(Inbox, :finish(test, outcome)) else panic("the reply fits the request")
  stale
}

// Call this when all of the module's tests have ended. Returns whether its file was rewritten.
pub fn close(module: Module) -> Bool {
  match mailbox.call(Inbox, :close(module)) {
    :closed(was_written) => was_written
    :trouble(trouble) => fail trouble
    else => panic("the reply fits the request")
  }
}

// Answers requests until it's canceled.
pub fn serve(mode: Mode) {
  var books = Map<Module, Book>()
  mailbox.serve(Inbox, request => answer(edit books, mode, request))
}

fn answer(edit books: Map<Module, Book>, mode: Mode, request: Request) -> Reply {
  // A run that only checks never writes a file.
  claim if mode is :check { save never called }
  claim never uses files except [files.read, save]

  // A request is carried out on its own module's book, and leaves the others alone.
  claim every other: Module {
    other == module_of(request) or identical(books.get(other), (old books).get(other))
  }

  spec was_open = (old books).get(module_of(request))
  claim match request {
    :open(module) => if result is :opened(saved_tests) {
      last load(module) returned saved
        and identical(books.get(module), Book.new(saved))
        and saved_tests == saved.tests()
    } else {
      load(module) failed _
    }
    :record(test, content) => was_open is some(was)
      and books.get(test.module) is some(now)
      and identical((now, result), with_snapshot(was, test.name, content))
    :finish(test, outcome) => was_open is some(was)
      and books.get(test.module) is some(now)
      and identical((now, result), with_ending(was, test.name, outcome))
    :close(module) => if result is :closed(was_written) {
      if mode is :check { not was_written } else { save(module) returned was_written }
    } else {
      save(module) failed _
    }
  }

  claim before save(module, book) { request == :close(module) and identical(was_open, book) }

  match request {
    :open(module) => {
      saved = load(module) catch e { return trouble_with(module, "read", "{e}") }
      books[module] = Book.new(saved)
      :opened(saved.tests())
    }
    :record(test, content) => {
      edit book = books.get(test.module) else panic("the module is open")
      :recorded(book.record(test.name, content))
    }
    :finish(test, outcome) => {
      edit book = books.get(test.module) else panic("the module is open")
      :finished(book.finish(test.name, outcome))
    }
    :close(module) => {
      book = books.swap_remove(module) else panic("the module is open")
      if mode is :check { return :closed(false) }

      :closed(save(module, book) catch e { return trouble_with(module, "write", "{e}") })
    }
  }
}

spec fn module_of(request: Request) -> Module {
  match request {
    :open(module) | :close(module) => module
    :record(test, _) | :finish(test, _) => test.module
  }
}

// These two are only for `answer`'s claims, which can't call a method that edits a book.
fn with_snapshot(book: Book, test: TestName, content: Content) -> (Book, Reply) {
  var after = copy book
  comparison = after.record(test, content)
  (after, :recorded(comparison))
}

fn with_ending(book: Book, test: TestName, outcome: Outcome) -> (Book, Reply) {
  var after = copy book
  stale = after.finish(test, outcome)
  (after, :finished(stale))
}

fn trouble_with(module: Module, action: Str, reason: Str) -> Reply {
  :trouble(FileTrouble { message: "can't {action} {snapshot_file(module)}: {reason}" })
}

fn load(module: Module) -> Snapshots {
  // Only a file that's missing counts as empty.
  claim before io.read(path, _) { path == file_of(module) }
  claim if succeeds {
    if last io.read returned file {
      is_sound(file) and every test: TestName { result.of(test) == saved_in(file, test) }
    } else {
      io.read failed io.Error { reason: :missing, .. }
        and every test: TestName { result.of(test).is_empty() }
    }
  }

  file = io.read(file_of(module)) catch e {
    if e.reason is :missing { return Snapshots.new() }
    fail e.reason
  }

  snap_file.parse(file)
}

// Returns whether the file had to be rewritten. One that didn't is still synced, since an earlier
// run may have written it and then failed to make that last.
fn save(module: Module, book: Book) -> Bool {
  // A book with changes is written, and one without isn't. Nothing else replaces or removes a file.
  claim before rewrite(into, from) {
    into == module and identical(from, book) and book.has_changes()
  }

  claim if succeeds {
    result == book.has_changes() and result == (rewrite returned _)
  }

  claim never uses files except [files.read, io.sync, io.sync_parent, rewrite]

  {
    if book.has_changes() {
      rewrite(module, book)
    } else if io.exists(file_of(module)) {
      io.sync(file_of(module))
      io.sync_parent(file_of(module))
    }
  } catch io.Error(e) {
    fail e.reason
  }

  book.has_changes()
}

// Reads the file again under its lock, to keep what another run has written since it was opened.
fn rewrite(module: Module, book: Book) {
  claim before io.update(path, _, _, _) { path == file_of(module) }
  claim if succeeds { io.update returned _ }
  claim never uses files except [io.make_folders, io.update]

  (parent, name) = module.cut_last('/')
  io.make_folders(if name is none { "snapshots" } else { in_snapshots(parent) })
  io.update(file_of(module), current => {
    claim succeeds == is_sound(current else [])

    // A test that passed gets just what it took, if that isn't what the run began with.
    claim if succeeds {
      is_sound(result) and every test: TestName {
        if book.passed.get(test) is some(taken) and taken != book.saved.of(test) {
          saved_in(result, test) == taken
        }
      }
    }

    // Whoever wrote what the file has for a test, it stays unless this run found a difference
    // there.
    claim if succeeds {
      every test: TestName {
        saved_in(result, test) == saved_in(current else [], test)
          or (book.passed.get(test) is some(taken) and taken != book.saved.of(test))
      }
    }

    // The bytes are `render`'s, so they're sorted even if the old file wasn't.
    claim if succeeds { last snap_file.render returned bytes and result == bytes }

    snap_file.render(book.applied_to(snap_file.parse(current else [])))
  })
}

fn file_of(module: Module) -> Path { in_snapshots("{module}.snap") }

fn in_snapshots(below: Str) -> Path {
  folder: Path = "snapshots"
  folder.inside(below) else panic("a Module is a plain relative path")
}
