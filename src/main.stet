// pagepress: the command line, and all of the reading and writing of files.
//
// It exits with 1 if the input is refused, with 2 for a wrong command line or an input that can't
// be read, and with 3 if the output can't be written.
import cli
import io
import system
import ./archive
import ./book
import ./coder
import ./framing
import ./report

// Compresses pages of positioned letters. A file can be -, for standard input or output.
type Command =
  | compress(book: cli.FileOrDash, output: cli.FileOrDash)       // compress a list of letters
  | decompress(archive: cli.FileOrDash, output: cli.FileOrDash)  // get the list of letters back
  // write an archive with BOOK's pages after ARCHIVE's
  | append(archive: cli.FileOrDash, book: cli.FileOrDash, output: cli.FileOrDash)
  | inspect(archive: cli.FileOrDash)  // show the rules that were found, and what each part costs
  | text(archive: cli.FileOrDash, TextOptions)  // print the recovered text

data TextOptions {
  types: Bool,  // print {NAME} where the type changes, and {{ for the book's own {
}

Command is cli.Cli

data Failure { exit_code: u8, message: Text }

// What a command writes. It may only replace a file of its own kind.
table Kind | other: Str {
  packed   | "a file that isn't a compressed book"
  readable | "a compressed book"
}

// Files change in just one way, which replaces a whole file in one step.
claim never uses files except [files.read, io.save_or_print]

fn run(command: Command) fails Failure {
  // A run that's refused has written nothing, and one that succeeds has written its output.
  claim if fails failure { failure.exit_code == 3 or io.save_or_print never called }
  claim if succeeds { io.save_or_print returned _ }
  claim io.save_or_print.calls.size <= 1

  // The output was found not to be an input.
  claim before io.save_or_print(target, _) { last is_same_file(_, target) returned false }
  claim before io.save_or_print(target, _) {
    if command is :append(packed, listed, _) {
      is_same_file(packed.path(), target) returned false
        and is_same_file(listed.path(), target) returned false
    }
  }

  // Nor is it of the other kind than what's written.
  claim before io.save_or_print(target, _) {
    if command is :compress(_, _) | :append(_, _, _) {
      holds_other_kind(target, :packed) returned false
    } else {
      holds_other_kind(target, :readable) returned false
    }
  }

  // An archive that's written has passed its check.
  claim before io.save_or_print(_, _) {
    command is not :compress(_, _) | :append(_, _, _) or archive.compress returned _
  }

  match command {
    :compress(input, output) => convert(input, output.path(), :packed, bytes => compress(bytes))
    :decompress(input, output) =>
      convert(input, output.path(), :readable, bytes => decompress(bytes))
    :append(packed, listed, output) => {
      if packed.path() is none and listed.path() is none {
        fail Failure { exit_code: 2, message: "ARCHIVE and BOOK can't both be standard input" }
      }

      earlier = read_input(packed, output.path())
      convert(listed, output.path(), :packed, bytes => append(earlier, bytes))
    }
    :inspect(input) =>
      convert(input, none, :readable, bytes => report.of(open(bytes), bytes.size).into_bytes())
    :text(input, options) => convert(
      input,
      none,
      :readable,
      bytes => open(bytes).layout.text(shows_types: options.types).into_bytes(),
    )
  }
}

fn compress(input: [u8]) -> List<u8> fails Failure {
  // The book that's checked is the one that the input lists.
  claim if succeeds {
    book.parse(input) returns listed
      and book.lists(input, listed)
      and archive.gives_back(result, listed)
  }

  pages = book.parse(input) catch bad { fail refused_line(bad) }
  archive.compress(pages)
}

fn append(packed: [u8], listed: [u8]) -> List<u8> fails Failure {
  // The book that's checked is the archive's, followed by the pages that are listed.
  claim if succeeds {
    archive.decompress(packed) returns first
      and archive.decompress(result) returns second
      and second.is_joined_from(first, listed)
  }

  // The earlier pages come back byte for byte as they did.
  claim if succeeds {
    archive.decompress(packed) returns first
      and archive.decompress(result) returns second
      and second.to_text().starts_with(first.to_text())
  }

  earlier = archive.decompress(packed) catch refusal { fail refused(refusal) }
  spec was = earlier
  longer = earlier.appended(listed) catch bad { fail refused_line(bad) }
  proof book.keeps_earlier_text(was, longer, listed)
  archive.compress(longer)
}

fn decompress(input: [u8]) -> List<u8> fails Failure {
  claim if succeeds {
    archive.decompress(input) returns restored and book.lists(result, restored)
  }

  claim never panics except [coder.count_byte]

  pages = archive.decompress(input) catch refusal { fail refused(refusal) }
  pages.to_text().into_bytes()
}

fn open(input: [u8]) -> archive.Contents fails Failure {
  archive.read(input) catch refusal { fail refused(refusal) }
}

fn refused(refusal: framing.Refusal) -> Failure {
  Failure { exit_code: 1, message: refusal.message }
}

fn refused_line(bad: book.BadLine) -> Failure {
  Failure { exit_code: 1, message: "line {bad.number}: {bad.problem.message}" }
}

// Nothing is written until the whole result is ready, and then a file is replaced in one step.
fn convert(
  input: cli.FileOrDash,
  output: Path?,
  kind: Kind,
  make: fn([u8]) -> List<u8> fails Failure,
) fails Failure {
  bytes = read_input(input, output)
  is_other_kind = holds_other_kind(output, kind) catch e { fail write_failed(e) }
  if is_other_kind {
    fail Failure { exit_code: 2, message: "the output would replace {kind.other}" }
  }

  made = make(bytes)
  io.save_or_print(output, add => add(made)) catch e { fail write_failed(e) }
}

// Refuses an input that the output would replace.
fn read_input(input: cli.FileOrDash, output: Path?) -> List<u8> fails Failure {
  bytes = io.reader_or_stdin(input.path()).read_all() catch e {
    fail Failure { exit_code: 2, message: "{e}" }
  }

  is_same = is_same_file(input.path(), output) catch e { fail write_failed(e) }
  if is_same {
    fail Failure { exit_code: 2, message: "the output would replace the input" }
  }

  bytes
}

// A standard stream may have been redirected to a file, as in `compress - book < book`. A terminal
// or a socket can be both the input and the output, since writing to it destroys nothing.
fn is_same_file(input: Path?, output: Path?) -> Bool fails io.Error {
  source = io.stat(input else "/dev/stdin") else return false
  target = io.stat(output else "/dev/stdout") else return false
  source.kind is :file and source.is_same_file(target)
}

// Only an ordinary file is read, since reading from a pipe or a device could wait or take its data.
fn holds_other_kind(output: Path?, kind: Kind) -> Bool fails io.Error {
  path = output else return false
  target = io.stat(path) else return false
  if target.kind is not :file or target.size == 0 { return false }
  is_packed =
    io.open(path).read_exact(0, framing.magic.size) is some(start) and start == framing.magic
  is_packed != (kind is :packed)
}

fn write_failed(error: io.Error) -> Failure { Failure { exit_code: 3, message: "{error}" } }

fn main() -> u8 {
  command = cli.read<Command>("pagepress") catch e { return cli.report(e) }
  run(command) catch failure {
    return io.report(failure.exit_code, "pagepress: {system.unquoted_line(failure.message)}")
  }

  0
}
