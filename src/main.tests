// These tests run the real main on a simulated machine.
import server/scenarios { CommandResult, check_all_or_nothing, read_file, run_command }

const pages = "page\n72.0 96.0 H\n79.2 96.0 i\npage\npage\n-3.5 0.0 é\n"

fn with_tool(scene: fn()) {
  scenarios.run(
    main,
    autostart: false,
    files: [
      ("book", pages),
      ("bad", "page\n1 2\n"),
      ("old", "PGP keep me"),
      ("old_list", "keep me"),
    ],
    scene,
  )
}

fn failure(exit_code: Int, message: Str) -> CommandResult {
  CommandResult { exit_code, stderr: "pagepress: {message}\n" }
}

// Compresses a list to the file `packed`, and expects this text and the same list from that.
fn expect_text(listed: [u8], text: Str) {
  expect run_command("compress - packed", input: listed.utf8_lossy()) == CommandResult {}
  expect run_command("text packed") == CommandResult { stdout: text }
  expect run_command("decompress packed -") == CommandResult { stdout: listed.utf8_lossy() }
}

test "a book comes back through files or through the standard streams" with scenarios {
  with_tool(() => {
    expect run_command("compress book packed") == CommandResult {}
    expect run_command("decompress packed restored") == CommandResult {}
    expect read_file("restored") == pages

    expect run_command("compress - piped", input: pages) == CommandResult {}
    expect run_command("decompress piped -") == CommandResult { stdout: pages }
  })
}

test "inspect and text show what was recovered" with scenarios {
  with_tool(() => {
    _ = run_command("compress book packed")
    expect run_command("text packed") == CommandResult { stdout: "Hi\n\u{c}\u{c}é\n\u{c}" }
    expect run_command("inspect packed").stdout.starts_with("pages: 3\nlines: 2\nletters: 3\n")
    expect run_command(each("text book", "inspect book"))
      == failure(1, "this isn't a compressed book")
  })
}

const cloud_pages: [u8] = embed "../examples/short/cloud.pages"
const imprint_pages: [u8] = embed "../examples/short/imprint.pages"
const stream_pages: [u8] = embed "../examples/short/stream.pages"
const dark_pages: [u8] = embed "../examples/short/dark.pages"

// Each is in another type, and has letters that are only ever last in a word, or never are.
test "text prints the words of a few lines as they were set" with scenarios {
  (listed, text) = each(
    (
      cloud_pages,
      """
        I wandered lonely as a cloud
        That floats on high o'er vales and hills,
        When all at once I saw a crowd,
        A host, of golden daffodils;
        """,
    ),
    (
      imprint_pages,
      """
        This edition was set in 1987 and
        printed in 1988 on a hand press
        as the last of 10 small books
        """,
    ),
    (
      stream_pages,
      """
        In a field by the river my love did stand,
        And on my leaning shoulder she laid her hand.
        """,
    ),
    (
      dark_pages,
      """
        The woods are lovely, dark and deep,
        But I have promises to keep,
        And miles to go before I sleep,
        """,
    ),
  )

  with_tool(() => expect_text(listed, "{text}\n\u{c}"))
}

test "inspect shows a letter's width without the space" with scenarios {
  with_tool(() => {
    _ = run_command("compress - packed", input: cloud_pages.utf8_lossy())
    expect run_command("inspect packed").stdout.lines().has(each("  A 7.220", "  I 3.330"))
  })
}

// An earlier pagepress wrote this, so never write it again.
const cloud_packed: [u8] = embed "../examples/short/cloud.packed"

test "an archive that's already written keeps the text that it has" with scenarios {
  with_tool(() => {
    scenarios.write_file("packed", cloud_packed)
    expect run_command("text packed").stdout.starts_with("Iwandered lonelyas a cloud\n")
    expect run_command("decompress packed -") == CommandResult { stdout: cloud_pages.utf8_lossy() }
  })
}

const tenths_pages: [u8] = embed "../examples/short/tenths.pages"

test "inspect reports a book with needless zeros in the list's own places" with scenarios {
  stdout = """
    pages: 1
    lines: 3
    letters: 26
    line spacing: 12.300000
    word space: 2.500000
    justified lines: 0
    centered lines: 0
    flush right lines: 0
    letterspaced lines: 0
    hand adjustments: 0
    bytes: 50
      text: 22
      widths and spacing: 8
      pair rules: 1
      corrections: 3
      line positions: 6
      header and checksum: 10
    widths: 3
      e 4.400000
      n 5.000000
      o 5.100000
    pair rules: 0

    """

  with_tool(() => {
    expect run_command("compress - packed", input: tenths_pages.utf8_lossy()) == CommandResult {}
    expect run_command("inspect packed") == CommandResult { stdout }
  })
}

const tide = """
  The tide goes out. The boats lean over
  on the mud. We walk along the wall
  to take the air. The weed lies waiting
  and the water turns. The boats wait
  all along the harbour to go out again.

  """

const stars_pages: [u8] = embed "../examples/shapes/stars.pages"

test "spaced stars under a poem are a line of their own" with scenarios {
  with_tool(() => expect_text(stars_pages, "{tide}\n***\n\u{c}"))
}

const contents_pages: [u8] = embed "../examples/shapes/contents.pages"

test "a contents page leaves the words alone, there and in the poem" with scenarios {
  entries = [("The tide goes out", 26), ("We walk along the wall", 23), ("The water turns", 26)]
  contents = entries.map(((title, dots)) => title + " .".repeat(dots) + "\n").join("")
  with_tool(() => expect_text(contents_pages, "{tide}\u{c}{contents}\u{c}"))
}

const grid_pages: [u8] = embed "../examples/shapes/grid.pages"

test "a grid of letters leaves the spaces in another poem" with scenarios {
  grid = "s i l e n c e s i l e n c e\n".repeat(14)
  with_tool(() => expect_text(grid_pages, "{tide}\u{c}{grid}\u{c}"))
}

const mixed_pages: [u8] = embed "../examples/shapes/mixed.pages"

test "a letter that touches a leader begins a word, and a grid's I doesn't keep a poem's I wide"
    with scenarios {
  poem = """
    I wandered lonely as a cloud
    and on the wall we wait.... and look
    as all the boats lean on the sand
    and I saw the tide was slow to turn

    """

  grid = "I s o l a t e d\n".repeat(3)
  with_tool(() => expect_text(mixed_pages, "{poem}\u{c}{grid}\u{c}"))
}

const shepherd_pages: [u8] = embed "../examples/types/shepherd.pages"

test "a large title, a small epigraph and justified lines with italics all have their words"
    with scenarios {
  marked = """
    \{title}The Shepherd and the Sheep

    \{epigraph}for he hears the lambs, and he hears the ewes reply

    \{plain}How sweet is the shepherd's sweet lot!
    From the morn to the evening he strays;
    He shall follow his sheep \{italic}all the day\{plain},
    And his tongue shall be filled with praise.

    \{italic}For he hears the lambs and their innocent call,
    And he hears the ewes and their tender reply;
    \{plain}He is watchful while they are in peace,
    For they know when their shepherd is nigh.
    \u{c}\{title}Notes on the Shepherd

    \{plain}The shepherd is never \{italic}un\{plain}watchful in this song,
    and he follows where the sheep lead him. He
    is \{italic}the shepherd at rest \{plain}in the evening, and his
    praise is for the flock that he hears all the day.
    \u{c}
    """

  var unmarked = copy marked
  for name in ["title", "epigraph", "plain", "italic"] {
    unmarked = unmarked.replace("\{{name}}", "")
  }

  with_tool(() => {
    expect_text(shepherd_pages, unmarked)
    expect run_command("text --types packed") == CommandResult { stdout: marked }
  })
}

const loose_pages: [u8] = embed "../examples/types/loose.pages"

test "type lines come back only where a letter changes type" with scenarios {
  with_tool(() => {
    expect run_command("compress - packed", input: loose_pages.utf8_lossy()) == CommandResult {}
    stdout = """
      page
      type title
      10 10 A
      10 22 B
      type plain
      10 34 \{
      page
      page
      type Italic_10.5-pt
      10 10 C
      type italic_10.5-pt
      10 22 D
      page
      10 10 }
      type No123456789o123456789o123456789abcdefghi
      10 22 E

      """
    expect run_command("decompress packed -") == CommandResult { stdout }
  })
}

test "text --types marks where a letter changes type" with scenarios {
  with_tool(() => {
    _ = run_command("compress - packed", input: loose_pages.utf8_lossy())
    stdout =
      "\{title}A\nB\n\{plain}\{\{\n\u{c}\u{c}\{Italic_10.5-pt}C\n\{italic_10.5-pt}D\n\u{c}}\n"
        + "\{No123456789o123456789o123456789abcdefghi}E\n\u{c}"
    expect run_command("text --types packed") == CommandResult { stdout }
    expect run_command("text packed").stdout == "A\nB\n\{\n\u{c}\u{c}C\nD\n\u{c}}\nE\n\u{c}"
  })
}

test "a plain book has no marks, but its braces are still doubled" with scenarios {
  with_tool(() => {
    _ = run_command("compress - packed", input: "page\n1 2 \{\n")
    expect run_command("text --types packed") == CommandResult { stdout: "\{\{\n\u{c}" }
  })
}

test "a bad type line is refused with its number" with scenarios {
  name = "No123456789o123456789o123456789abcdefghi"
  (input, number) = each(
    ("type title\npage\n10 10 A\ntype Times Italic\n10 22 B\n", 4),
    ("page\ntype {name}\n10 10 A\n10 22 B\ntype {name}j\n", 5),
  )

  with_tool(() => {
    expect run_command("compress - -", input)
      == failure(1, "line {number}: {book.Problem.bad_type.message}")
  })
}

test "an archive that was cut short is refused as damaged" with scenarios {
  with_tool(() => {
    expect run_command("decompress - -", input: "PGP\u{1}cut short")
      == failure(1, "the compressed book is damaged or incomplete")
  })
}

test "a run that fails says why, and leaves the files as they were" with scenarios {
  with_tool(() => {
    expect run_command("compress bad old")
      == failure(1, "line 2: expected `page`, `type NAME` or `X Y LETTER`")
    expect run_command("decompress book old_list") == failure(1, "this isn't a compressed book")
    expect run_command("compress nothing old") == failure(2, "\"nothing\": no such file or folder")
    expect run_command("compress book ./book") == failure(2, "the output would replace the input")
    expect run_command("compress book no/out").exit_code == 3
    expect run_command("compress book").exit_code == 2
    expect read_file("old") == "PGP keep me" and read_file("old_list") == "keep me"
    expect read_file("book") == pages
  })
}

test "whatever happens to the machine, a compressed book is the old one or the new one"
    with scenarios {
  with_tool(() => check_all_or_nothing("compress book old"))
}

test "whatever happens to the machine, a decompressed list is the old one or the new one"
    with scenarios {
  with_tool(() => {
    _ = run_command("compress book packed")
    check_all_or_nothing("decompress packed old_list")
  })
}

const first_edition = """
  page
  type title
  72.000 85.000 O
  82.892 85.000 d
  90.676 85.000 e
  type plain
  72.000 111.000 s
  75.890 111.000 o
  type italic
  72.000 124.000 o
  77.000 124.000 n

  """

const added_pages = """
  page
  72 85 I
  75.33 85.0 f
  page

  type title
  page
  72.0000 85.0000 A
  82.1080 85.0000 h
  type note
  -0.5 700 *

  """

const second_edition = """
  {first_edition}page
  type plain
  72.000 85.000 I
  75.330 85.000 f
  page
  page
  type title
  72.000 85.000 A
  82.108 85.000 h
  type note
  -0.500 700.000 *

  """

// Adds the archive `first` and the list `more`, which the scene has to leave as they were.
fn with_first_edition(scene: fn()) {
  with_tool(() => {
    expect run_command("compress - first", input: first_edition) == CommandResult {}
    scenarios.write_file("more", added_pages)
    packed = scenarios.read_file_bytes("first")
    scene()
    expect scenarios.read_file_bytes("first") == packed and read_file("more") == added_pages
  })
}

test "append makes the archive that compress makes from the longer list" with scenarios {
  with_first_edition(() => {
    command = each("append first more second", "append first - second")
    expect run_command(command, input: added_pages) == CommandResult {}
    expect run_command("decompress second -") == CommandResult { stdout: second_edition }
    expect run_command("compress - whole", input: second_edition) == CommandResult {}
    expect scenarios.read_file_bytes("second") == scenarios.read_file_bytes("whole")
  })
}

test "appending nothing to an earlier pagepress's archive gives the one that compress makes"
    with scenarios {
  with_tool(() => {
    scenarios.write_file("packed", cloud_packed)
    expect run_command("append packed - longer") == CommandResult {}
    expect run_command("compress - whole", input: cloud_pages.utf8_lossy()) == CommandResult {}
    expect scenarios.read_file_bytes("longer") == scenarios.read_file_bytes("whole")
  })
}

test "append goes by the list's own places, even if they were all zeros" with scenarios {
  with_tool(() => {
    _ = run_command("compress - packed", input: "page\n70.000 90.000 a\n")
    expect run_command("append packed - longer", input: "page\n72.125 96 b\n") == CommandResult {}
    expect run_command("decompress longer -").stdout
      == "page\n70.000 90.000 a\npage\n72.125 96.000 b\n"
  })
}

test "append may use all of a list's places, and no more, though most were zeros" with scenarios {
  with_tool(() => {
    _ = run_command("compress - packed", input: tenths_pages.utf8_lossy())
    expect run_command("append packed - longer", input: "page\n72.125 96 a\n77.0000005 96 b\n")
      == failure(1, "line 3: {book.Problem.too_exact.message}")

    input = "page\ntype note\n72.125 96 a\n77.0000010 96 b\n"
    expect run_command("append packed - longer", input) == CommandResult {}
    added = "page\ntype note\n72.125000 96.000000 a\n77.000001 96.000000 b\n"
    expect run_command("decompress longer -")
      == CommandResult { stdout: tenths_pages.utf8_lossy() + added }
  })
}

test "an append that fails says why, and leaves the files as they were" with scenarios {
  with_first_edition(() => {
    expect run_command("append first - old", input: "type title\n\n72.000 137.000 x\n")
      == failure(1, "line 3: expected `page` before the first letter")
    expect run_command("append first - old", input: "page\n72.0005 137 x\n")
      == failure(1, "line 2: a coordinate needs more decimal places than the archive's book has")
    expect run_command("append book more old") == failure(1, "this isn't a compressed book")
    for command in ["append nothing more old", "append first nothing old"] {
      expect run_command(command) == failure(2, "\"nothing\": no such file or folder")
    }

    for command in ["append first more first", "append first more more"] {
      expect run_command(command) == failure(2, "the output would replace the input")
    }

    expect run_command("append - - old")
      == failure(2, "ARCHIVE and BOOK can't both be standard input")
    expect run_command("append first more").exit_code == 2
    expect run_command("append first more no/out").exit_code == 3
    expect read_file("old") == "PGP keep me"
  })
}

test "whatever happens to the machine, an appended archive is the old one or the new one"
    with scenarios {
  with_first_edition(() => check_all_or_nothing("append first more old"))
}

test "a forgotten OUTPUT doesn't destroy a list or an archive" with scenarios {
  with_first_edition(() => {
    _ = run_command("compress book packed")
    for command in ["append first book more", "compress book more"] {
      expect run_command(command)
        == failure(2, "the output would replace a file that isn't a compressed book")
    }

    expect run_command("decompress packed first")
      == failure(2, "the output would replace a compressed book")
  })
}

// The start of a header, and then anything at all.
data Existing { header_bytes: Int where 0 <= it <= 3, rest: List<u8> }

test "whatever an output holds, it's only replaced if it's empty or of the same kind" (
  existing: Existing,
) with scenarios {
  held = concat(["PGP".bytes[..existing.header_bytes], existing.rest])
  (command, writes_archive) =
    each(("compress book", true), ("append first more", true), ("decompress first", false))

  with_first_edition(() => {
    scenarios.write_file("out", held)
    result = run_command("{command} out")
    if held.is_empty() or held.starts_with("PGP") == writes_archive {
      expect result == CommandResult {} and run_command("{command} new") == CommandResult {}
      expect scenarios.read_file_bytes("out") == scenarios.read_file_bytes("new")
    } else {
      expect result.exit_code == 2 and result.stderr.contains("would replace")
      expect scenarios.read_file_bytes("out") == held
    }
  })
}
