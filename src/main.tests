// These tests run the real main on a simulated machine. The helpers come first, then the tests of
// check, rewrite and compare, and last those of what the commands share.
import server/scenarios {
  CommandResult, check_all_or_nothing, check_concurrent, read_file, run_command, start_command,
  write_file,
}
import ./samples { file_of }

const sample_files = [
  ("full", "coordinate real general; 3 3 3; 1 2 .50; 2 1 5e-1; 1 3 0"),
  ("half", "coordinate real symmetric; 3 3 1; 2 1 0.5"),
  ("upper", "coordinate real symmetric; 3 3 1; 1 2 0.5"),
  ("short", "coordinate real symmetric; 3 3 2; 2 1 0.5"),
  ("twice", "coordinate real symmetric; 3 3 2; 2 1 0.2; 2 1 0.3"),
]

fn with_tool(scene: fn()) {
  scenarios.run(main, autostart: false, () => {
    for (name, lines) in sample_files { write_matrix(name, lines) }
    scene()
  })
}

// Saves a file, given in the short form that `file_of` reads.
fn write_matrix(name: Str, lines: Str) { write_file(name, file_of(lines)) }

fn half_with(value: Str) -> Text { file_of("coordinate real symmetric; 3 3 1; 2 1 {value}") }

fn portable_file(lines: Str) -> Text { file_of("coordinate real general; {lines}") }

fn trouble(message: Str) -> CommandResult {
  CommandResult { exit_code: 2, stderr: "mtx: {message}\n" }
}

fn different(how: Str) -> CommandResult {
  CommandResult { exit_code: 1, stdout: "different matrices: {how}\n" }
}

fn expect_refusal(command: Str, option: Str) {
  refused = run_command(command)
  expect refused.exit_code == 2 and refused.stdout == ""
  expect refused.stderr.lines()[0].contains(option)
}

fn expect_portable(lines: Str, expected: Str, flags: Str = "") {
  write_matrix("a.mtx", lines)
  expect run_command("rewrite a.mtx --portable {flags}")
    == CommandResult { stdout: portable_file(expected) }
}

// --- check ---

test "check describes a sound file" with scenarios {
  expected = """
    full: ok
      header:        coordinate real general
      size:          3 x 3
      listed:        3 entries, 0 duplicates
      expanded:      3 entries, 1 stored zero
      symmetry:      symmetric
      compact form:  coordinate real general, 3 entries
      without zeros: coordinate real symmetric, 1 entry

    """
  with_tool(() => {
    expect run_command("check full") == CommandResult { stdout: expected }
  })
}

test "check counts a skew-symmetric array's diagonal as stored zeros" with scenarios {
  expected = """
    a.mtx: ok
      header:        array real skew-symmetric
      size:          3 x 3
      listed:        3 entries, 0 duplicates
      expanded:      9 entries, 5 stored zeros
      symmetry:      skew-symmetric
      compact form:  array real skew-symmetric, 3 entries
      without zeros: coordinate real skew-symmetric, 2 entries

    """
  with_tool(() => {
    write_matrix("a.mtx", "array real skew-symmetric; 3 3; 1.5; 0; -2")
    expect run_command("check a.mtx") == CommandResult { stdout: expected }
  })
}

test "check says why a matrix is general" with scenarios {
  with_tool(() => {
    expect run_command("check -", input: file_of("array real general; 2 2; 1; 2; 3; 4")).stdout
      .contains(" general, as (2, 1) is 2 but (1, 2) is 3\n")
    expect run_command("check -", input: file_of("array real general; 2 2; 1; 2; -2; 0")).stdout
      .contains(" general, as (2, 1) is 2 but (1, 2) is -2, while (1, 1) is 1\n")
    mixed = file_of("coordinate real general; 3 3 4; 2 1 2; 1 2 -2; 3 1 5; 1 3 5")
    expect run_command("check -", input: mixed).stdout
      .contains(" is -2, while (3, 1) and (1, 3) are both 5\n")
    expect run_command("check -", input: file_of("array real general; 1 2; 1; 2")).stdout
      .contains(" general, as it isn't square\n")
  })
}

test "check doesn't blame a sound pair of a matrix that's nearly Hermitian" with scenarios {
  input = file_of("coordinate complex general; 3 3 4; 2 1 1 2; 1 2 1 -2; 3 2 5 1; 2 3 5.1 -1")
  with_tool(() => {
    expect run_command("check -", input: input).stdout
      .contains(" general, as (3, 2) is 5+1i but (2, 3) is 5.1-1i\n")
  })
}

test "check carries on past a bad file, and exits with the worst code" with scenarios {
  with_tool(() => {
    checked = run_command("check nothing twice upper half")
    expect checked.exit_code == 2 and checked.stderr == "mtx: nothing: no such file or folder\n"
    expect checked.stdout.lines().filter(line => not line.starts_with(" ")) == [
      "twice: can't be read: line 4: (2, 1) is listed again, so choose a policy with --duplicates",
      "upper: misdescribed",
      "half: ok",
    ]
    expect run_command("check {each("twice", "upper")} half").exit_code == 1
    expect run_command("check").exit_code == 2
  })
}

test "check doesn't read standard input twice" with scenarios {
  with_tool(() => {
    expect run_command("check - -", input: half_with("1"))
      == trouble("only one of the files can be standard input")
  })
}

test "a file's report doesn't depend on what's checked with it" with scenarios {
  operands = ["-", "half", "short", "nothing"]
  names = [each(operands), each(operands), each(operands)]
  with_tool(() => {
    together = run_command("check {names.join(" ")}", input: half_with("1"))
    if names.count(name => name == "-") > 1 {
      expect together == trouble("only one of the files can be standard input")
      return
    }

    var expected = CommandResult {}
    for name in names {
      alone = run_command("check {name}", input: half_with("1"))
      expected.exit_code = max(expected.exit_code, alone.exit_code)
      expected.stdout += alone.stdout
      expected.stderr += alone.stderr
    }

    expect together == expected
  })
}

// --- check, on a wrong header ---

test "check lists each flaw, and finds the true symmetry behind a wrong header" with scenarios {
  input = file_of("coordinate integer symmetric; 2 2 4; 2 1 0.25; 2 1 0.25; 1 2 -0.5")
  expected = """
    -: misdescribed, and needs --repair
      problem:       the header says integer, but the value on line 3 isn't written as one
      problem:       the header says 4 entries, but the file lists 3
      problem:       the header says symmetric, but line 5 lists (1, 2), which isn't below the diagonal
      problem:       the header says symmetric, but (2, 1) disagrees with (1, 2)
      header:        coordinate integer symmetric
      size:          2 x 2
      listed:        3 entries, 1 duplicate
      expanded:      2 entries, 0 stored zeros
      symmetry:      skew-symmetric
      compact form:  coordinate real skew-symmetric, 1 entry

    """
  with_tool(() => {
    expect run_command("check - --duplicates sum", input: input)
      == CommandResult { exit_code: 1, stdout: expected }
  })
}

test "a Hermitian header on a matrix that isn't square gets no word on its field" with scenarios {
  expected = """
    a.mtx: misdescribed, and needs --repair
      problem:       the header says array, but the size line is in coordinate form
      problem:       the header says hermitian, but a 2 x 3 matrix isn't square
      problem:       the header says integer, but the value on line 3 isn't written as one
      problem:       the header says 3 entries, but the file lists 2
      header:        array integer hermitian
      size:          2 x 3
      listed:        2 entries, 0 duplicates
      expanded:      2 entries, 0 stored zeros
      symmetry:      general, as it isn't square
      compact form:  coordinate real general, 2 entries

    """
  with_tool(() => {
    write_matrix("a.mtx", "array integer hermitian; 2 3 3; 1 1 2.5; 2 3 1")
    expect run_command("check a.mtx") == CommandResult { exit_code: 1, stdout: expected }
  })
}

test "a bad diagonal doesn't hide that both triangles are used" with scenarios {
  expected = """
    a.mtx: misdescribed, and needs --repair
      problem:       the header says skew-symmetric, but line 3 lists (1, 1), which isn't below the diagonal
      problem:       the header says skew-symmetric, but the value at (1, 1) rules that out
      problem:       the header says skew-symmetric, but the file uses both triangles, and lists (2, 1) without its mirror
      header:        coordinate real skew-symmetric
      size:          3 x 3
      listed:        3 entries, 0 duplicates
      expanded:      5 entries, 0 stored zeros
      symmetry:      general, as (2, 1) is 1 but (1, 2) is -1, while (1, 1) is 5
      compact form:  coordinate integer general, 5 entries

    """
  with_tool(() => {
    write_matrix("a.mtx", "coordinate real skew-symmetric; 3 3 3; 1 1 5; 2 1 1; 1 3 2")
    expect run_command("check a.mtx") == CommandResult { exit_code: 1, stdout: expected }
  })
}

test "a pair that disagrees doesn't hide a bad diagonal" with scenarios {
  lines = "coordinate real skew-symmetric; 3 3 6; 2 1 1; 1 2 3; 3 1 4; 3 1 2; 3 2 0; 3 3 7"
  expected = """
    a.mtx: misdescribed, and needs --repair
      problem:       the header says skew-symmetric, but line 4 lists (1, 2), which isn't below the diagonal
      problem:       the header says skew-symmetric, but (2, 1) disagrees with (1, 2), so 2 mirrors are left out
      problem:       the header says skew-symmetric, but the value at (3, 3) rules that out
      header:        coordinate real skew-symmetric
      size:          3 x 3
      listed:        6 entries, 1 duplicate
      expanded:      5 entries, 1 stored zero
      symmetry:      general, as (2, 1) is 1 but (1, 2) is 3
      compact form:  coordinate integer general, 5 entries
      without zeros: coordinate integer general, 4 entries

    """
  with_tool(() => {
    write_matrix("a.mtx", lines)
    expect run_command("check a.mtx --duplicates sum")
      == CommandResult { exit_code: 1, stdout: expected }
  })
}

test "the count of mirrors takes in zeros but not duplicates, and has no commas" with scenarios {
  var lines = "coordinate real symmetric; 1202 1202 1203; 2 1 1; 1 2 2; 3 1 0"
  for row in 3..=1202 { lines.add("; {row} 1 0") }
  with_tool(() => {
    expect run_command("check - --duplicates equal", input: file_of(lines)).stdout
      .contains(" but (2, 1) disagrees with (1, 2), so 1200 mirrors are left out\n")
  })
}

test "halves are paired once their duplicates are added up" with scenarios {
  lines = "coordinate real symmetric; 3 3 6; 1 1 4; 2 1 0.5; 2 1 1; 1 2 1.5; 3 1 2; 1 3 2"
  expected = """
    a.mtx: misdescribed
      problem:       the header says symmetric, but line 6 lists (1, 2), which isn't below the diagonal
      problem:       the header says symmetric, but both halves of 2 pairs are listed, and sum counts each pair once
      header:        coordinate real symmetric
      size:          3 x 3
      listed:        6 entries, 1 duplicate
      expanded:      5 entries, 0 stored zeros
      symmetry:      symmetric
      compact form:  coordinate real symmetric, 3 entries

    """
  with_tool(() => {
    write_matrix("a.mtx", lines)
    expect run_command("check a.mtx --duplicates sum")
      == CommandResult { exit_code: 1, stdout: expected }
  })
}

test "the count of pairs takes in zeros, and has no commas" with scenarios {
  var lines = "coordinate real skew-symmetric; 1201 1201 2400"
  for row in 2..=1201 { lines.add("; {row} 1 0; 1 {row} 0") }
  with_tool(() => {
    expect run_command("check - --duplicates sum", input: file_of(lines)).stdout
      .contains(" but both halves of 1200 pairs are listed, and sum counts each pair once\n")
  })
}

test "sum has nothing to say of a pattern's halves" with scenarios {
  expected = """
    a.mtx: misdescribed
      problem:       the header says symmetric, but line 4 lists (1, 2), which isn't below the diagonal
      header:        coordinate pattern symmetric
      size:          3 x 3
      listed:        4 entries, 1 duplicate
      expanded:      3 entries, 0 stored zeros
      symmetry:      symmetric
      compact form:  coordinate pattern symmetric, 2 entries

    """
  with_tool(() => {
    write_matrix("a.mtx", "coordinate pattern symmetric; 3 3 4; 2 1; 1 2; 2 1; 3 3")
    expect run_command("check a.mtx --duplicates sum")
      == CommandResult { exit_code: 1, stdout: expected }
  })
}

// --- check, under a tolerance ---

test "check lists the pairs that are beyond a tolerance" with scenarios {
  lines = "coordinate real general; 4 4 12; 1 1 4; 2 1 0.1; 1 2 0.10000000000000001; "
    + "3 1 2; 1 3 2.5; 2 2 4; 4 1 5e-16; 1 4 -6e-16; 3 2 -1; 2 3 -1; 3 4 7; 4 4 4"
  expected = """
    k.mtx: ok
      header:        coordinate real general
      size:          4 x 4
      listed:        12 entries, 0 duplicates
      expanded:      12 entries, 0 stored zeros
      symmetry:      general, as (2, 1) is 0.1 but (1, 2) is 0.10000000000000001
      nearest:       symmetric, 4 pairs differ, 2 beyond tolerance
        (4, 3) is 0 but (3, 4) is 7
        (3, 1) is 2 but (1, 3) is 2.5
      compact form:  coordinate real general, 12 entries

    """
  with_tool(() => {
    write_matrix("k.mtx", lines)
    expect run_command("check k.mtx --rel-tol 1e-12 --abs-tol 1e-13")
      == CommandResult { stdout: expected }
  })
}

test "check finds the nearest symmetry of each square, general matrix of values" with scenarios {
  hermitian = "coordinate complex general; 2 2 4; 1 1 4 1e-17; 2 1 1 2; "
    + "1 2 1 -2.0000000000000004; 2 2 3 0"
  skew = "coordinate real general; 4 4 10; 2 1 1; 1 2 -1; 3 1 2; 1 3 -2; 4 1 3; "
    + "1 4 -3; 3 2 0.25; 2 3 0.25; 2 2 0.3; 4 4 5e-13"
  expected = """
    herm.mtx: ok
      header:        coordinate complex general
      size:          2 x 2
      listed:        4 entries, 0 duplicates
      expanded:      4 entries, 0 stored zeros
      symmetry:      general, as (2, 1) is 1+2i but (1, 2) is 1-2.0000000000000004i
      nearest:       hermitian, 2 pairs differ, 0 beyond tolerance
      compact form:  array complex general, 4 entries
    skew.mtx: ok
      header:        coordinate real general
      size:          4 x 4
      listed:        10 entries, 0 duplicates
      expanded:      10 entries, 0 stored zeros
      symmetry:      general, as (2, 1) is 1 but (1, 2) is -1, while (2, 2) is 0.3
      nearest:       skew-symmetric, 3 pairs differ, 2 beyond tolerance
        (2, 2) is 0.3
        (3, 2) and (2, 3) are both 0.25
      compact form:  coordinate real general, 10 entries
    sym.mtx: ok
      header:        coordinate real symmetric
      size:          2 x 2
      listed:        2 entries, 0 duplicates
      expanded:      3 entries, 0 stored zeros
      symmetry:      symmetric
      compact form:  coordinate real symmetric, 2 entries
    pattern.mtx: ok
      header:        coordinate pattern general
      size:          2 x 2
      listed:        1 entry, 0 duplicates
      expanded:      1 entry, 0 stored zeros
      symmetry:      general, as (2, 1) is 1 but (1, 2) is 0
      compact form:  coordinate pattern general, 1 entry
    wide.mtx: ok
      header:        coordinate real general
      size:          2 x 3
      listed:        1 entry, 0 duplicates
      expanded:      1 entry, 0 stored zeros
      symmetry:      general, as it isn't square
      compact form:  coordinate real general, 1 entry

    """
  with_tool(() => {
    write_matrix("herm.mtx", hermitian)
    write_matrix("skew.mtx", skew)
    write_matrix("sym.mtx", "coordinate real symmetric; 2 2 2; 1 1 0.5; 2 1 1")
    write_matrix("pattern.mtx", "coordinate pattern general; 2 2 1; 2 1")
    write_matrix("wide.mtx", "coordinate real general; 2 3 1; 2 1 0.5")
    expect run_command("check herm.mtx skew.mtx sym.mtx pattern.mtx wide.mtx --abs-tol 1e-12")
      == CommandResult { stdout: expected }
  })
}

test "a tie for the nearest symmetry goes to the plainer one" with scenarios {
  (lines, expected) = each(
    ("real general; 2 2 1; 1 2 5", "symmetric, 1 pair differs, 1 beyond"),
    ("complex general; 2 2 2; 2 1 0 5; 1 2 0 -5.1", "skew-symmetric, 1 pair differs, 0 beyond"),
  )
  with_tool(() => {
    expect run_command("check - --abs-tol 1", input: file_of("coordinate {lines}")).stdout
      .contains("\n  nearest:       {expected} tolerance\n")
  })
}

test "the nearest symmetry comes before both compact forms" with scenarios {
  expected = """
    a.mtx: ok
      header:        coordinate complex general
      size:          2 x 2
      listed:        3 entries, 0 duplicates
      expanded:      3 entries, 1 stored zero
      symmetry:      general, as (2, 1) is 0+5i but (1, 2) is 0-5.1i
      nearest:       skew-symmetric, 1 pair differs, 0 beyond tolerance
      compact form:  coordinate complex general, 3 entries
      without zeros: coordinate complex general, 2 entries

    """
  with_tool(() => {
    write_matrix("a.mtx", "coordinate complex general; 2 2 3; 2 1 0 5; 1 2 0 -5.1; 2 2 0 0")
    expect run_command("check a.mtx --abs-tol 1") == CommandResult { stdout: expected }
  })
}

test "a tolerance doesn't excuse a wrong header" with scenarios {
  lines = "coordinate real symmetric; 2 2 3; 1 1 4; 2 1 0.3; 1 2 0.30000000000000004"
  expected = """
    claimed.mtx: misdescribed, and needs --repair
      problem:       the header says symmetric, but line 5 lists (1, 2), which isn't below the diagonal
      problem:       the header says symmetric, but (2, 1) disagrees with (1, 2)
      header:        coordinate real symmetric
      size:          2 x 2
      listed:        3 entries, 0 duplicates
      expanded:      3 entries, 0 stored zeros
      symmetry:      general, as (2, 1) is 0.3 but (1, 2) is 0.30000000000000004
      nearest:       symmetric, 1 pair differs, 0 beyond tolerance
      compact form:  coordinate real general, 3 entries

    """
  with_tool(() => {
    write_matrix("claimed.mtx", lines)
    expect run_command("check claimed.mtx --rel-tol 1e-15")
      == CommandResult { exit_code: 1, stdout: expected }
  })
}

// --- rewrite ---

test "rewrite keeps stored zeros unless it's asked to drop them" with scenarios {
  with_tool(() => {
    expect run_command("rewrite full") == CommandResult {
      stdout: file_of("coordinate real general; 3 3 3; 2 1 0.5; 1 2 0.5; 1 3 0"),
    }

    expect run_command("rewrite full --drop-zeros") == CommandResult { stdout: half_with("0.5") }
  })
}

test "rewrite finds a symmetry behind duplicates, Fortran's spellings and CR LF" with scenarios {
  lines = "3 3 4; 1 2 9 9; 2 1 .15D+01 -2; 1 2 1.5 0.2+001; 3 3 1000 0"
  input = file_of("coordinate complex general; % from a report; {lines}").replace("\n", "\r\n")
  with_tool(() => {
    write_file("a.mtx", input)
    expect run_command("rewrite a.mtx --duplicates last") == CommandResult {
      stdout: file_of(
        "coordinate complex hermitian; % from a report; 3 3 2; 2 1 1.5 -2; 3 3 1e3 0"
      ),
    }
  })
}

test "rewrite reads standard input, and saves to a file" with scenarios {
  with_tool(() => {
    expect run_command("rewrite - -o new", input: half_with("7.50")) == CommandResult {}
    expect read_file("new") == half_with("7.5")
  })
}

test "duplicates need a policy" with scenarios {
  with_tool(() => {
    expect run_command("rewrite twice")
      == trouble("twice: line 4: (2, 1) is listed again, so choose a policy with --duplicates")
    expect run_command("rewrite twice --duplicates sum")
      == CommandResult { stdout: half_with("0.5") }
    expect run_command("--duplicates last rewrite twice")
      == CommandResult { stdout: half_with("0.3") }
  })
}

test "a flaw that leaves doubt needs --repair, and any other is only reported" with scenarios {
  with_tool(() => {
    count = "short: the header says 2 entries, but the file lists 1"
    expect run_command("rewrite short")
      == trouble("{count}\nmtx: short: the matrix is in doubt; use --repair to go by the entries")
    expect run_command("rewrite short --repair")
      == CommandResult { stdout: half_with("0.5"), stderr: "mtx: {count}\n" }

    stray = "the header says symmetric, but line 3 lists (1, 2), which isn't below the diagonal"
    expect run_command("rewrite upper")
      == CommandResult { stdout: half_with("0.5"), stderr: "mtx: upper: {stray}\n" }
  })
}

test "a refused rewrite leaves the output file alone" with scenarios {
  with_tool(() => {
    before = read_file("full")
    expect run_command("rewrite full -o ./full")
      == trouble("--out names the input, which would be lost")
    expect run_command("rewrite nothing -o full") == trouble("nothing: no such file or folder")
    expect run_command("rewrite short -o full").exit_code == 2
    expect read_file("full") == before
  })
}

test "whatever fails, the output file is the old one or the new one" with scenarios {
  with_tool(() => check_all_or_nothing("rewrite full -o half{each("", " --portable")}"))
}

test "two commands at once act as if one ran after the other" with scenarios {
  second = each("rewrite half", "rewrite twice --duplicates first -o half")
  with_tool(() => check_concurrent("rewrite full -o half", second))
}

// --- rewrite --portable ---

test "--portable lists both triangles, after the comments" with scenarios {
  with_tool(() => {
    expect_portable(
      "coordinate real symmetric; % from the report; 3 3 4; "
        + "3 1 0.25D+01; 1 1 4.0E+00; 3 2 -0.10000000000000001; 3 3 1e-30",
      "% from the report; 3 3 6; 1 1 4; 3 1 2.5; 3 2 -0.10000000000000001; "
        + "1 3 2.5; 2 3 -0.10000000000000001; 3 3 1e-30",
    )
  })
}

test "--portable spells whole numbers as a real file does" with scenarios {
  with_tool(() => {
    expect_portable(
      "coordinate integer general; 2 2 4; 1 2 100000; 2 2 9007199254740993; 1 1 1500; 2 1 -7",
      "2 2 4; 1 1 1500; 2 1 -7; 1 2 1e5; 2 2 9007199254740993",
    )
  })
}

test "--portable keeps an array's zeros unless it's asked to drop them" with scenarios {
  wide = "array real general; 2 3; 1.5; 0.0; -0; 2; 0.001; 0"
  skew = "array real skew-symmetric; 2 2; 3"
  with_tool(() => {
    expect_portable(wide, "2 3 6; 1 1 1.5; 2 1 0; 1 2 0; 2 2 2; 1 3 1e-3; 2 3 0")
    expect_portable(wide, "2 3 3; 1 1 1.5; 2 2 2; 1 3 1e-3", "--drop-zeros")
    expect_portable(skew, "2 2 4; 1 1 0; 2 1 3; 1 2 -3; 2 2 0")
    expect_portable(skew, "2 2 2; 2 1 3; 1 2 -3", "--drop-zeros")
  })
}

test "--portable keeps an empty matrix's size" with scenarios {
  with_tool(() => {
    expect_portable("array integer general; 0 4", "0 4 0")
    expect_portable("coordinate complex hermitian; 3 3 0", "3 3 0")
  })
}

test "--portable works with standard input, a policy and -o" with scenarios {
  input = file_of("coordinate real skew-symmetric; 3 3 3; 2 1 0.1; 3 2 -4; 2 1 0.2")
  expected = portable_file("3 3 4; 2 1 0.3; 1 2 -0.3; 3 2 -4; 2 3 4")
  command = "rewrite - --portable --duplicates sum"
  with_tool(() => {
    expect run_command(command, input: input) == CommandResult { stdout: expected }
    expect run_command("{command} -o new", input: input) == CommandResult {}
    expect read_file("new") == expected
    expect_refusal("rewrite twice --portable", "--duplicates")
    expect_refusal("rewrite half --portable -o half", "--out")
  })
}

test "--portable needs --repair for a matrix that's in doubt" with scenarios {
  count = "mtx: a.mtx: the header says 3 entries, but the file lists 2\n"
  with_tool(() => {
    write_matrix("a.mtx", "coordinate real symmetric; 2 2 3; 1 1 1; 2 1 5")
    expect run_command("rewrite a.mtx --portable") == CommandResult {
      exit_code: 2,
      stderr: "{count}mtx: a.mtx: the matrix is in doubt; use --repair to go by the entries\n",
    }

    expect run_command("rewrite a.mtx --portable --repair")
      == CommandResult { stdout: portable_file("2 2 3; 1 1 1; 2 1 5; 1 2 5"), stderr: count }
  })
}

test "--portable refuses a pattern or an imaginary part, and writes nothing" with scenarios {
  (lines, reason) = each(
    ("coordinate pattern symmetric; 2 2 1; 2 1", "a pattern has no values"),
    ("coordinate pattern general; 2 2 0", "a pattern has no values"),
    ("coordinate complex general; 2 2 3; 1 2 0 1; 2 1 3 -4; 1 1 5 0", "(2, 1) is 3-4i"),
    ("array complex hermitian; 2 2; 1 0; 2 1e-999; 3 0", "(2, 1) is 2+1e-999i"),
  )
  with_tool(() => {
    before = read_file("full")
    for flags in ["", "-o new", "-o full", "--repair --drop-zeros"] {
      expect run_command("rewrite - --portable {flags}", input: file_of(lines))
        == trouble("-: --portable only writes real values, but {reason}")
    }

    expect read_file("new") is none and read_file("full") == before
  })
}

test "--portable takes a complex file whose values turn out to be real" with scenarios {
  with_tool(() => {
    expect_portable("coordinate complex hermitian; 2 2 1; 2 1 7 -0.0", "2 2 2; 2 1 7; 1 2 7")
    expect_portable(
      "coordinate complex general; 1 2 2; 1 2 1 5; 1 2 2 -5",
      "1 2 1; 1 2 3",
      "--duplicates sum",
    )
  })
}

// --- compare ---

test "compare sees through how a matrix is stored" with scenarios {
  with_tool(() => {
    expect run_command("compare half twice --duplicates sum")
      == CommandResult { stdout: "same matrix\n" }
    expect run_command("compare half full")
      == CommandResult { stdout: "same matrix, though the files store different zeros\n" }
    expect run_command("compare half short --repair").stdout == "same matrix\n"
  })
}

test "compare says how two matrices differ" with scenarios {
  with_tool(() => {
    expect run_command("compare half -", input: half_with("0.51"))
      == different("2 positions differ\n  (2, 1): 0.5 versus 0.51\n  (1, 2): 0.5 versus 0.51")
    expect run_command("compare half -", input: file_of("coordinate real general; 3 4 0"))
      == different("3 x 3 versus 3 x 4")
    expect run_command("compare half -", input: file_of("coordinate pattern symmetric; 3 3 1; 2 1"))
      == different("one is a pattern, and the other has values")
  })
}

test "compare shows only the first ten differences" with scenarios {
  with_tool(() => {
    write_matrix("ones", "array real general; 12 1{"; 1".repeat(12)}")
    expect run_command("compare ones -", input: file_of("coordinate real general; 12 1 0")).stdout
      .ends_with("  (10, 1): 1 versus 0\n  and 2 more\n")
  })
}

test "without a tolerance, compare lists differences by column and then row" with scenarios {
  expected = """
    different matrices: 11 positions differ
      (1, 1): 1 versus 0
      (3, 1): 3 versus 0
      (4, 1): 4 versus 0
      (1, 2): 5 versus 0
      (2, 2): 6 versus 0
      (3, 2): 7 versus 0
      (4, 2): 8 versus 0
      (1, 3): 9 versus 0
      (2, 3): 10 versus 0
      (3, 3): 11 versus 0
      and 1 more

    """
  with_tool(() => {
    write_matrix("a.mtx", "array integer general; 4 3; 1; 2; 3; 4; 5; 6; 7; 8; 9; 10; 11; 12")
    write_matrix("b.mtx", "coordinate real general; 4 3 1; 2 1 2.0")
    expect run_command("compare a.mtx b.mtx") == CommandResult { exit_code: 1, stdout: expected }
  })
}

test "compare gives no verdict on a file that it can't trust" with scenarios {
  with_tool(() => {
    refused = run_command("compare half {each("short", "twice", "nothing")}")
    expect refused.exit_code == 2 and refused.stdout == ""
    expect run_command("compare - -") == trouble("only one of the files can be standard input")
  })
}

// --- compare, under a tolerance ---

test "compare passes differences that are within a tolerance" with scenarios {
  second = "array real general; 2 2; 4.0; 0.10000000000000001; 1.0000000000000001D-01; -3e-17"
  with_tool(() => {
    write_matrix("a.mtx", "coordinate real symmetric; 2 2 2; 1 1 4; 2 1 0.1")
    write_matrix("b.mtx", second)
    expect run_command("compare a.mtx b.mtx --rel-tol 1D-15 --abs-tol 3e-17")
      == CommandResult { stdout: "close matrices: 3 positions differ, 0 beyond tolerance\n" }
  })
}

test "compare lists the ten worst of those beyond it" with scenarios {
  first = "array real general; 4 4; 100; 100; 1; 2; 3; 4; 5; 6; 7; 8; 9; 10; 1000; 1e-9; 0; 12"
  second = "array real general; 4 4; 99; 98.99; 2; 4; 6; -4; 5; 7; 7.5; 8.25; 0; 10.2; "
    + "1010; 2e-9; 3; 12"
  expected = """
    different matrices: 14 positions differ, 12 beyond tolerance
      (3, 3): 9 versus 0
      (2, 2): 4 versus -4
      (1, 2): 3 versus 6
      (3, 4): 0 versus 3
      (4, 1): 2 versus 4
      (2, 1): 100 versus 98.99
      (3, 1): 1 versus 2
      (4, 2): 6 versus 7
      (1, 3): 7 versus 7.5
      (2, 3): 8 versus 8.25
      and 2 more

    """
  with_tool(() => {
    write_matrix("a.mtx", first)
    write_matrix("b.mtx", second)
    expect run_command("compare a.mtx b.mtx --rel-tol 0.01")
      == CommandResult { exit_code: 1, stdout: expected }
  })
}

test "compare measures a complex difference by its modulus" with scenarios {
  second = "coordinate complex general; 2 2 4; 1 1 1.3 1.4; 2 1 1.4 1.4; 1 2 1.6 1; "
    + "2 2 1.3 0.59999999999999999999"
  expected = """
    different matrices: 4 positions differ, 3 beyond tolerance
      (1, 2): 1+1i versus 1.6+1i
      (2, 1): 1+1i versus 1.4+1.4i
      (2, 2): 1+1i versus 1.3+0.59999999999999999999i

    """
  with_tool(() => {
    write_matrix("a.mtx", "coordinate complex general; 2 2 4; 1 1 1 1; 2 1 1 1; 1 2 1 1; 2 2 1 1")
    write_matrix("b.mtx", second)
    expect run_command("compare a.mtx b.mtx --abs-tol 0.5")
      == CommandResult { exit_code: 1, stdout: expected }
  })
}

test "compare ranks exactly, however far apart the exponents are" with scenarios {
  first = "array real general; 4 1; 1e999999999999; 1e999999999999; 1e999999999999; 1e999999999999"
  second = "array real general; 4 1; 1e-999999999999; -1e-999999999999; 0; -2e-999999999999"
  expected = """
    different matrices: 4 positions differ, 2 beyond tolerance
      (4, 1): 1e999999999999 versus -2e-999999999999
      (2, 1): 1e999999999999 versus -1e-999999999999

    """
  with_tool(() => {
    write_matrix("a.mtx", first)
    write_matrix("b.mtx", second)
    expect run_command("compare a.mtx b.mtx --abs-tol 1e999999999999")
      == CommandResult { exit_code: 1, stdout: expected }
  })
}

test "a tolerance of 0 still counts and ranks" with scenarios {
  option = "{each("--rel-tol", "--abs-tol")} {each("0", "-0.0")}"
  with_tool(() => {
    write_matrix("a", "array real general; 2 1; 1; 1")
    expect run_command("compare a - {option}", input: file_of("array real general; 2 1; 2; 3"))
      == different(
        "2 positions differ, 2 beyond tolerance\n  (2, 1): 1 versus 3\n  (1, 1): 1 versus 2"
      )
    expect run_command("compare a - {option}", input: file_of("array real general; 2 1; 1; 3"))
      == different("1 position differs, 1 beyond tolerance\n  (2, 1): 1 versus 3")
  })
}

test "a tolerance leaves compare's other answers alone" with scenarios {
  files = each(
    "half full",
    "half upper",
    "half wide",
    "half dot",
    "dot half",
    "dot dots",
    "half short",
    "half twice --duplicates equal",
  )
  with_tool(() => {
    write_matrix("wide", "coordinate real general; 3 4 0")
    write_matrix("dot", "coordinate pattern general; 3 3 1; 2 1")
    write_matrix("dots", "coordinate pattern symmetric; 3 3 1; 2 1")
    expect run_command("compare {files} --abs-tol 9") == run_command("compare {files}")
  })
}

test "under a tolerance, equal matrices are still the same and not just close" with scenarios {
  input = file_of("coordinate real symmetric; 2 2 1; 2 1 .25")
  with_tool(() => {
    write_matrix("a.mtx", "array real general; 2 2; 0; 0.25; 25e-2; 0")
    expect run_command("compare a.mtx - --rel-tol 0.5", input: input)
      == CommandResult { stdout: "same matrix, though the files store different zeros\n" }
  })
}

test "no tolerance passes a difference between patterns" with scenarios {
  with_tool(() => {
    write_matrix("a.mtx", "coordinate pattern general; 2 2 1; 2 1")
    write_matrix("b.mtx", "coordinate pattern symmetric; 2 2 1; 2 1")
    expect run_command("compare a.mtx b.mtx --abs-tol 9")
      == different("1 position differs\n  (1, 2): 0 versus 1")
  })
}

// --- Several commands ---

test "a bad tolerance is refused by name" with scenarios {
  command = each("compare half half", "check half")
  with_tool(() => {
    for option in ["--rel-tol", "--abs-tol"] {
      for word in [
        "-1", "-1e-999", "-.5", "nan", "inf", "-inf", "1%", "1e-9999999999999999999", "",
      ] {
        expect_refusal("{command} {option} {word}", option)
      }

      expect_refusal("rewrite half {option} 0", option)
      expect_refusal("{option} 0 rewrite half", option)
    }

    for word in ["1", "10e-1", "1e12"] { expect_refusal("{command} --rel-tol {word}", "--rel-tol") }
    expect run_command("{command} --rel-tol 0.{"9".repeat(30)} --abs-tol 1e12").exit_code == 0
  })
}

test "check and compare refuse --portable" with scenarios {
  command = each("check half", "compare half half")
  with_tool(() => {
    expect_refusal("{command} --portable", "--portable")
    expect_refusal("--portable {command}", "--portable")
  })
}

test "every command refuses files that were joined, even with --repair" with scenarios {
  first = file_of("coordinate real general; 3 3 1; 1 1 5; % end").trim_suffix("\n")
  with_tool(() => {
    write_file("a.mtx", first + file_of("coordinate real general; 3 3 1; 2 1 7"))
    expect run_command("{each("rewrite", "compare half")} a.mtx --repair")
      == trouble("a.mtx: line 4: a second matrix begins here")
    expect run_command("check a.mtx") == CommandResult {
      exit_code: 1,
      stdout: "a.mtx: can't be read: line 4: a second matrix begins here\n",
    }
  })
}

test "a refusal says which exponent may be too large" with scenarios {
  reason = "'1.5e-1000000000000000000' has an exponent beyond 10^18, "
    + "as written or at its last nonzero digit"
  with_tool(() => {
    write_matrix("far.mtx", "coordinate real general; 1 1 1; 1 1 1.5e-1000000000000000000")
    expect run_command("check far.mtx")
      == CommandResult { exit_code: 1, stdout: "far.mtx: can't be read: line 3: {reason}\n" }
    expect run_command("rewrite far.mtx") == trouble("far.mtx: line 3: {reason}")
  })
}

test "a pair that disagrees says how many mirrors it leaves out" with scenarios {
  lines = "3 3 3; 2 1 0.3; 3 1 5; 1 2 0.30000000000000004"
  problems = """
    mtx: a.mtx: the header says symmetric, but line 5 lists (1, 2), which isn't below the diagonal
    mtx: a.mtx: the header says symmetric, but (2, 1) disagrees with (1, 2), so 1 mirror is left out

    """
  with_tool(() => {
    write_matrix("a.mtx", "coordinate real symmetric; {lines}")
    expect run_command("rewrite a.mtx --repair")
      == CommandResult { stdout: file_of("coordinate real general; {lines}"), stderr: problems }
    expect run_command("compare a.mtx half --repair").stderr == problems
  })
}

test "sum says that it counts a pair's halves once, and needs no --repair" with scenarios {
  problems = """
    mtx: a.mtx: the header says symmetric, but line 4 lists (1, 2), which isn't below the diagonal
    mtx: a.mtx: the header says symmetric, but both halves of 1 pair are listed, and sum counts each pair once

    """
  once = file_of("coordinate integer symmetric; 2 2 1; 2 1 1")
  with_tool(() => {
    write_matrix("a.mtx", "coordinate real symmetric; 2 2 2; 2 1 1; 1 2 1")
    expect run_command("rewrite a.mtx --duplicates sum")
      == CommandResult { stdout: once, stderr: problems }
    expect run_command("compare a.mtx - --duplicates sum", input: once)
      == CommandResult { stdout: "same matrix\n", stderr: problems }
  })
}

test "both counts group their thousands, and ten are shown" with scenarios {
  var lines = "coordinate real general; 1235 1235 1234"
  for row in 2..=1235 { lines.add("; {row} 1 {row}") }
  with_tool(() => {
    write_matrix("long", lines)
    checked = run_command("check long --abs-tol 5").stdout
    expect checked.contains(" 1,234 pairs differ, 1,230 beyond tolerance\n    (1235, 1) is 1235 ")
    expect checked.contains(" but (1, 1226) is 0\n    and 1220 more\n  compact form:")

    write_matrix("empty", "coordinate real general; 1235 1235 0")
    compared = run_command("compare long empty --abs-tol 5").stdout
    expect compared.contains(": 1,234 positions differ, 1,230 beyond tolerance\n")
    expect compared.ends_with("\n  (1226, 1): 1226 versus 0\n  and 1220 more\n")
  })
}

test "a file can't send control codes to the terminal" with scenarios {
  with_tool(() => {
    outcome = run_command("{each("check", "rewrite")} -", input: half_with("\u{1b}[31m"))
    printed = outcome.stdout + outcome.stderr
    expect printed.contains("isn't a decimal number") and not printed.contains("\u{1b}")
  })
}

test "a reader that goes away ends the tool with 141" with scenarios {
  with_tool(() => {
    process = start_command(each("rewrite full", "check full", "compare full half"))
    process.close_output()
    expect process.wait_for_exit(1m) == 141
  })
}
