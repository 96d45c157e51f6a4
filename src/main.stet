// The mtx command. This is the only module that touches files and streams.
import cli
import io
import system { Stdin }
import ./banner { Banner }
import ./compact { holds_exactly }
import ./comparison { Comparison }
import ./document { Document }
import ./duplicates { Policy }
import ./inspection { Inspection }
import ./matrix { Matrix, is_same_matrix }
import ./number { Number }
import ./portable
import ./report
import ./source { Invalid, are_comments }
import ./tally { are_close }
import ./tolerance { Absolute, Relative, Tolerance }
import ./writer

// Checks Matrix Market files, and rewrites them in their most compact faithful form.
data Options {
  duplicates: Policy = :reject,  // what to do with a position that's listed more than once
  command: Command,
}

type Command =
  // report mistakes in files, and their true symmetry, or the nearest by --rel-tol and --abs-tol
  | check(files: Files, Tolerances)
  // write a file sorted, in its most compact form, or for a simple loader by --portable
  | rewrite(file: cli.FileOrDash, Rewrite)
  // tell whether two files hold the same matrix, or close ones by --rel-tol and --abs-tol
  | compare(first: cli.FileOrDash, second: cli.FileOrDash, Compare, Tolerances)

type Files = List<cli.FileOrDash> where it.size > 0

data Rewrite {
  out: cli.File?,    // write to this file, and not to standard output
  drop_zeros: Bool,  // leave out explicitly stored zeros
  portable: Bool,    // write coordinate real general, and refuse a pattern or an imaginary part
  repair: Bool,      // go by the entries, where a wrong header leaves the matrix in doubt
}

data Compare {
  repair: Bool,  // go by the entries, where a wrong header leaves the matrix in doubt
}

data Tolerances {
  rel_tol: Relative?,  // take a difference of up to R times the larger value for round-off
  abs_tol: Absolute?,  // take a difference of up to A for round-off
}

Options is cli.Cli { duplicates as "--duplicates", command as "COMMAND" }
Rewrite is cli.Cli { out as "-o --out FILE" }
Tolerances is cli.Cli { rel_tol as "--rel-tol R", abs_tol as "--abs-tol A" }

fn Tolerances.chosen(self) -> Tolerance? {
  // Each option sets its own tolerance, and one that's left out is 0.
  claim (result is none) == (@rel_tol is none and @abs_tol is none)
  claim if result is some(allowed) {
    allowed.relative.exact() == (@rel_tol?.exact() else 0)
      and allowed.absolute.exact() == (@abs_tol?.exact() else 0)
  }

  if @rel_tol is none and @abs_tol is none { return none }
  Tolerance.new(@rel_tol else Number.zero(), @abs_tol else Number.zero())
}

const exit_ok: u8 = 0
const exit_no: u8 = 1  // The command did its job, and the answer is no.
const exit_trouble: u8 = 2

// Why a command couldn't do its job.
data Trouble { message: Text }

// Control characters are escaped, since a message may quote a stranger's file.
fn complain(message: Str) { Log.line("mtx: {system.unquoted_line(message)}") }

fn print_line(text: Str) { io.with_stdout(add => add("{text}\n")) }

fn read_contents(file: cli.FileOrDash) -> List<u8> { io.reader_or_stdin(file.path()).read_all() }

fn refuse_repeated_stdin(files: [cli.FileOrDash]) {
  if files.count(file => file.path() is none) > 1 {
    fail Trouble { message: "only one of the files can be standard input" }
  }
}

fn load(file: cli.FileOrDash, policy: Policy, may_repair: Bool) -> Document {
  claim if succeeds { may_repair or not result.is_in_doubt() }
  claim before Document.parse(contents, used) {
    used == policy and last read_contents(file) returned found and found == contents
  }

  claim if succeeds {
    last Document.parse returned parsed and identical(parsed, result)
  }

  loaded = Document.parse(read_contents(file), policy) catch Invalid(mistake) {
    fail Trouble { message: "{file.text()}: {mistake}" }
  }

  for found in loaded.flaws { complain("{file.text()}: {found}") }
  if loaded.is_in_doubt() and not may_repair {
    fail Trouble {
      message: "{file.text()}: the matrix is in doubt; use --repair to go by the entries",
    }
  }

  loaded
}

// Carries on past a bad file, and returns the worst exit code.
fn check(files: [cli.FileOrDash], policy: Policy, allowed: Tolerance?) -> u8 {
  claim before tally.nearest(judged, used) { allowed == used and not judged.is_pattern }

  refuse_repeated_stdin(files)
  var worst = exit_ok
  for file in files { worst = max(worst, check_file(file, policy, allowed)) }
  worst
}

fn check_file(file: cli.FileOrDash, policy: Policy, allowed: Tolerance?) -> u8 {
  // A file passes just when it was read and no flaw was found.
  claim if succeeds {
    (result == 0) == (last Document.parse returned parsed and parsed.flaws.is_empty())
  }

  claim before Document.parse(given, _) {
    last read_contents(file) returned found and found == given
  }

  contents = read_contents(file) catch e {
    complain("{e.unquoted()}")
    return exit_trouble
  }

  loaded = Document.parse(contents, policy) catch mistake {
    print_line(report.unreadable(file.text(), mistake))
    return exit_no
  }

  code = if loaded.flaws.is_empty() { exit_ok } else { exit_no }
  print_line(report.summary(file.text(), Inspection.of(loaded, allowed)))
  code
}

fn rewrite(file: cli.FileOrDash, policy: Policy, options: Rewrite) -> u8 {
  claim if not options.drop_zeros { Matrix.drop_zeros never called }

  // It writes the matrix that it loaded, which loses its stored zeros just when I ask for that.
  claim before writer.write(written, _, _, _) {
    last load(file, policy, options.repair) returned original
      and is_same_matrix(written, original.matrix)
      and if options.drop_zeros {
        every _, stored in written.entries { not stored.is_zero() }
      } else {
        identical(written, original.matrix)
      }
  }

  // The form is the portable one just when I ask for it.
  claim before writer.write(written, used, _, _) {
    if options.portable {
      last portable.form_for(written) returned chosen and used == chosen
    } else {
      last compact.choose_form(written) returned chosen and used == chosen
    }
  }

  claim if succeeds { writer.write returned _ and writer.write.calls.size == 1 }

  if options.out is some(out) and is_same_file(file, out.path()) {
    fail Trouble { message: "--out names the input, which would be lost" }
  }

  var loaded = load(file, policy, options.repair)
  if options.drop_zeros { loaded.matrix.drop_zeros() }
  form = if options.portable {
    portable.form_for(loaded.matrix) catch reason {
      fail Trouble { message: "{file.text()}: --portable only writes real values, but {reason}" }
    }
  } else {
    compact.choose_form(loaded.matrix)
  }

  write_out(loaded, form, options.out?.path())
  exit_ok
}

fn is_same_file(input: cli.FileOrDash, out: Path) -> Bool {
  if input.path() is some(path) { return io.is_same_file(path, out) }
  :ok(redirected) = Stdin.stat_file() else return false
  io.stat(out) is some(existing) and existing.is_same_file(redirected)
}

fn write_out(file: Document, form: Banner, out: Path?) {
  proved require holds_exactly(form, file.matrix)
  proved require are_comments(file.comments)
  claim if succeeds { writer.write returned _ }
  claim if succeeds { writer.write.calls.size == 1 }

  io.save_or_print(out, add => { _ = writer.write(file.matrix, form, file.comments, add) })
}

fn compare(
  first: cli.FileOrDash,
  second: cli.FileOrDash,
  policy: Policy,
  options: Compare,
  allowed: Tolerance?,
) -> u8 {
  // It exits with 0 just when the two files hold the same matrix, or ones within my tolerance.
  claim if succeeds {
    any load(one, _, _) returned a {
      any load(other, _, _) returned b {
        one == first
          and other == second
          and result
            == if is_same_matrix(a.matrix, b.matrix) or are_close(a.matrix, b.matrix, allowed) {
              0
            } else {
              1
            }
      }
    }
  }

  claim before Document.parse(_, used) { used == policy }
  claim before load(_, _, may_repair) { may_repair == options.repair }
  claim before report.comparison(shown, one, other) {
    if shown is :tallied(found) {
      allowed is some(given) and found.is_between(one, other, given)
    }
  }

  refuse_repeated_stdin([first, second])
  a = load(first, policy, options.repair)
  b = load(second, policy, options.repair)
  outcome = Comparison.of(a.matrix, b.matrix, allowed)
  print_line(report.comparison(outcome, a.matrix, b.matrix))
  if outcome.is_match() { exit_ok } else { exit_no }
}

fn run(options: Options) -> u8 {
  // Every command settles duplicates by the policy that I chose.
  claim before Document.parse(_, used) { used == options.duplicates }

  // The command gets the files and flags that I gave, and its exit code is passed on.
  claim if succeeds {
    match options.command {
      :check(files, given) => last check(files, _, given.chosen()) returned code and code == result
      :rewrite(file, how) => last rewrite(file, _, how) returned code and code == result
      :compare(first, second, how, given) =>
        last compare(first, second, _, how, given.chosen()) returned code and code == result
    }
  }

  // Output only goes through calls that fail if it's lost.
  claim never uses Console except [io.with_stdout, io.save_or_print]

  policy = options.duplicates
  match options.command {
    :check(files, given) => check(files, policy, given.chosen())
    :rewrite(file, how) => rewrite(file, policy, how)
    :compare(first, second, how, given) => compare(first, second, policy, how, given.chosen())
  }
}

fn main() -> u8 {
  options = cli.read<Options>("mtx") catch e { return cli.report(e) }
  run(options) catch e {
    match e {
      Trouble(trouble) => complain(trouble.message)
      io.Error(error) => complain("{error.unquoted()}")
    }

    exit_trouble
  }
}
