# mtx

`mtx` is a command that checks Matrix Market files, finds their true symmetry and rewrites them in their most compact faithful form. It can also tell whether two files hold the same matrix. It's for the volunteers on a numerical library, who get bug reports with matrices attached, often under headers that misdescribe them.

A Matrix Market file holds one matrix as plain text. Its first line, the banner, names three things:
- The **format** is `array` if the file lists every value in column order, or `coordinate` if it lists just some entries, each as a row, a column and a value.
- The **field** is `integer`, `real` or `complex`, or `pattern` if there are positions but no values.
- The **symmetry** is `general`, `symmetric`, `skew-symmetric` or `hermitian`. With any but the first, the file lists only the lower triangle, and each entry implies its mirror across the diagonal.

Next comes the size line, with the numbers of rows, columns and (in coordinate format) entries, and then the entries themselves. Lines that start with `%` are comments. `mtx` reads values as exact decimals, so `1500`, `1.5e3`, `.15D+04` and `0.15+004` are equal, and nothing is rounded.

## Build it and try it
You need the Stet toolchain. Run this in the project's folder to build the program as out/mtx:

```sh
stet release -o out/mtx
```

This example makes a file whose banner says general, though its matrix is symmetric. Then it checks the file, rewrites it, and confirms that a smaller copy holds the same matrix. Type what follows each `$`, and the lines up to `END`.

```console
$ cat > report.mtx <<'END'
%%MatrixMarket matrix coordinate real general
3 3 4
1 3 2.50
1 1 4.0E+00
3 1 0.25D+01
2 2 0.0
END
$ out/mtx check report.mtx
report.mtx: ok
  header:        coordinate real general
  size:          3 x 3
  listed:        4 entries, 0 duplicates
  expanded:      4 entries, 1 stored zero
  symmetry:      symmetric
  compact form:  coordinate real symmetric, 3 entries
  without zeros: coordinate real symmetric, 2 entries
$ out/mtx rewrite report.mtx
%%MatrixMarket matrix coordinate real symmetric
3 3 3
1 1 4
3 1 2.5
2 2 0
$ out/mtx rewrite report.mtx --drop-zeros -o small.mtx
$ out/mtx compare report.mtx small.mtx
same matrix, though the files store different zeros
```

## How far you can trust it
Stet's compiler proves the main rules for every input. Numbers are read and printed exactly. Symmetric storage is chosen only when every mirrored pair agrees. A rewrite lists or implies just the entries that were stored, and keeps the zeros among them unless you ask to drop them. Once it has loaded two files, `compare` passes them just when their matrices are the same, or within your tolerance.

It's only tested that well-formed files are accepted, and that a rewritten file reads back as the same matrix. The options, the words of the reports and saving to a file are only tested too, and no proof rules out a crash. [The last section](#whats-proved-and-whats-tested) has both lists in full.

## Commands
| Command | What it does | Exit code |
|-|-|-|
| `mtx check FILE...` | Reports each file's mistakes, true symmetry and compact form | 0 if all are sound, 1 if one has a mistake |
| `mtx rewrite FILE [-o OUT] [--drop-zeros] [--portable]` | Writes the compact form, or one for a simple loader, sorted by column and then row | 0 |
| `mtx compare FIRST SECOND` | Compares sizes and values, and shows the first ten differences | 0 if they're the same or within a tolerance, 1 if not |

A file named `-` is standard input, and can be named once. A command that can't do its job exits with 2, or with 141 if its output's reader goes away.

## Files for a simple loader
`rewrite --portable` always writes `coordinate real general`, with a line for each stored entry in both triangles. Values are spelled as in any real file, so 1500 is `1500` and 100000 is `1e5`. It works with `rewrite`'s other options, and `check` and `compare` refuse it. This example uses small.mtx from above.

```console
$ out/mtx rewrite small.mtx --portable
%%MatrixMarket matrix coordinate real general
3 3 3
1 1 4
3 1 2.5
1 3 2.5
```

A real file can't hold a pattern, which has no values, or a value whose imaginary part isn't 0. For those it says why, exits with 2 and writes nothing.

## Tolerances
`check` and `compare` take `--rel-tol R` and `--abs-tol A`, after the command's name, to tell round-off from real differences. Values x and y are within tolerance if |x - y| <= max(R|x|, R|y|, A), where |x| is the modulus and a value that isn't stored is 0. That's decided exactly, however far apart the exponents are. R and A are spelled as in a file, and one that's left out is 0. Neither can be negative, and R has to be less than 1.

- `compare` counts the positions that differ and those beyond tolerance, and exits with 0 if none is beyond it.
- For a square, general matrix, `check` adds the nearest symmetry, which has the fewest mirrored pairs beyond tolerance. A tie goes to symmetric, and then skew-symmetric.
- Both list the ten worst of those beyond tolerance, by largest |x - y|, and then by column and row. A pair goes by its lower position.

```console
$ cat > noisy.mtx <<'END'
%%MatrixMarket matrix coordinate real general
3 3 5
2 1 0.1
1 2 0.10000000000000001
3 1 5e-16
3 2 2
2 3 2.25
END
$ out/mtx check noisy.mtx --rel-tol 1e-12 --abs-tol 1e-13
noisy.mtx: ok
  header:        coordinate real general
  size:          3 x 3
  listed:        5 entries, 0 duplicates
  expanded:      5 entries, 0 stored zeros
  symmetry:      general, as (2, 1) is 0.1 but (1, 2) is 0.10000000000000001
  nearest:       symmetric, 3 pairs differ, 1 beyond tolerance
    (3, 2) is 2 but (2, 3) is 2.25
  compact form:  coordinate real general, 5 entries
$ cat > clean.mtx <<'END'
%%MatrixMarket matrix coordinate real symmetric
3 3 2
2 1 0.1
3 2 2
END
$ out/mtx compare noisy.mtx clean.mtx --rel-tol 1e-12 --abs-tol 1e-13
different matrices: 3 positions differ, 1 beyond tolerance
  (2, 3): 2.25 versus 2
$ out/mtx compare noisy.mtx clean.mtx --abs-tol 0.25
close matrices: 3 positions differ, 0 beyond tolerance
```

A tolerance changes nothing for a pattern. Nor does it change how a file is read, "same matrix", the `symmetry:` line or `check`'s exit code, and `rewrite` refuses one.

## Duplicates
Every command takes `--duplicates POLICY`, for a position that's listed more than once.

| Policy | Effect |
|-|-|
| `reject` | Refuses the file. This is the default. |
| `equal` | Keeps one if the values are equal, and otherwise refuses the file. |
| `sum` | Adds the values exactly. |
| `first`, `last` | Keeps the one that's listed first, or last. |

Where a square file's header has a symmetry, the two halves of a pair aren't duplicates, so `sum` doesn't add them. It says so in a last problem, such as `both halves of 2 pairs are listed, and sum counts each pair once`, which takes in pairs of zeros and doesn't itself call for `--repair`. That isn't given for a pattern, or if a pair disagrees.

## Wrong headers
Each of these is reported, except that a matrix that isn't square is told nothing else about its header's symmetry. Where one leaves the matrix in doubt, `rewrite` and `compare` go on only with `--repair`.

| The header says | But | It's read | Needs `--repair` |
|-|-|-|-|
| integer | a value has a point or an exponent | as real | no |
| hermitian | the entries aren't complex | as symmetric | no |
| a symmetry | the upper triangle is listed, or both are and they agree | with each pair counted once | no |
| skew-symmetric | zeros are listed on the diagonal | with those as stored zeros | no |
| a symmetry | both triangles are used, and some mirrors are missing | with those filled in | yes |
| a symmetry | the diagonal rules it out | with mirrors, and the diagonal as listed | yes |
| a symmetry | a listed pair disagrees, or the matrix isn't square | as general, with no mirrors | yes |
| a number of entries | there are more or fewer | as listed | yes |
| a field or a format | the lines have another's form | as that other | yes |

A pair that disagrees also says how many mirrors are left out, if any, as in `(2, 1) disagrees with (1, 2), so 1 mirror is left out`. That counts the listed positions whose mirror isn't listed, once duplicates are settled, and includes stored zeros. The pair is reported first, then the diagonal, and then the use of both triangles, except that where a pair disagrees its count takes the place of that last line.

Anything else is refused with its line number, such as an index outside the matrix, an array with the wrong number of values, a NaN, or a second matrix in the same file.

Below the size line, a comment is a second banner if it holds, anywhere and in any case, `%MatrixMarket` and then the words `matrix` and a format. That's refused even with `--repair`. Above the size line it's only a comment.

## Limits
- A second file that's joined on without a banner of the kind described above can't be told from extra entries.
- A file that's cut inside its last value, as from `1.5e-10` to `1.5e-1`, can't be told from a sound one.
- A sign inside a value starts an exponent, as it does in Fortran, however short the exponent is. So `1.5-2` is read as 0.015, where another loader might read 1.5.
- `--portable` writes values that no double can hold, such as `1e400` and `1e-400`, without a warning. A simple loader would get infinity or 0, or fail.
- Exponents and sums have limits, which NOTES.md gives along with the finer rules.

## Time and memory
The matrix is held in memory, at about 300 bytes an entry. Rewriting 15 million entries (580 MB) took 16 seconds. Under a tolerance, a million differences took 4 to 9 seconds, and up to 17 for complex values with exponents a trillion apart.

## What's proved, and what's tested
### Proved
These hold for every input. For `check` and `compare`, they cover finding the answers, and putting those in a report is only tested. `stet prove --list-claims` shows the claims themselves.

**Numbers**
- A word is read as a number just when it follows the grammar in src/spelling.stet and is within the limit on exponents. The number is exactly what the word stands for.
- Every number that's printed reads back as the same number.
- Two numbers are equal just when they have the same value. Negatives, conjugates and sums are exact.

**Reading a file**
- If a file is read, its banner and size are the ones written, and each line of data becomes one entry, inside the matrix, with that line's position and exact value. An array's values fill the whole matrix or its listed triangle, in column order.
- Settling duplicates loses no position and adds none. `sum` leaves the exact total, or one entry in a pattern. `first` and `last` leave the first or last value listed. `reject` and `equal` change no value.
- `reject` refuses just the files that have duplicates, and `equal` just those whose duplicates differ. `sum` refuses only where adding a value to the running total passes a limit in NOTES.md. `first` and `last` refuse nothing.
- The matrix stores just the settled entries, their missing mirrors and a skew-symmetric array's zero diagonal. No mirrors are added if a listed pair disagrees, or if the matrix isn't square.
- A file is in doubt just when it has a mistake that the table above says needs `--repair`. So one that isn't has the format, the count and the symmetry that its header declares.
- In a square file whose header has a symmetry, a pair that disagrees and a bad diagonal are each found, whatever else is wrong. Where no pair disagrees, so are a mixture of triangles and the pairs that `sum` counts once, with their number.
- If the matrix from such a file lacks a mirror, a pair that disagrees was found, with the true count of mirrors that are left out.

**Symmetry and the compact form**
- The symmetry that's detected holds at every position, and a matrix is called general only if it has no other. For a square, general matrix, the pairs that are given as the reason rule out every symmetry.
- Symmetric storage is chosen just when every mirrored pair agrees and no stored zero would be added or lost. Expanding the chosen triangle gives back exactly the stored entries.
- The array format is chosen just for a matrix with no gaps that isn't empty or a pattern. The field is the narrowest that holds every value, so it's integer only if all are whole numbers that fit in 64 bits.
- The form and the listed positions don't depend on the order in which the entries were stored.

**Writing a file**
- After its banner and comments, the output has a true size line, and then one line for each stored entry in the chosen triangle, sorted, and nothing else. Each line spells its entry's exact value, and gives its position or, in an array, stands in its place.
- With `--portable`, the first line is `%%MatrixMarket matrix coordinate real general`, and every stored entry has its line, in both triangles. Without it, the form is the compact one.
- The portable form is refused just for a pattern or a matrix with an imaginary part, and then no line is written.

**Tolerances**
- Two values are taken to be within tolerance just when they meet the rule above. A tolerance of 0 passes no difference, and a relative one alone never passes a nonzero value against 0.
- The counts take in each position or pair that differs, and each that's beyond tolerance, once, and no others. Those picked to be listed are the ten worst beyond it, in order, or all if there are fewer.
- The nearest symmetry has the fewest pairs beyond tolerance, with ties settled as above.
- Swapping two matrices, or storing the same values another way, changes neither the counts nor the positions picked, in a comparison or under a symmetry.

**The commands**
- Every command settles duplicates by the chosen policy. `rewrite` and `compare` read the files that were named, and don't use one that's in doubt without `--repair`.
- `check` passes a file just when it was read and no mistake was found. That it goes through every file that was named, and exits with the worst code, is only tested.
- A `rewrite` that succeeds has written the matrix that it loaded, once. Its stored zeros are all kept, or with `--drop-zeros` all left out, which changes no value.
- Once it has loaded both files, `compare` exits with 0 just when their sizes and all their values match, and both or neither are patterns. With a tolerance, and where neither is a pattern, the values only have to be within it.

### Where the proofs stop
- They don't rule out a crash, or limit time or memory. Indexes and overflow are checked at run time.
- They begin once the options are parsed and the file's bytes are read. They end once the output's lines and the exit code are chosen, so they don't show that those reach your file or your shell.
- They say what a file's lines mean if they're accepted, but not that a well-formed file is accepted, even one that `rewrite` wrote.
- They rest on this project's own definitions of a number's spelling, a file's lines (src/source.stet and src/file_body.stet) and the symmetries (src/symmetry.stet). Those haven't been compared with another Matrix Market reader.

### Only tested
- That well-formed files are accepted, and that a rewritten file reads back as the same matrix.
- That a compact file's banner names the form that it's written in, for all 32 banners, and that comments are kept.
- Finding a second banner, and so refusing files that were joined.
- Choosing the shorter notation for a number.
- Finding the header mistakes that leave no doubt, and giving a wrong format, field, count or shape each its own problem.
- The order of the problems, and the positions that they name.
- When `check` shows the nearest symmetry, and that a tolerance leaves the rest of its report, and `compare`'s other answers, as they were.
- Options, messages, reports, the other exit codes, and saving with `-o`.

The tests compare whole outputs, compact and portable, and every problem that's reported, with a plain model, on generated files of up to 3 x 3 in every format, field and symmetry, square or not, with true and false headers. A second model checks the reports under a tolerance, on 5 x 5 matrices. Other tests join files, rewrite files with extreme sizes and exponents, damage files at random, cut the power while `-o` saves, and run the built program on a million entries and a million differences.

To check a change, run `stet prove --thorough` and then `stet test --thorough --scripts`.
