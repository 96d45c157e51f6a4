# mtx

Checks Matrix Market files, finds their true symmetry, rewrites them in their most compact faithful form, and tells whether two files hold the same matrix. It reads the coordinate and array formats, with every field and symmetry. Values are exact decimals, so `1500`, `1.5e3`, `.15D+04` and `0.15+004` are equal, and nothing is rounded.

Build it with `stet release -o out/mtx`.

| Command | What it does | Exit code |
|-|-|-|
| `mtx check FILE...` | Reports each file's mistakes, true symmetry and compact form | 0 if all are sound, 1 if one has a mistake |
| `mtx rewrite FILE [-o OUT] [--drop-zeros]` | Writes the compact form, sorted by column and then row | 0 |
| `mtx compare FIRST SECOND` | Compares sizes and values, and shows the first ten differences | 0 if they're the same, 1 if not |

A file named `-` is standard input. A command that can't do its job exits with 2.

```console
$ cat report.mtx
%%MatrixMarket matrix coordinate real general
3 3 4
1 3 2.50
1 1 4.0E+00
3 1 0.25D+01
2 2 0.0
$ out/mtx check report.mtx
report.mtx: ok
  header:        coordinate real general
  size:          3 x 3
  listed:        4 entries, 0 duplicates
  expanded:      4 entries, 1 stored zero
  symmetry:      symmetric
  compact form:  coordinate real symmetric, 3 entries
  without zeros: coordinate real symmetric, 2 entries
$ out/mtx rewrite report.mtx
%%MatrixMarket matrix coordinate real symmetric
3 3 3
1 1 4
3 1 2.5
2 2 0
$ out/mtx rewrite report.mtx --drop-zeros -o small.mtx
$ out/mtx compare report.mtx small.mtx
same matrix, though the files store different zeros
```

## Duplicates
Every command takes `--duplicates POLICY`, for a position that's listed more than once.

| Policy | Effect |
|-|-|
| `reject` | Refuses the file. This is the default. |
| `equal` | Keeps one if the values are equal, and otherwise refuses the file. |
| `sum` | Adds the values exactly. |
| `first`, `last` | Keeps the one that's listed first, or last. |

## Wrong headers
Each of these is reported. Where one leaves the matrix in doubt, `rewrite` and `compare` go on only with `--repair`.

| The header says | But | It's read | Needs `--repair` |
|-|-|-|-|
| integer | a value has a point or an exponent | as real | no |
| hermitian | the entries aren't complex | as symmetric | no |
| a symmetry | the upper triangle is listed, or both are and they agree | with each pair counted once | no |
| a symmetry | both triangles are used, and some mirrors are missing | with those filled in | yes |
| a symmetry | the diagonal rules it out | with mirrors, and the diagonal as listed | yes |
| a symmetry | a listed pair disagrees, or the matrix isn't square | as general, with no mirrors | yes |
| a number of entries | there are more or fewer | as listed | yes |
| a field or a format | the lines have another's form | as that other | yes |

Anything else is refused with its line number, such as an index outside the matrix, an array with the wrong number of values, or a NaN.

The matrix is held in memory, at about 300 bytes an entry. Rewriting 15 million entries (580 MB) took 16 seconds.

## What's proved, and what's tested
These are proved of numbers and matrices once they're in memory:
- Two numbers are equal just when they have the same value. Negating a number is exact, and so is any sum of two that isn't refused.
- Settling duplicates loses no position and adds none, and changes a value only where the policy lets another entry overrule it. `reject` refuses just the lists that have duplicates.
- Expanding fills in exactly the missing mirrors, and never changes a listed value.
- The symmetry that's detected holds at every position, and a matrix is called general only if it has no other.
- Symmetric storage is chosen only when every mirrored pair agrees, and always when it's faithful. Expanding the chosen triangle gives back exactly the stored entries, zeros included, apart from a skew-symmetric array's diagonal, which is only proved to be zero.
- The positions to be written are just the stored ones in that triangle, sorted, with no repeats. The integer and real fields are chosen only if every imaginary part is zero.
- `rewrite` runs the step that drops zeros only with `--drop-zeros`. That step removes them all, and changes no value.
- Two matrices are called the same just when their sizes and all their values match, and both or neither are patterns.
- Without `--repair`, a file that was found to be in doubt isn't loaded for `rewrite` or `compare`.

The proofs share a few short definitions with the code, which are only tested: a complex value's negative and conjugate, whether it's real or zero, which triangle a file lists, and that a gap counts as zero.

These are only tested too: reading and printing text, numbers included; finding a header's mistakes, and judging which leave doubt; totalling duplicates under `sum`; choosing the array format and the integer field; how the steps are joined; and the reports and exit codes. The tests compare whole outputs with a plain model on generated files, damage files at random, and cut the power while `-o` saves.
