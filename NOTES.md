# Notes

## Rules that always hold
1. A rewritten file holds my matrix exactly. No value is rounded, moved, lost or made up, so the size line of a second file with a banner, as README.md defines one, never becomes an entry.
2. Two values are equal just when they're the same decimal number, however they're written.
3. Symmetric storage is chosen only when every mirrored pair agrees.
4. My stored zeros are kept unless I ask to drop them, and dropping them changes no value.
5. Two files are called the same just when they have the same size and the same value at every position. That answer and the `symmetry:` line are exact, whatever my tolerance.
6. Nothing is guessed for me. Duplicates are settled only by the policy that I chose, and a header that leaves the matrix in doubt is overruled only if I ask. Whenever a pair that disagrees leaves mirrors out, I'm told how many.
7. How a file lists its matrix changes no result. The output is sorted, and apart from comments it depends only on the entries stored. Swapping two files, or storing a matrix another way, changes neither the counts of differences nor the positions listed.
8. A difference beyond my tolerance is never passed or left uncounted, one within it is never blamed, and the worst is shown first.
9. A file that's written with `--portable` has the banner `coordinate real general` and a true size line, and leaves no mirror for my loader to fill in.

## Other rules
### Reading
- Blank lines, CR LF, a byte-order mark, any case in the banner and a last line with no line break are accepted.
- Infinity is refused, as NaN is. -0 is the decimal 0, even as a tolerance, and is written as 0.
- The exponent of a number's last nonzero digit has to be within 10^18 of zero, even in a sum or a tolerance, and an exponent as written has to fit in 64 bits.
- An array stores every position, even the implied diagonal of a skew-symmetric one, so `--portable` lists them all.
- A header that's true but wider than it need be, such as general for a symmetric matrix, isn't a mistake.

### Duplicates
- Duplicates that sum to zero leave a stored zero. A pattern's duplicates count once under any policy but `reject`.
- `sum` refuses to add two nonzero values whose last digits are more than 100,000 places apart, or whose total has more than about 300,000 significant digits (a million bits), since short lines could otherwise ask for a number with billions. It adds in the file's order, which can decide whether it meets a limit, but never changes a total. These limits don't apply to a difference under a tolerance.

### Writing
- "Most compact" means the fewest numbers listed. If several symmetries fit, the order of choice is symmetric, skew-symmetric, Hermitian. The exception is an array of zeros, which is shortest as skew-symmetric.
- A stored zero agrees in value with a mirror that isn't stored, so the matrix is reported as symmetric. But symmetric storage would add or lose a stored zero, so it's written as general until zeros are dropped. The same goes for zeros on the diagonal of a sparse skew-symmetric matrix.
- With `--drop-zeros` the output lists no zeros, even if an array with them would be shorter.
- A real value is written in the shorter of plain and scientific notation, and a value in an integer file always in full.
- Comments are kept in order, without the spaces around them, and are all written after the banner. Their bytes are copied, even control codes and even to a terminal.
- `--portable` goes by the values once duplicates are settled, and not by the header, so it takes a complex file whose imaginary parts are all 0. Its refusal names the first value that isn't real, by column and then row. It refuses every pattern, even an empty one.
- `-o` replaces its file all at once, and refuses to name the input, even one that's given by `< FILE`. It can't tell which file is behind a pipe or `<>`. If it's interrupted, a hidden temporary file stays beside the output until the next save.

### Reports
- A pattern isn't the same as a matrix of ones.
- A diagonal position is its own mirror, so it's off by twice its value under skew symmetry, and by twice its imaginary part under Hermitian symmetry.
- Under a tolerance, the counts of what differs and of what's beyond it group their thousands by commas. The number in `and 1234 more` has none, and nor do the counts of mirrors that are left out and of pairs that `sum` counts once.
- Reports and messages escape any control codes that they quote.
