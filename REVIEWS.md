# Reviews

## 2027-01-08, at 8dd3840
No bug was found.

### What was tried
- 4,000 generated matrices of up to 7 x 7, against a separate model in exact fractions. They had every symmetry, complex values, Fortran spellings and summed duplicates. Compact and portable output, with and without zeros, held the same entries and didn't change when rewritten again. `compare` and `check` under a tolerance gave the model's counts, worst ten and nearest symmetry.
- By hand: wrong headers of each kind, empty matrices, sizes of 2^63 - 1, exponents of 10^18, odd line ends and encodings, joined files, and a file cut at every byte.
- `-o` to a link, a pipe and a folder, with a refused matrix, killed while saving, and twice at once. The program piped into itself, and closed streams.
- A million entries in several shapes, a million duplicates, and a value of 3 million digits each took under 2 seconds. A million complex differences took 5, and writing 15 million portable entries took 13.

### For the owner to decide
Each of these was seen, and follows README.md or NOTES.md, but could hurt a user. The worst is first. In the inputs, `;` is a line break, and the banner is shortened.

1. **A file that's cut in its last number passes as sound.** `coordinate real general; 1 1 1; 1 1 1.5e-10`, cut to end in `1.5e-1`, is `ok`. So is a pattern whose last line `12 345` is cut to `12 34`, which moves the entry. Should a last line with no line break get a warning?
2. **With `--repair`, one pair that disagrees drops every mirror.** `coordinate real symmetric; 3 3 3; 2 1 0.3; 3 1 5; 1 2 0.30000000000000004` is written with nothing at (1, 3). If the last value is `0.3`, (1, 3) is 5. The warning names the pair, but doesn't say that the other mirrors were left out. Should it?
3. **With `--repair`, two joined files can still become one matrix.** Take `coordinate real general; 3 3 1; 1 1 5; % end`, with no final line break, and `cat` it with `coordinate real general; 3 3 1; 2 1 7`. The second banner lands inside the comment, so its size line becomes an entry, and (3, 3) is 1, which neither file holds. The only warning is about the count. A second banner that starts with one `%` does the same. Should these be refused too?
4. **Two banners that disagree above the size line are `ok`.** `coordinate real general; coordinate real symmetric; 2 2 2; 1 1 1; 2 1 3` is read as general, without (1, 2) and without a warning. Should `check` mention the second?
5. **A rewritten file may no longer reproduce a reported bug.** `-0.0` becomes `0`, even with `--portable`. Without that flag, a real file of whole numbers becomes `integer`, so `3e9` is `3000000000`, which is too large for a loader with 32-bit integers.
6. **A stranger's comment is copied with its control codes,** even to a terminal. That includes a lone CR, so a loader that takes CR for a line break would read the comment `% a<CR>9 9 0` as a comment and a false size line.
7. **`-o` replaces an input that comes through a pipe.** `cat k | mtx rewrite - --portable -o k` overwrites `k`, though `< k` is refused.
8. **A sum near its limit is slow.** `1 1 1e-99999`, followed by 20,000 lines of `1 1 1`, is 120 KB and takes 12 seconds with `--duplicates sum`. 100,000 values across quadruple precision's range take 1 second, so only a contrived file should meet this.

## 2027-01-08, at 1c607bd
One bug was found, in what's reported. No matrix was read or written otherwise than README.md says. In the inputs, `;` is a line break, and the banner is shortened.

### Bug: a bad diagonal hides that a file mixes both triangles
- **Input:** `coordinate real skew-symmetric; 3 3 3; 1 1 5; 2 1 1; 1 3 2`, given to `check` or to `rewrite --repair`.
- **Right answer:** Report both that the diagonal rules out the symmetry, and that both triangles are used with mirrors missing. README.md lists the two under "Wrong headers", and says "Each of these is reported". The second is what warns that this may be a general matrix, whose mirrors shouldn't be filled in.
- **What it did:** Both problems that it names are about (1, 1). The report is the same, byte for byte, as for the file with `3 1 -2` as its last line, which uses one triangle. `--repair` then adds -1 at (1, 2) and -2 at (3, 1), with no word about the triangles. With `1 1 0`, it does say "the file uses both triangles".
- **Also:** Round-off is enough to hide it, as in `coordinate complex hermitian; 3 3 3; 1 1 4 1e-17; 2 1 1 2; 1 3 5 6`. Both files still need `--repair`.

### What was tried
- 12,000 generated files of coordinate lines, with several header mistakes at once and every policy for duplicates, against a separate model of README.md's table. The matrices and exit codes all matched. Besides the bug, a file that isn't square and says hermitian isn't also told that it's not complex, which does no harm.
- The same files gave the same answers from `check` and `rewrite --repair` as the build before `--portable` (1b32220).
- Repeated, empty and misplaced options. File names with line breaks, invalid bytes or 255 characters. Fifteen more paths for `-o` that lead to or near the input. 5,000 files in one `check`.
- A pipe that stalls for 70 seconds, non-blocking pipes, a terminal, 4.6 GB of input, an input replaced during a run, and a size limit met while saving.
- Words that resemble numbers, such as `1,5`, `0x1p3`, `1.#INF` and `1+2i`, which were all refused.
- Half a million positions chosen to upset a hash or a sort, 3 million comments, doubles written out exactly, and complex values of a million digits each took under 4 seconds. Two contrived inputs were slower: 500,000 duplicates of a position that holds a million digits took 9, and 90,000 differences under a tolerance of 10,000 digits took 19.

### For the owner to decide
These were seen and follow README.md or NOTES.md, but could hurt a user. They add to the eight above.

9. **`--duplicates sum` doesn't add the two halves of a symmetric pair.** `coordinate real symmetric; 2 2 2; 2 1 1; 1 2 1` gives 1 at both positions, with exit 0. If those lines are two contributions to be assembled, the user wants 2. The warning only says that (1, 2) isn't below the diagonal. Should `sum` say that it counted the pair once?
10. **A sign inside a value is taken for an exponent, however short.** `coordinate real general; 3 3 1; 2 1 1.5-2` is `ok`, and the value is 0.015, where a loader that uses `scanf` would read 1.5. Fortran leaves out the letter only before three digits. Should a shorter exponent with no letter be reported?
11. **`--portable` writes values that no double can hold, without a warning.** `coordinate real general; 2 2 2; 2 1 1e400; 1 2 1e-400` is written exactly, but a simple loader would get infinity and 0, or fail. Should it warn?
