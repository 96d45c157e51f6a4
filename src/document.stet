// A whole file once it's been read: its matrix, and what was noticed on the way.
import ./banner { Banner }
import ./duplicates { Policy, is_refused }
import ./file_body { Body }
import ./flaw { Flaw, any_leaves_doubt }
import ./listing { Listing }
import ./matrix { Matrix, Position, Shape }
import ./mirrors { are_unpaired, expanded_at }
import ./source { are_comments }
import ./survey { Findings, casts_doubt_on, count_unpaired, has_bad_pair }
import ./symmetry { has_symmetry }
import ./value { Value }

pub data Document {
  declared: Banner,
  comments: List<List<u8>>,
  matrix: Matrix,
  listed_count: Int,
  duplicate_count: Int,
  flaws: List<Flaw>,
}

// Where the header and the entries disagree, this goes by the entries and records a flaw.
pub fn Document.parse(contents: [u8], policy: Policy) -> Document {
  // A file is refused only if its lines can't be read, or if the policy refuses its duplicates.
  claim succeeds
    == (Listing.parse(contents) returns file
      and not is_refused(file.entries, policy_for(file, policy)))

  claim if succeeds
      and Listing.parse(contents) returns file
      and duplicates.merge(file.entries, policy_for(file, policy)) returns merged {
    result.declared == file.declared
      and is_matrix_of(result.matrix, file.actual, file.shape, merged)
      and result.is_in_doubt()
        == (any_leaves_doubt(file.flaws) or casts_doubt_on(merged, file.actual.symmetry))
  }

  // Every flaw that was found is passed on, and then any pairs whose halves `sum` didn't add.
  claim if succeeds
      and Listing.parse(contents) returns file
      and duplicates.merge(file.entries, policy_for(file, policy)) returns merged
      and survey.judge(merged, file.actual.symmetry) returns found {
    if policy is :sum and file.actual.field is not :pattern and found.pair_count > 0 {
      result.flaws
        == file.flaws + found.flaws + [:halves_not_added(file.actual.symmetry, found.pair_count)]
    } else {
      result.flaws == file.flaws + found.flaws
    }
  }

  // Unless I let one duplicate overrule another, every value that I listed is where I put it.
  claim if succeeds and policy is :reject | :equal and Listing.parse(contents) returns file {
    every entry in file.entries { result.matrix.entries.get(entry.position) == entry.value }
  }

  // A file is never trusted if it lacks the form, the count or the symmetry that it declares.
  claim if succeeds and not result.is_in_doubt() {
    Body.of(contents).has_form_of(result.declared)
      and has_symmetry(result.matrix, result.declared.symmetry)
  }

  claim if succeeds { are_comments(result.comments) }

  listed = Listing.parse(contents)
  form = listed.actual
  entries = duplicates.merge(listed.entries, policy.for_field(form.field))
  findings = survey.judge(entries, form.symmetry)
  Document {
    declared: listed.declared,
    comments: listed.comments,
    listed_count: listed.entries.size,
    duplicate_count: listed.entries.size - entries.size,
    flaws: listed.flaws + findings.flaws + flaws_of_sum(policy, form, findings.pair_count),
    matrix: whole_matrix(form, listed.shape, entries, findings),
  }
}

pub fn Document.is_in_doubt(self) -> Bool { @flaws.any(found => found.leaves_doubt()) }

// Adds what the file implies to what it lists.
fn whole_matrix(
  form: Banner,
  shape: Shape,
  take entries: Map<Position, Value>,
  findings: Findings,
) -> Matrix {
  proved require shape.rows >= 0 and shape.columns >= 0
  proved require form.symmetry is :general or shape.rows == shape.columns
  proved require every position, _ in entries { shape.contains(position) }
  proved require if form.field is :pattern {
    form.symmetry is not :skew and every _, stored in entries { stored.is_one() }
  }

  proved require findings.read_as
    == if has_bad_pair(entries, form.symmetry) { :general } else { form.symmetry }
  proved require are_unpaired(findings.unpaired, entries, findings.read_as)
  claim is_matrix_of(result, form, shape, old entries)

  mirrors.expand(edit entries, findings.read_as, findings.unpaired)

  // An array stores every position, though a skew-symmetric one doesn't list its diagonal.
  if form.format is :array and form.symmetry is :skew {
    mirrors.fill_diagonal(edit entries, shape.rows)
  }

  Matrix.new(shape, form.field is :pattern, entries)
}

// `sum` adds up duplicates but not the two halves of a pair, so it says how many it counted once. A
// pattern has no values that anyone could expect to be added, so it gets no such word.
fn flaws_of_sum(policy: Policy, form: Banner, pair_count: Int) -> List<Flaw> {
  if policy is not :sum or form.field is :pattern or pair_count == 0 { return [] }
  [:halves_not_added(form.symmetry, pair_count)]
}

// A square matrix whose header has a symmetry never lacks a mirror unless I'm told how many it
// lacks.
pub proof fn lost_mirrors_are_counted(contents: [u8], policy: Policy, position: Position) {
  claim if Document.parse(contents, policy) returns parsed
      and Listing.parse(contents) returns file
      and duplicates.merge(file.entries, policy_for(file, policy)) returns merged
      and file.declared.symmetry is not :general
      and file.shape.rows == file.shape.columns
      and parsed.matrix.entries.has(position)
      and not parsed.matrix.entries.has(position.transposed()) {
    any found in parsed.flaws {
      found is :pair_disagrees(_, _, count) and count == count_unpaired(merged) and count > 0
    }
  }
}

spec fn policy_for(file: Listing, chosen: Policy) -> Policy {
  if chosen is :sum and file.actual.field is :pattern { :first } else { chosen }
}

// The matrix stores just the merged entries, their mirrors and a skew array's diagonal.
spec fn is_matrix_of(a: Matrix, form: Banner, shape: Shape, merged: Map<Position, Value>) -> Bool {
  implied = if has_bad_pair(merged, form.symmetry) { :general } else { form.symmetry }
  a.shape == shape and a.is_pattern == (form.field is :pattern) and every position: Position {
    if expanded_at(merged, implied, position) is some(expected) {
      a.entries.get(position) == expected
    } else if form.format is :array
        and form.symmetry is :skew
        and position.row == position.column
        and a.shape.contains(position) {
      a.entries.get(position) is some(filled) and filled.is_zero()
    } else {
      not a.entries.has(position)
    }
  }
}
