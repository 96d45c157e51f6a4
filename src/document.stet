// A whole file once it's been read: its matrix, and what was noticed on the way.
import ./banner { Banner }
import ./duplicates { Policy }
import ./flaw { Flaw }
import ./listing { Listing }
import ./matrix { Matrix, Position }
import ./mirrors
import ./value { Value }

pub data Document {
  declared: Banner,
  comments: List<List<u8>>,
  matrix: Matrix,
  listed_count: Int,
  duplicate_count: Int,
  flaws: List<Flaw>,
}

// Where the header and the entries disagree, this goes by the entries and records a flaw.
pub fn Document.parse(contents: [u8], policy: Policy) -> Document {
  listed = Listing.parse(contents)
  actual = listed.actual
  is_pattern = actual.field is :pattern

  // A pattern has no values to add up.
  var entries =
    duplicates.merge(listed.entries, if is_pattern and policy is :sum { :first } else { policy })
  listed_count = listed.entries.size
  duplicate_count = listed_count - entries.size

  var flaws = listed.flaws
  mirror_flaw = mirrors.find_flaw(entries, actual.symmetry)
  if mirror_flaw is some(found) { flaws.push(found) }

  // A pair that disagrees shows that the file is really a general one, which implies nothing.
  if mirror_flaw is not some(:pair_disagrees(_, _)) {
    mirrors.expand(edit entries, actual.symmetry)
  }

  // An array stores every position, though a skew-symmetric one doesn't list its diagonal.
  if actual.format is :array and actual.symmetry is :skew {
    for index in 1..=listed.shape.rows {
      _ = entries.get_or_insert(Position { row: index, column: index }, Value.zero())
    }
  }

  Document {
    declared: listed.declared,
    comments: listed.comments,
    matrix: Matrix { shape: listed.shape, is_pattern, entries },
    listed_count,
    duplicate_count,
    flaws,
  }
}

pub fn Document.is_in_doubt(self) -> Bool { @flaws.any(found => found.leaves_doubt()) }
