// Decides which findings are signed off.
//
// The order of slides can't matter, because a finding is judged only by its kind, its key and how
// many copies of it the draft has.
import ./check { Kind, Leftover, Outcome, Review }
import ./deck { Place }
import ./listing { Key }
import ./marks { Entry, Mark }

spec fn copies_in(file: [Entry], key: Key) -> Int { file.count(entry => entry.key == key) }

spec fn marks_in(file: [Entry], key: Key) -> Int {
  file.count(entry => entry.key == key and entry.mark is not none)
}

spec fn marks_a_copy(file: [Entry], key: Key) -> Bool {
  any entry in file { entry.key == key and entry.mark is not none }
}

spec fn marks_every_copy(file: [Entry], key: Key) -> Bool {
  every entry in file {
    if entry.key == key { entry.mark is not none }
  }
}

// The rule for one file, which is judged alone.
spec fn is_signed_by(file: [Entry], key: Key, kind: Kind, copies_in_draft: Int) -> Bool {
  kind is not :name(_)
    and marks_a_copy(file, key)
    and if kind is :figure | :unedited {
      marks_every_copy(file, key) and copies_in_draft <= copies_in(file, key)
    }
}

// How many copies of a finding one file has, how many of those it marks, and its first reason.
data Tally { copies: Int = 0, marked: Int = 0, reason: Text? = none }

type Tallies = Map<Key, Tally>

spec fn is_tally_of(tallies: Tallies, file: [Entry]) -> Bool {
  every key: Key {
    if tallies.get(key) is some(tally) {
      tally.copies == copies_in(file, key) and tally.marked == marks_in(file, key)
    } else {
      copies_in(file, key) == 0 and marks_in(file, key) == 0
    }
  }
}

fn tallies_of(file: [Entry]) -> Tallies {
  claim follows_the_rule(result, file)

  var tallies = Tallies()
  for at, entry in file {
    invariant is_tally_of(tallies, file[..at])

    edit tally = tallies.get_or_insert(entry.key, Tally {})
    tally.copies += 1
    mark = entry.mark else continue
    tally.marked += 1
    if tally.reason is none { tally.reason = mark.reason }
  }

  tallies
}

// A figure can be right in one place and wrong in another, and its copies can't be told apart.
fn Tally.signs_off(self, kind: Kind, copies_in_draft: Size) -> Bool {
  @marked > 0 and match kind {
    :name(_) => false
    :description => true
    :figure | :unedited => @marked == @copies and copies_in_draft <= @copies
  }
}

spec fn follows_the_rule(tallies: Tallies, file: [Entry]) -> Bool {
  every key: Key {
    every kind: Kind {
      every copies_in_draft: Size {
        (tallies.get(key) is some(tally) and tally.signs_off(kind, copies_in_draft))
          == is_signed_by(file, key, kind, copies_in_draft)
      }
    }
  }
}

fn mark_for(key: Key, kind: Kind, copies_in_draft: Size, files: [Tallies]) -> Mark? {
  claim (result is not none) == any file in files {
    file.get(key) is some(tally) and tally.signs_off(kind, copies_in_draft)
  }

  var mark: Mark? = none
  for file in files {
    tally = file.get(key) else continue
    if not tally.signs_off(kind, copies_in_draft) { continue }
    mark = Mark { reason: tally.reason }
    if tally.reason is not none { break }
  }

  mark
}

fn is_marked(key: Key, files: [Tallies]) -> Bool {
  files.any(file => file.get(key) is some(tally) and tally.marked > 0)
}

spec fn copies_among(leftovers: [Leftover], key: Key, old_places: [Place]) -> Int {
  leftovers.count(found => listing.key_of(found, old_places) == key)
}

spec fn copies_across(reviews: [Review], key: Key, old_places: [Place]) -> Int {
  reviews.sum(review => copies_among(review.leftovers, key, old_places))
}

fn count_copies(reviews: [Review], old_places: [Place]) -> Map<Key, Size> {
  claim every key: Key {
    (result.get(key) else 0) == copies_across(reviews, key, old_places)
  }

  var copies = Map<Key, Size>()
  for index, review in reviews {
    invariant every key: Key {
      (copies.get(key) else 0) == copies_across(reviews[..index], key, old_places)
    }

    for at, found in review.leftovers {
      invariant every key: Key {
        (copies.get(key) else 0)
          == copies_across(reviews[..index], key, old_places)
            + copies_among(review.leftovers[..at], key, old_places)
      }

      copies.get_or_insert(listing.key_of(found, old_places), 0) += 1
    }
  }

  copies
}

// A finding has a mark if it's signed off, and is otherwise still a leftover.
pub data Finding { found: Leftover, mark: Mark? }

// `findings` has a list for each of the outcome's reviews. `has_marked_name` says that a file tries
// to sign off an old name that's among them.
pub data Draft { outcome: Outcome, findings: List<List<Finding>>, has_marked_name: Bool }

pub fn Draft.new(take outcome: Outcome, signed_files: [List<Entry>]) -> Draft {
  // No finding is lost, added, changed or moved.
  claim result.outcome == outcome
  claim result.findings.size == outcome.reviews.size
  claim every at, page in result.findings {
    page.size == outcome.reviews[at].leftovers.size
      and every index, finding in page { finding.found == outcome.reviews[at].leftovers[index] }
  }

  claim every page in result.findings {
    every finding in page {
      key = listing.key_of(finding.found, outcome.old_places)
      (finding.mark is not none) == any file in signed_files {
        is_signed_by(
          file,
          key,
          finding.found.kind,
          copies_across(outcome.reviews, key, outcome.old_places),
        )
      }
    }
  }

  // Whatever that rule says, nothing is waved through unseen, and an old name never is.
  claim every page in result.findings {
    every finding in page {
      key = listing.key_of(finding.found, outcome.old_places)
      if finding.mark is not none {
        finding.found.kind is not :name(_) and any file in signed_files { marks_a_copy(file, key) }
      }
    }
  }

  files = signed_files.map(file => tallies_of(file))
  copies = count_copies(outcome.reviews, outcome.old_places)
  findings = outcome.reviews.map(review => review.leftovers.map(found => {
    key = listing.key_of(found, outcome.old_places)
    copies_in_draft = copies.get(key) else panic("every finding was counted")
    Finding { found, mark: mark_for(key, found.kind, copies_in_draft, files) }
  }))

  has_marked_name = outcome.reviews.any(
    review => review.leftovers.any(
      found => found.kind is :name(_)
        and is_marked(listing.key_of(found, outcome.old_places), files)
    )
  )
  Draft { outcome, findings, has_marked_name }
}

pub spec fn Draft.is_clean(self) -> Bool {
  every page in @findings {
    every finding in page { finding.mark is not none }
  }
}

pub fn Draft.leftover_count(self) -> Int {
  claim (result == 0) == @is_clean()

  @findings.sum(page => page.count(finding => finding.mark is none))
}

pub fn Draft.signed_count(self) -> Int {
  // Each finding is counted once, as a leftover or as signed off.
  claim result + @leftover_count() == @findings.sum(page => page.size)

  @findings.sum(page => page.count(finding => finding.mark is not none))
}

// However the draft's slides are reordered, each one has the same findings signed off.
pub proof fn order_changes_no_sign_off(
  outcome: Outcome,
  moved: Outcome,
  signed_files: [List<Entry>],
  from: Size,
  to: Size,
) {
  require is_permutation(outcome.reviews, moved.reviews), outcome.old_places == moved.old_places
  require from < outcome.reviews.size, to < moved.reviews.size
  require outcome.reviews[from] == moved.reviews[to]

  claim if Draft(outcome, signed_files) returns before {
    if Draft(moved, signed_files) returns after {
      every at, finding in before.findings[from] {
        (finding.mark is none) == (after.findings[to][at].mark is none)
      }
    }
  }

  // Only the number of copies looks beyond one slide, and a sum is the same in any order.
  prove every key: Key {
    copies_across(outcome.reviews, key, outcome.old_places)
      == copies_across(moved.reviews, key, outcome.old_places)
  } by {
    permutation_sum(
      outcome.reviews,
      moved.reviews,
      review => copies_among(review.leftovers, key, outcome.old_places),
    )
  }
}
