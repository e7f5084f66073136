// Decides which findings are signed off.
//
// The order of slides can't matter, because a finding is judged only by its kind, its key and how
// many copies of it the draft has.
import ./check { Kind, Leftover, Outcome }
import ./listing { Key }
import ./marks { Entry, Mark }

// How many copies of a finding one file has, how many of those it marks, and its first reason.
data Tally { copies: Int = 0, marked: Int = 0, reason: Text? = none }

type Tallies = Map<Key, Tally>

fn tallies_of(file: [Entry]) -> Tallies {
  var tallies = Tallies()
  for entry in file {
    edit tally = tallies.get_or_insert(entry.key, Tally {})
    tally.copies += 1
    mark = entry.mark else continue
    tally.marked += 1
    if tally.reason is none { tally.reason = mark.reason }
  }

  tallies
}

// A figure can be right in one place and wrong in another, and its copies can't be told apart.
fn Tally.signs_off(self, kind: Kind, copies_in_draft: Int) -> Bool {
  @marked > 0 and match kind {
    :name(_) => false
    :description => true
    :figure | :unedited => @marked == @copies and copies_in_draft <= @copies
  }
}

fn mark_for(key: Key, kind: Kind, copies_in_draft: Int, files: [Tallies]) -> Mark? {
  var mark: Mark? = none
  for file in files {
    tally = file.get(key) else continue
    if not tally.signs_off(kind, copies_in_draft) { continue }
    mark = Mark { reason: tally.reason }
    if tally.reason is not none { break }
  }

  mark
}

fn is_marked(key: Key, files: [Tallies]) -> Bool {
  files.any(file => file.get(key) is some(tally) and tally.marked > 0)
}

fn keys_of(outcome: Outcome) -> List<Key> {
  outcome.reviews.flat_map(
    review => review.leftovers.map(leftover => listing.key_of(leftover, outcome.old_places))
  )
}

fn count_copies(keys: [Key]) -> Map<Key, Int> {
  var copies = Map<Key, Int>()
  for key in keys { copies.increment(key) }
  copies
}

// A finding has a mark if it's signed off, and is otherwise still a leftover.
pub data Finding { found: Leftover, mark: Mark? }

// `findings` has a list for each of the outcome's reviews. `has_marked_name` says that a file tries
// to sign off an old name that's among them.
pub data Draft { outcome: Outcome, findings: List<List<Finding>>, has_marked_name: Bool }

pub fn Draft.new(take outcome: Outcome, signed_files: [List<Entry>]) -> Draft {
  files = signed_files.map(file => tallies_of(file))
  copies = count_copies(keys_of(outcome))
  findings = outcome.reviews.map(review => review.leftovers.map(found => {
    key = listing.key_of(found, outcome.old_places)
    copies_in_draft = copies.get(key) else panic("every finding was counted")
    Finding { found, mark: mark_for(key, found.kind, copies_in_draft, files) }
  }))

  has_marked_name = outcome.reviews.any(
    review => review.leftovers.any(
      found => found.kind is :name(_)
        and is_marked(listing.key_of(found, outcome.old_places), files)
    )
  )
  Draft { outcome, findings, has_marked_name }
}

pub spec fn Draft.is_clean(self) -> Bool {
  every page in @findings {
    every finding in page { finding.mark is not none }
  }
}

pub fn Draft.leftover_count(self) -> Int {
  claim (result == 0) == @is_clean()

  @findings.sum(page => page.count(finding => finding.mark is none))
}

pub fn Draft.signed_count(self) -> Int {
  @findings.sum(page => page.count(finding => finding.mark is not none))
}
