// The teammates' files that have been added in Share, and what has been taken from them.
import browser
import json
import widgets/toasts
import ../mockups/catalog
import ../rules/differences { Difference }
import ../rules/review { Review, Reworded }
import ../rules/taking { Taken }
import ./history
import ./joins
import ./store

pub data AddedFile { name: Text, review: Review }

// Share's dialog owns this, so closing it forgets the files, the messages and what was taken.
pub helper session() {
  // A `file_number` is a position in this list.
  pub var files = List<AddedFile>()
  pub var outcomes = List<Text>()
  pub var taken = Taken()

  pub action add(file: File) {
    queue if running

    contents = await Files.read_text(file) else ""
    name = Files.name(file)
    outcome = merge(name, contents)
    @outcomes.push("{name} {outcome}")
  }

  fn merge(name: Str, contents: Str) -> Text {
    theirs = json.try_decode<Review>(contents) else return "isn't a review."
    added = add_new_remarks(theirs) catch incomplete {
      return "wasn't added, since its remark {incomplete.number} has no words or no device."
    }

    file = AddedFile { name, review: theirs }
    if not @files.has(file) { @files.push(file) }
    report(added, theirs)
  }

  // However many there are, they're one step of Undo, and all are refused if one is.
  pub fn take_theirs(file_number: Int, chosen: [Difference]) {
    history.change(it => take_all(edit it, chosen)) catch refusal {
      match refusal {
        Reworded(reworded) => toasts.show(
          "Another tab changed remark {reworded.latest.number}, so nothing was taken.",
          kind: :warning,
        )
        else => joins.warn_of_other_tab()
      }

      return
    }

    for difference in chosen { @taken.note(file_number, difference) }
  }
}

// Every join is checked before any is made, since two of them may alter the same change of ours.
fn take_all(edit review: Review, chosen: [Difference]) {
  for difference in chosen {
    if difference is :joined(joining) { joins.check_up_to_date(review, joining) }
  }

  for difference in chosen {
    differences.take_theirs(edit review, catalog.screens, difference)
  }
}

// Returns how many there were.
fn add_new_remarks(theirs: Review) -> Int {
  history.change(it => {
    count_before = it.remarks.size
    it.merge(theirs)
    it.remarks.size - count_before
  })
}

fn report(added: Int, theirs: Review) -> Text {
  differing = differences.count_differing(store.review, theirs)
  left_out = differences.deleted(store.review, theirs).size
  joined = differences.joined(catalog.screens, store.review, theirs).size
  var text = if added == 0 {
    "has no new remarks."
  } else {
    "added {added.with_noun("remark", "remarks")}."
  }

  if differing > 0 {
    text.add(" {differing.with_noun("remark differs", "remarks differ")}.")
  }

  if left_out > 0 {
    text.add(" {left_out.with_noun("remark was", "remarks were")} left out as deleted.")
  }

  if joined > 0 {
    text.add(" {joined.with_noun("joined change differs", "joined changes differ")}.")
  }

  text
}
