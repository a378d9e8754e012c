import ./samples { chunk_files, color_files, review_of, user_files }

fn verdicts(review: Review) -> Text {
  List.filled_by(review.written.size, id => review.verdict(id).name[..1]).join("")
}

test "accepting a group leaves a file's other differences alone" {
  var review = review_of(color_files())
  review.decide(:group(0), :accepted)
  expect verdicts(review) == "aaua"
  expect review.comparison.files[1].contents(review.accepted_in(1))
    == "colour is 5\nend colour\n".bytes
  expect review.total() == Tally { undecided: 1, accepted: 3, unwritten: 3 }
}

test "a member's own verdict outlasts its group's, until it's cleared" {
  var review = review_of(color_files())
  review.decide(:passage(1), :rejected)
  review.decide(:group(0), :accepted)
  expect verdicts(review) == "arua"
  expect review.tally(review.comparison.groups[0].members)
    == Tally { accepted: 2, rejected: 1, unwritten: 2 }
  review.decide(:passage(1), :undecided)
  expect verdicts(review) == "aaua"
}

test "undo takes back one decision at a time, and skips those that changed nothing" {
  var review = review_of(color_files())
  review.decide(:group(0), :accepted)
  review.decide(:passage(3), :rejected)
  review.decide(:group(0), :accepted)
  expect review.undo() == :passage(3) and verdicts(review) == "aaua"
  expect review.undo() == :group(0) and verdicts(review) == "uuuu"
  expect review.undo() is none
}

test "a file needs writing while it differs from the decisions" {
  var review = review_of(color_files())
  review.decide(:group(1), :rejected)
  expect review.files_to_write() == []
  review.decide(:group(0), :accepted)
  review.mark_written(0)
  expect review.files_to_write() == [1]
  review.mark_written(1)
  _ = review.undo()
  expect review.files_to_write() == [0, 1] and review.written_in(1) == [true, false, true]
}

test "a family's verdict reaches its own passages, and one undo takes it back" {
  var review = review_of(chunk_files())
  review.decide(:family(0), :accepted)
  review.decide(:family(1), :rejected)
  expect verdicts(review) == "ararararu"
  expect review.undo() == :family(1) and verdicts(review) == "auauauauu"
}

test "a member outranks its group, and a group its family, whichever came first" {
  var review = review_of(user_files())
  var decisions: List<(Target, Verdict)> = [
    (:passage(1), :accepted),
    (:group(1), :rejected),
    (:family(0), :accepted),
  ]
  while not decisions.is_empty() {
    (target, verdict) = decisions.remove(each(0..decisions.size))
    review.decide(target, verdict)
  }

  expect verdicts(review) == "aaaau"
  review.decide(:passage(1), :undecided)
  expect verdicts(review) == "araau"
  review.decide(:group(1), :undecided)
  expect verdicts(review) == "aaaau"
  review.decide(:family(0), :undecided)
  expect verdicts(review) == "uuuuu"
}
