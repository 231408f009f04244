# Notes

## Rules that must always hold
1. Merging items never charges a student twice for the merged mistake, unless the merge is undone.
2. Splitting an item flags every submission that carried it, and nobody is charged for a part that
   no grader chose. Undoing the split ends those flags.
3. A score is the maximum minus its capped deductions, and is never below zero.
4. No grader overrules someone else's point value for an item. Only the instructor settles it. If
   an item with the instructor's value joins a merge, the merged item has the instructor's value
   too, even if that raises a grader's. An undo puts back the values from before its edit.
5. Every change to a score is on record with what caused it, and the record is never rewritten.
6. Only an assignment's instructor and graders see or change its rubric and marks. Only an edit's
   author or the instructor undoes it.
7. Every marking and edit that was acknowledged stays on record, even through a crash. Marks are
   replaced only by someone who sends their latest revision. An edit that carries a version is made
   on exactly that version of the rubric or not at all, even when graders act at once. One without a
   version may replace work that its author hadn't seen, which is then kept only in the record.
8. Undoing an edit, with no write in between, leaves every current item, cap, dispute, score and
   second look as it was before that edit.
9. Undoing a merge never charges a student for a source that no grader chose for them.
10. The only proposals that the rubric loses by an undo are those of the undone edit's author.
11. A merge with `points` moves each student's score once at most, and leaves no entry in the
    history of a student whose score ends where it began.
12. A write that's repeated with its key within 14 days is done once, and tells nobody about an
    assignment whose staff they've left.
13. When a grader's `points` are only a proposal, the merged item costs what a joining item that
    someone else has valued cost.
14. Once a password is changed, neither the old one nor any earlier token opens the account.

## Other rules

### Point values
- A value that the instructor sends as `reweight` competes like anyone's, and has no weight in a
  merge unless it's in force. Only `settle` ends other people's proposals.
- A merge's `points` replace its author's proposals for every item that joins it, and nobody else's.
  A grader's are only a proposal if someone else's differs, even one that isn't in force. An item
  that someone else has disputed then counts toward the least at its value in force, even if nobody
  now proposes that.
- If a merge without the instructor's value takes back a split item that anyone but its author had a
  value for, then the joining items that only the author has valued don't count toward the least.
- Someone who merges two of their own items with different values, and gives no `points`, opens a
  dispute, which they can end by reweighting the merged item.

### Split items
- A split item keeps the group that it had, whose cap applies as it is today. Settling it doesn't
  change what its parts cost. Its dispute is listed until it's settled, even if nobody carries it.
- Candidates are listed in the order of their ids.

### Edits and undos
- A `version` of null is malformed, and isn't taken as left out. So is one that has an exponent or
  doesn't fit in a signed 64-bit integer.
- An undo of edit 0, or of a negative one, gets `unknown_edit`.
- When a merge is undone, an older split item gets back just the candidates that it had among the
  sources. A newer one, which could only have meant the merged item, gets all of them.
- An item that an undo leaves with a single candidate stays that item, even if that is later split.

### Students
- Names are compared exactly, so `Sam` and `sam` are two submissions.
- `bad_student` comes after a malformed body's 400 and an outsider's 404, and before a marking's
  other refusals. A path with no student's name at all gets 404, and one of over 4,096 bytes 414.

### Accounts
- A new password may be the same as the old one, and still ends the earlier sessions. It can't be
  the account's name.
- Wrong old passwords count against the account, so while they get 429, so does the right one.

### Limits, and what's kept
- `too_many_edits` comes after `stale_version`, and before an edit's or an undo's own refusals.
- Once a history is full, nothing more can be marked, and an edit is refused unless all of the
  scores that it moves fit. An edit that moves none is still made.
- One caller may have 1,400,000 idempotency keys at a time, and another gets 429.
- Nothing can be deleted but a grader's seat, and a removed grader's marks, edits and proposals
  stay. An assignment's title, maximum and instructor, and a group's name, can't be changed.
