# Notes

## Rules that must always hold
1. Merging items never charges a student twice for the merged mistake, unless the merge is undone.
2. Splitting an item flags every submission that carried it, and nobody is charged for a part that
   no grader chose. Undoing the split ends those flags.
3. A score is the maximum minus its capped deductions, and is never below zero.
4. No grader overrules someone else's point value for an item. Only the instructor settles it. If
   an item with the instructor's value joins a merge, the merged item has the instructor's value
   too, even if that raises a grader's. An undo puts back the values from before its edit.
5. Every change to a score is on record with what caused it, and the record is never rewritten.
6. Only an assignment's instructor and graders see or change its rubric and marks. Only an edit's
   author or the instructor undoes it.
7. Every marking and edit that was acknowledged stays on record, even through a crash. Marks are
   replaced only by someone who sends their latest revision. An edit that carries a version is made
   on exactly that version of the rubric or not at all, even when graders act at once. One without a
   version may replace work that its author hadn't seen, which is then kept only in the record.
8. Undoing an edit, with no write in between, leaves every current item, cap, dispute, score and
   second look as it was before that edit.
9. Undoing a merge never charges a student for a source that no grader chose for them.
10. The only proposals that the rubric loses by an undo are those of the undone edit's author.
11. A merge with `points` moves each student's score once at most, and leaves no entry in the
    history of a student whose score ends where it began.
12. A write that's repeated with its key within 14 days is done once, and tells nobody about an
    assignment whose staff they've left.
13. When a grader's `points` are only a proposal, the merged item costs what a joining item that
    someone else has valued cost.
14. Once a password is changed, neither the old one nor any earlier token opens the account.

## Other rules

### Point values
- A value that the instructor sends as `reweight` competes like anyone's, and has no weight in a
  merge unless it's in force. Only `settle` ends other people's proposals.
- In a merge, a proposal competes with a grader's `points` even if it isn't in force. An item that
  someone else has disputed counts toward the least at its value in force, even if nobody now
  proposes that. Null `points` are the same as none, and are left out of the recorded `change`.

### Split items
- A split item keeps the group that it had, whose cap applies as it is today. Settling it doesn't
  change what its parts cost. Its dispute is listed until it's settled, even if nobody carries it.
- An undone merge's item counts as split at the time of the merge. It keeps its cost and group, but
  has no proposals and can't be settled.
- Candidates are listed in the order of their ids.

### Edits and undos
- A `version` has to be a whole number of 0 or more that fits in a signed 64-bit integer, and can't
  be null or have an exponent. The recorded `change` doesn't show it.
- An edit's refusals come in this order: a malformed body's 400, an outsider's 404, the 403 for a
  grader's `settle`, `stale_version`, `too_many_edits`, and then its own, such as 409
  `replaced_item`.
- An undo's own come in this order: 400 `unknown_edit` if no edit made that version, even 0 or a
  negative one, then 403 `may_not_undo`, and 409 `cannot_undo`, `already_undone` and `edited_since`.
- `edited_since` names the latest edit that's in the way. An edit concerns the items that it names,
  makes or takes back, and only `set_cap` concerns a cap. Undos, undone edits and markings are never
  in the way, so a chain can be undone from its end.
- When a merge is undone, an older split item gets back just the candidates that it had among the
  sources. A newer one, which could only have meant the merged item, gets all of them.
- A split item that an undo leaves with one candidate becomes that item, even if it's later split.

### Students
- A name is up to 100 bytes of text. It can't have a control character, or a part that's just `.` or
  `..`, and can't be just U+FFFD. Names are compared exactly, so `Sam` and `sam` are two students.
- A name that's blank or too long gets 404 when it's read, and 400 `bad_student` when it's marked.
  That comes after a malformed body's 400 and an outsider's 404, and before a marking's other
  refusals. A path with no name at all gets 404, and one of over 4,096 bytes 414.

### Accounts
- An account's name can't be an email address, or have an `@` after its first character.
- A new password gets 400 if joining would refuse it, as it does the account's name. It may be the
  same as the old one, and still ends the earlier sessions. A refusal changes nothing.
- A wrong old password gets 403 `bad_password`. An account's guesses are slowed after five of those.
  After ten, there's one try every 30 seconds, and the rest get 429, even with the right password.

### Repeated writes
- A repeated write to an assignment gets its first answer if the caller is on its staff now, even if
  they were removed and added again. Anyone else gets an outsider's 404.
- If the server's memory is half full, an answer of over 2,000 bytes isn't kept, and its repeat gets
  409 `already_done`.
- An answer that holds a token isn't kept. So a repeated `/join` gets 409, and a repeated `/login`
  begins another session. A repeated `/password` gets 401 or 403, since its token and old password
  have ended, or else 409 `already_done`.

### Limits, and what's kept
- Once a history is full, nothing more can be marked, and an edit is refused unless all of the
  scores that it moves fit. An edit that moves none is still made.
- One caller may have 1,400,000 idempotency keys at a time, and another gets 429.
- Nothing can be deleted but a grader's seat, and a removed grader's marks, edits and proposals
  stay. An assignment's title, maximum and instructor, and a group's name, can't be changed.
