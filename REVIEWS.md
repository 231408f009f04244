# Reviews

## 2027-01-07, at 56873ee

One small bug. I found no wrong score, lost data, panic or way in for an outsider.

Tried on the built server:
- 290 random runs of 120 edits, undos and markings by three people. I checked each score against its
  deductions and caps, each history, and each immediate undo. Each run was then undone in a random
  order, and came back to the items as they were added.
- Odd points, ids, fields, student names and account names. Outsiders and removed graders. Twelve
  merges, markings or repeats of one key at once.
- Restarts after a kill. A journal cut short and a second server on the same data, both refused.
- 5,000 submissions of 490 marks or more, with paging, and with 249 undone merges of 250 items. No
  edit that I timed took half a second.

Below, the assignment is out of 20. Ines is its instructor, and Ann and Bob are graders.

### Bug

**A stranger can turn a grader's repeated request into a 409.**
- Input: Ann sends `{"type":"add_item","description":"Slip","points":1}` to Ines's assignment with
  `Idempotency-Key: k2`, and gets 201. Eve, who isn't on its staff, makes her own assignment, adds
  Ann as a grader there, and removes her. Ann, still Ines's grader, repeats her request and key.
- Right answer: the same 201, with its `version` and `new_items`. README.md says that a repeated key
  "still gets its first answer", and Ann's rights in this assignment haven't changed.
- What it did: 409 `already_done`. A repeated marking got that too. Nothing was lost or done twice,
  but a client that retries sees a conflict, and doesn't learn its new item's id.

### For the owner to decide

1. **Should points be shown as strings?** The ticket's cases 1 and 5 have `"points": "5.00"` and
   `"6.50"`. The service sends the number `5.00`, as it does for all points, and the tests of those
   cases expect the number. Nothing notes the difference.

README.md or NOTES.md allows each of the rest, but they could hurt. I saw them all.

2. **A grader's merge `points` can still give the two moves that the ticket set out to end.** Ann
   adds item 0 at 3, and Bob item 1 at 8. Ann merges them with `points` 10, and gets 201. The item
   costs 3, which nobody now proposes. Bob agrees to 10, so a student marked [1] goes from 12 to 17
   to 10. This is the open question in NOTES.md.
3. **A grader can get round the instructor's value with nothing listed as disputed.** In each case,
   item 0 is Ines's.
   - It costs 8. Ann adds item 1 at 8 in a group with a cap of 0, and merges [1, 0]. A student
     marked [0] goes from 12 to 20.
   - It's settled at 8. Ann splits it into parts at 0. A student marked with a part has 20.
   - It costs 10, and Sam carries it and Ann's item 1, at 1. Ann splits item 0, and merges one part
     with item 1, with `points` 0. Sam goes from 9 to 20, though he's listed for a second look.
4. **A grader's merge can lower a value until the dispute is settled.**
   - Ines settles an item at 8, Ann proposes 0, and Ines reweights it to 9. The 8 in force is no
     longer hers, so Ann's merge with an item at 0 makes it cost 0.
   - Ann merges an item that Ines settled at 10 with one of Ines's at 1, and it costs 1.
   - Ann merges Bob's item at 8 with her own at 0, and it costs 0.
5. **A mistaken `points` outlasts its undo.** Ann merges her items of 8 and 3 with `points` 25, Vic
   is marked [2], and Ines undoes the merge. Vic keeps 0, though both sources together would leave
   him 9. He's listed for a second look, but settling item 2 gets 409, so each such student has to
   be marked again.
6. **Sending back the marks that were shown loses the sources.** Uma is marked [0, 1], at 8 and 3,
   which are merged at 5. A grader sends the merged item's id back, with an unrelated mark at 1.
   After the undo she has 14 and needs a second look, where her marks would have given 8.
7. **Two separate mistakes can be charged as one until the second look.** Sam is marked [0, 1, 2],
   at 4 each. Item 0 is split into 3 and 4, and item 1 into 5 and 6, all at 4. Then [4, 5] and
   [6, 2] are merged. He has 16, though his marks 0 and 2 can't be the same mistake.
8. **Anyone can put anyone on their staff, and a grader can't leave.** Removing oneself gets 403.
9. **A history can take more memory than README.md's 110 MB.** 200,000 markings of 490 marks, a
   fifth of the limit, took 220 MB. No real course would do that.

## 2027-01-07, second review, at af2af7b

One more small bug. The code is as it was for the first review, so that one's bug and points still
stand. I found no wrongly computed score, lost data, panic or way in for an outsider.

Tried on the built server, where the first review hadn't looked:
- Data from five older builds, each stopped cleanly and killed. Rubrics, scores, histories, sessions
  and keys came through. Edits from before there was an undo get `cannot_undo`, and the last build's
  are undone just as it undid them. Each older build refused the newer data, which still opened.
- Sixteen kills and clean stops while eight callers wrote, with each cut-off request then repeated
  under its key. Also a journal that can't grow (507), one replaced while in use (503), and data
  reached through a link. Every acknowledged write was kept, and none was done twice.
- 42,000 undos, in a random order among merges and splits. I replayed 4,600 of those runs without
  their undone edits, and got the same items, values, proposals, candidates and score.
- Misspelled and repeated fields, odd paths and queries, another assignment's cursor, 7,500 damaged
  cursors, logging out, and README.md's example.
- 30 edits or 60 lists at once on 5,000 submissions, and an item with 9,000 proposals.

### Bug

**A request that's repeated with its key after a day is done again.** I saw this in a scenario test
of the real `main`, which can skip a day.
- Input: Sam carries an item at 5, in group 0. Ann sends `{"type":"set_cap","group":0,"cap":2}` with
  `Idempotency-Key: k2`, and gets 201 with version 4. Ines sets the cap to 5, and Sam has 15. Ann's
  client repeats the request and key 25 hours later, as it might after a weekend offline.
- Right answer: the first 201, and Sam keeps 15. README.md says that a write that repeats a key "is
  done once", and neither it nor NOTES.md gives a time limit. After 23 hours, that's what happens.
- What it did: 201 with a new version. Ines's cap was replaced, and Sam had 18. A repeated
  `add_item` made a second item, which can't be undone or deleted.

### For the owner to decide

These go on from the first review's.

10. **A grader's undo of a split wipes out other people's second looks, for good.** Ann splits
    Ines's item of 8 into 2 and 8. Ines takes Sam's second look and chooses the 2, so he has 18. Ann
    undoes the split, and he has 12 and isn't listed. The undo can't be undone. After the same split
    is made again he still has 12, and has to be marked again. The ticket for undos asks for this.
11. **Settling an undone merge's sources doesn't reach its marks.** This goes further than point 5.
    Ann merges two items with `points` 5, Sam is marked [2], and she undoes the merge. Ines settles
    both sources at 0. Sam still has 15 until his second look, though either answer would give 20.
12. **A password can't be changed or reset.** An assignment's instructor can't be changed either, so
    if she forgets hers, nobody can settle a dispute, choose graders or read a history once her
    sessions end. Neither README.md nor NOTES.md says so.
13. **Account names can look alike.** Anyone can join as `аnn`, with a Cyrillic `а`, beside `ann`.
14. **A grader who tries can go past README.md's costs.** No real course would do either of these.
    - A merge that names one item 15,000 times is accepted. With 400 proposals on that item it took
      2.9 s, where README.md says that an edit holds up writes for about a second.
    - With 9,000 proposals on an item, 152 more merges of it took the server to 460 MB, and the
      next got 413 `over_memory`. Settling and marking still worked.
