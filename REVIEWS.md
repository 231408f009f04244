# Reviews

## 2027-01-07, at 56873ee

One small bug. I found no wrong score, lost data, panic or way in for an outsider.

Tried on the built server:
- 290 random runs of 120 edits, undos and markings by three people. I checked each score against its
  deductions and caps, each history, and each immediate undo. Each run was then undone in a random
  order, and came back to the items as they were added.
- Odd points, ids, fields, student names and account names. Outsiders and removed graders. Twelve
  merges, markings or repeats of one key at once.
- Restarts after a kill. A journal cut short and a second server on the same data, both refused.
- 5,000 submissions of 490 marks or more, with paging, and with 249 undone merges of 250 items. No
  edit that I timed took half a second.

Below, the assignment is out of 20. Ines is its instructor, and Ann and Bob are graders.

### Bug

**A stranger can turn a grader's repeated request into a 409.**
- Input: Ann sends `{"type":"add_item","description":"Slip","points":1}` to Ines's assignment with
  `Idempotency-Key: k2`, and gets 201. Eve, who isn't on its staff, makes her own assignment, adds
  Ann as a grader there, and removes her. Ann, still Ines's grader, repeats her request and key.
- Right answer: the same 201, with its `version` and `new_items`. README.md says that a repeated key
  "still gets its first answer", and Ann's rights in this assignment haven't changed.
- What it did: 409 `already_done`. A repeated marking got that too. Nothing was lost or done twice,
  but a client that retries sees a conflict, and doesn't learn its new item's id.

### For the owner to decide

1. **Should points be shown as strings?** The ticket's cases 1 and 5 have `"points": "5.00"` and
   `"6.50"`. The service sends the number `5.00`, as it does for all points, and the tests of those
   cases expect the number. Nothing notes the difference.

README.md or NOTES.md allows each of the rest, but they could hurt. I saw them all.

2. **A grader's merge `points` can still give the two moves that the ticket set out to end.** Ann
   adds item 0 at 3, and Bob item 1 at 8. Ann merges them with `points` 10, and gets 201. The item
   costs 3, which nobody now proposes. Bob agrees to 10, so a student marked [1] goes from 12 to 17
   to 10. This is the open question in NOTES.md.
3. **A grader can get round the instructor's value with nothing listed as disputed.** In each case,
   item 0 is Ines's.
   - It costs 8. Ann adds item 1 at 8 in a group with a cap of 0, and merges [1, 0]. A student
     marked [0] goes from 12 to 20.
   - It's settled at 8. Ann splits it into parts at 0. A student marked with a part has 20.
   - It costs 10, and Sam carries it and Ann's item 1, at 1. Ann splits item 0, and merges one part
     with item 1, with `points` 0. Sam goes from 9 to 20, though he's listed for a second look.
4. **A grader's merge can lower a value until the dispute is settled.**
   - Ines settles an item at 8, Ann proposes 0, and Ines reweights it to 9. The 8 in force is no
     longer hers, so Ann's merge with an item at 0 makes it cost 0.
   - Ann merges an item that Ines settled at 10 with one of Ines's at 1, and it costs 1.
   - Ann merges Bob's item at 8 with her own at 0, and it costs 0.
5. **A mistaken `points` outlasts its undo.** Ann merges her items of 8 and 3 with `points` 25, Vic
   is marked [2], and Ines undoes the merge. Vic keeps 0, though both sources together would leave
   him 9. He's listed for a second look, but settling item 2 gets 409, so each such student has to
   be marked again.
6. **Sending back the marks that were shown loses the sources.** Uma is marked [0, 1], at 8 and 3,
   which are merged at 5. A grader sends the merged item's id back, with an unrelated mark at 1.
   After the undo she has 14 and needs a second look, where her marks would have given 8.
7. **Two separate mistakes can be charged as one until the second look.** Sam is marked [0, 1, 2],
   at 4 each. Item 0 is split into 3 and 4, and item 1 into 5 and 6, all at 4. Then [4, 5] and
   [6, 2] are merged. He has 16, though his marks 0 and 2 can't be the same mistake.
8. **Anyone can put anyone on their staff, and a grader can't leave.** Removing oneself gets 403.
9. **A history can take more memory than README.md's 110 MB.** 200,000 markings of 490 marks, a
   fifth of the limit, took 220 MB. No real course would do that.
