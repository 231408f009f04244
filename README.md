# Living Grading Rubric

An HTTP service where graders revise one rubric while they mark with it. It carries existing marks
through merged, split and reweighted items, recomputes scores, lists the submissions that need a
second look, and shows the instructor which edits changed whose score. A mistaken edit can be
undone.

The service is for a trusted network and trusted staff. Anyone who can reach it may make an account
and 100 assignments, each of which takes about 110 MB of memory once its history is full. Any grader
can use up an assignment's limits, and an edit to the largest assignment holds up everyone's writes
for about a second. Each edit also keeps what it replaced, which came to 140 MB when an item with
500 proposals was settled and unsettled until the edits ran out. A write with an idempotency key
keeps its answer in memory for 14 days, which came to 200 KB for a marking of 500 items.

## Running it

    stet build
    tmp/main

It listens on 127.0.0.1:8080 and keeps its data in data/. `HOST`, `PORT` and `DATA` change those.
With curl and jq:

```sh
token=$(curl -s 127.0.0.1:8080/join -d 'name=ines&password=a+long+password' | jq -r .token)
call() { curl -s -X "$1" "127.0.0.1:8080$2" -H "Authorization: Bearer $token" ${3:+--json "$3"}; echo; }
a=/assignments/$(call POST /assignments '{"title":"Linked lists","maximum":20}' | jq -r .id)

call POST $a/edits '{"type":"add_item","description":"Skips the last node","points":3}'
call POST $a/edits '{"type":"add_item","description":"Off by one","points":3}'
call PUT $a/submissions/sam '{"marks":[0,1]}'                # Sam has 14.

call POST $a/edits '{"type":"merge","items":[0,1],"description":"Wrong loop bound"}'
call GET $a/submissions/sam                                  # Sam has 17, and carries item 2.

call POST $a/edits '{"type":"split","item":2,"parts":[
  {"description":"Stops early","points":2},{"description":"Runs off the end","points":5}]}'
call GET $a/second-look                                      # Sam still has 17, and is listed.
call PUT $a/submissions/sam '{"marks":[4],"revision":1}'     # Sam has 15.
call GET $a/submissions/sam/history
```

## Routes

Anyone can make an account with `POST /join`, which takes a `name` and a `password`, as `POST
/login` does. Both return a bearer token, and `POST /logout` ends it. A name can't be an email
address, or have an `@` after its first character. Students have no accounts.

`POST /password` takes a signed-in caller's `old_password` and `new_password`, in JSON. It returns a
new `token`, and ends all of the account's earlier sessions. A wrong old password gets 403
`bad_password`, and guesses are slowed after five of those. After ten, there's one try every 30
seconds, and the rest get 429. A new password that joining would refuse gets 400. A refusal changes
nothing.

**A forgotten password can't be reset.** An assignment's instructor can't be replaced either. So
once her sessions end, at most 30 days after she logged in, an instructor who has forgotten hers
loses her assignments for good. Their graders can still edit and mark, but nobody can settle a
dispute, add or remove a grader, list or undo other people's edits, or read a student's history.

`POST /assignments` takes a `title` and a `maximum`, and makes the caller its instructor.
`GET /assignments` lists the caller's. The rest are under `/assignments/:id`, and give 404 to anyone
who isn't on its staff.

| Route | Who | What it does |
|-|-|-|
| `GET` (the assignment itself) | staff | Shows its title and staff |
| `POST /graders` | instructor | Adds the account with this `name` as a grader |
| `DELETE /graders/:name` | instructor | Removes a grader |
| `GET /rubric` | staff | Shows its version, groups and items, and what became of replaced items |
| `POST /edits` | staff | Makes one of the edits below, and returns the ids of what it added |
| `GET /disputes` | staff | Shows the rubric's `version`, and lists the `items` with competing point values. One that has been split has its `candidates` |
| `PUT /submissions/:student` | staff | Sets the `marks`, a list of item ids |
| `GET /submissions/:student` | staff | Shows the translated marks, the deductions before caps, and the score |
| `GET /submissions` | staff | Lists them all |
| `GET /second-look` | staff | Lists those that carry a split item |
| `GET /edits` | staff | Lists the edits, or for a grader their own. `?changed_scores=true` keeps those that moved a score |
| `GET /edits/:version/scores` | instructor | Lists the scores that one edit moved |
| `GET /submissions/:student/history` | instructor | Lists a student's markings, and the edits that moved their score |

Lists other than `/disputes` have `results` and `next`. Pass `next` as `?from=` for the following
page, and `?limit=` for up to 500 at a time. An error is `{"error": code, "message": text}`.

| An edit's `type` | Its fields | Notes |
|-|-|-|
| `add_item` | `description`, `points`, `group` | `group` is optional |
| `reword` | `item`, `description` | |
| `reweight` | `item`, `points` | Replaces the caller's proposal. It takes effect if nobody else's differs, and otherwise the item is disputed and keeps its value |
| `settle` | `item`, `points` | For the instructor. It takes effect, and replaces all proposals. The item may be a split one, but not an undone merge's |
| `merge` | `items`, `description`, `points` | `points` is optional. The new item is in the first one's group. What it costs is below |
| `split` | `item`, `parts` | Each part has a `description` and `points`, and joins the item's group |
| `regroup` | `item`, `group` | With no `group`, the item leaves its group |
| `add_group` | `name`, `cap` | `cap` is optional |
| `set_cap` | `group`, `cap` | With no `cap`, the group has none |
| `undo` | `edit` | Undoes the edit that made that version. For its author or the instructor |

### Repeating a write

A write that's repeated with its `Idempotency-Key` header **within 14 days** is done once, and gets
its first answer, even after a restart. Later than that, it counts as a new write. An edit's
`version` guards such a late retry, which then gets 409 `stale_version`, and so does a marking's
`revision`. If the server's memory is half full, an answer of over 2,000 bytes isn't kept, and a
repeat gets 409 `already_done`.

A repeated write to an assignment gets its first answer if the caller is on its staff now, even if
they were removed and added again. Anyone else gets an outsider's 404.

An answer that holds a token isn't kept. So a repeated `/join` gets 409, and a repeated `/login`
begins another session. A repeated `/password` gets 401 or 403, since its token and old password
have ended, or else 409 `already_done`.

### Editing the version that you read

A new rubric is version 0, and each edit adds 1. Marking doesn't change the version. Any edit may
carry the `version` that its author read, from `/rubric` or `/disputes`. If that isn't the current
one, the edit gets 409 `stale_version`, and nothing changes. An edit without a `version` is made on
the rubric as it is by then. The recorded `change` doesn't show the `version`.

A `version` has to be a whole number of 0 or more. The 400 for a malformed body, an outsider's 404
and the 403 for a grader's `settle` come before `stale_version`, and the edit's other refusals come
after it. A repeated `Idempotency-Key` still gets its first answer.

### What a merged item costs

The items that join a merge are its sources, and any split item that it takes back by merging all of
its candidates, except an undone merge's. An item has the instructor's value when one of her
proposals for it equals its points in force, however she named that value.

Without `points`, if any joining item has the instructor's value, the merged item costs the least of
those that have it, whoever sends the merge. Otherwise it costs the least of the joining items
(NOTES.md has an exception, for taking back a split). Either way it keeps every proposal, and is
disputed if they differ.

With `points`, as in `{"type": "merge", "items": [0, 1], "description": "Loop bound", "points": 5}`,
the merged item costs those, and each score moves once at most. They replace their author's earlier
values, so merging one's own items opens no dispute. Null is the same as leaving them out, and the
recorded `change` has `points` only if they were given.

A merge is never a settlement, so other people's proposals stay, and the item is disputed if one of
those differs from the `points`. The instructor's `points` still take effect then. **A grader's are
then only a proposal,** since no grader overrules someone else's value. The instructor's value still
comes first. Otherwise the item costs the least of the joining items that someone else has valued.

### Undoing an edit

`{"type": "undo", "edit": 3}` undoes the edit that made version 3. It's an edit like any other, so
it makes the next version, counts toward the limits, and is on record with the scores that it moves.
Unrelated later edits stay in force, and no stored marks change. Wherever the undone edit is shown,
it then has `undone_by`, the version of its undo.

- **Reword, reweight, settle, regroup or set_cap:** what it changed is as it was just before, even
  if that reopens a dispute.
- **Merge:** the sources are current again, an item that it took back is split again, and marks
  stand for what they did before. The merge's own item becomes a split one, with the sources as its
  candidates, and counts as split at the time of the merge. It keeps its cost and group, but has no
  proposals and can't be settled.
- **Split:** the item is current again. Its parts are merged into it, and their values are dropped.

Other split items' candidates follow, and one that's left with a single candidate becomes that item.

After `stale_version`, an undo's refusals come in this order:

| Refusal | When |
|-|-|
| 400 `unknown_edit` | No edit made that version |
| 403 `may_not_undo` | The caller is neither its author nor the instructor |
| 409 `cannot_undo` | It's an `add_item`, an `add_group` or an undo |
| 409 `already_undone` | It has been undone |
| 409 `edited_since` | A later edit concerns one of the same items, or the same group's cap. The message gives the latest one's version |

An edit concerns the items that it names, makes or takes back, and only `set_cap` concerns a cap.
Undos, undone edits and markings are never in the way, so a chain can be undone from its end.

## Marks

Item ids are never reused, so marks may name items from any version of the rubric. An edit may only
name current items, or settle a split one, and otherwise gets 409. To replace a submission's marks,
send the `revision` that you read. If someone else has marked it since, you get 409.

A student's name is up to 100 bytes of text, percent-encoded in the path, as in `2027%2FCS%2F001`.
It can't have a control character, or a part that's just `.` or `..`, and can't be just U+FFFD.
Staff who mark a student whose name is blank or too long get 400 `bad_student`. Reading such a
student gets 404.

A mark of a split item is `undecided`, and lists the `candidates` that it may mean. To take the
second look, send the marks again with that item replaced by the candidates that apply, if any.
Until then it costs the split item's own points, unless it could be the same mistake as another of
the student's marks.

Points run from 0 to 10,000, with two decimal places. An instructor may have 100 assignments. Each
may have 100 staff, 100 groups, 500 items (counting replaced ones), 5,000 submissions, 10,000 edits
and 1,000,000 entries in its students' histories. A write past one of those gets 409.

## Data from older builds

**Back up the data before you upgrade,** since an older build may refuse it once this one has opened
it. This build opens what older ones stored, with these differences:
- An edit that was stored before the service had an undo gets `cannot_undo`, since its record
  doesn't have what it replaced. Newer edits of the same rubric can be undone.
- A merged item keeps the cost that it was stored with, even if the same merge would now give
  another.
- An idempotency key that was stored before keys lasted 14 days lasts one day.
- Older builds withheld a caller's stored answers when they left any staff, and those stay withheld.
  A repeat gets 409 `already_done` if its caller is on the assignment's staff.
- An account that's named by an email address can log in and be an instructor, but can't be added as
  a grader.

## What's proved, and what isn't

The numbers are those of the rules in NOTES.md.

### The rubric

These are proved for every rubric and any marks (src/promises.stet, undo_promises.stet, edits.stet,
and the modules they call).

Edits, marks and scores:
- A rubric accepts an edit other than an undo exactly when its items are current, its groups exist,
  it has two or more sources or parts if it needs them, and there's room. A settlement may also name
  a split item that has a proposal.
- An accepted edit does what's said above, including what a merged item costs. No edit changes
  another item's wording, group, value or proposals, another group's cap, or the maximum.
- (1) After a merge, a submission that carried any of the sources is charged for the merged item
  exactly once, and for none of the sources. Merged marks stay one item through any later edits,
  until the merge that made that item is undone. No two of a submission's deductions could be the
  same item.
- (2) After a split, a submission that carried the item needs a second look and is charged for none
  of the parts, and no score moves. The item's candidates are its parts, and they follow later
  merges and splits.
- (2) A submission needs a second look exactly when it carries a split item. An item stays split
  until its split is undone, or a merge or an undo makes all of its candidates one item.
- (3) A student is charged for each current item that their marks stand for. They're also charged
  for each split one, unless it could be the same mistake as another of theirs that's current or was
  split later, whether or not that one is charged. They're charged for nothing else.
- (3) A score is the maximum minus the capped deductions, or zero if that would be less.

Point values (rule 4):
- A reweighting changes an item's value only if nobody else's differs.
- A current or split item can be settled if anyone has a proposal for it, which leaves out an undone
  merge's item. Settling puts the value in force, and ends the dispute.
- If an item with the instructor's value joins a merge, the merged item has one of her values.
- If someone else has proposed a different value for an item that joins a merge, a grader's `points`
  can't lower what the merged item costs, or raise it above what that item cost, and it's listed as
  disputed. (13) It then costs what a joining item that someone else has valued cost.
- If nobody else has a value for any joining item, a merge's `points` are its only value, and it
  isn't disputed.
- If someone else has a value for an item, a grader who splits it and at once merges the parts
  leaves its value as it was, unless their `points` are what everyone else has proposed for it.

Point values, through any run of edits:
- Your value stays with the item's marks as a proposal. If it isn't in force, the item is listed as
  disputed, even after a split.
- Once your value is in force, other people can't raise the item above it, except by a merge that
  gives it the instructor's value. They can lower it, by a merge with a cheaper item. The
  instructor's `points` in a merge can move it either way.
- Once the instructor's value is in force, the item keeps one of her values, and never a higher one.
  A grader's merge with a cheaper item of hers does lower it.

Those three end when the item is settled, or when that person names a value for it again, by a
reweighting or a merge's `points`. So an instructor who reweights a disputed item, and doesn't
settle it, can lose that protection. They also end at the undo of a reweighting or a settlement of
the item, or of the merge or split that made it.

**Rule 4 protects an item's value, and not a student's score.** A grader can change a score with no
dispute at all by a cap, a regrouping, a merge into another group, a merge of a split item's part,
or new marks. A split's parts cost what its author says, even if the item was settled. Each of those
is on record.

Undos:
- (8) Undoing an edit at once brings back every item, cap and dispute, and any marks from before
  have the same score and second look. The order of candidates is only tested.
- (9) Undoing a merge charges a student for a source exactly when they have a mark that stood for it
  before the merge. A mark that was sent as the merged item's id isn't one of those.
- (10) An undo loses no proposal but those of the edit's author.

The last two assume that the items that the edit concerns are still as it left them. That an undo is
refused otherwise is only tested. An undo of a merge or a split also checks, on every call, that it
leaves a sound rubric, and that an item that's left with one candidate had no proposals. It would
get 500 otherwise. That this never happens is only tested.

Once an assignment's edits or history are full, the service can refuse an edit that the rubric would
accept, even a settlement or an undo.

### The service

Proved for every route that writes, including any that's added later (src/state.stet). All but the
last are also checked on every write:
- (4, 6) Only staff edit or mark. Only the instructor chooses graders or settles, and an assignment
  keeps its one instructor. Only an edit's author or the instructor undoes it.
- (5) A stored rubric changes only by one recorded edit, exactly as that edit says, and in the name
  of whoever sent it. The record keeps what the edit replaced, and that's what its undo puts back.
  So the promises above apply to each stored rubric, and to its own instructor.
- (5, 7) Each marking is on record with its author and its marks, and raises the revision by one. No
  assignment, rubric or submission is removed, and the record is never rewritten.
- (5, 11) Every score that a write moves gets one entry in its student's history. Each entry has the
  true scores from before and after, and an edit has none for a score that it didn't move.

Also proved (src/access.stet, main.stet and revising.stet):
- (6) An assignment's rows are opened only for a member with a seat on it, or by the store's indexes
  and rules. The check for a seat gives everyone else the same 404, whatever is stored. Students'
  names and the counts of rows are kept outside the rows, so hiding those is only tested.
- (12) Every write to an existing assignment goes through one function, which checks the caller's
  seat before a repeat can get its stored answer. That each route gives it the right assignment is
  only tested.
- (7) The function that makes an edit refuses one that carries any version but the current one, and
  changes nothing. An edit that it accepts makes the next version.

The proofs trust the library's sign-in and store. They say nothing of a request that panics or runs
out of time, or of rows that were saved before a rule was added.

Only tested, mostly against a plain model in src/model.tests:
- That the routes save the edit or the marks that were sent, accept valid requests, and send back
  what's stored and what the proved functions answer. That includes which `points` get 400.
- (6) That each read asks for its own caller's seat, that only the instructor sees the history and
  other people's edits, and that no route tells an outsider anything about an assignment, even that
  it exists. How long a reply takes isn't tested.
- Which undos are refused, even when people act at once, and `undone_by`. Also that the right
  candidates come back when edits are undone out of order, and that only an undone merge's item has
  no proposals.
- (7) That marks with a stale revision are refused, and that the route for edits passes on the
  `version` that was sent, even when graders act at once. Also the order of an edit's refusals, and
  that acknowledged work survives a crash or a power failure.
- (12) That a repeat within 14 days is done once and gets its first answer, through restarts and
  changes of staff.
- (14) That a change of password ends the old one and every earlier token, even in a race or a
  crash. Also which new passwords are refused, and that guesses are slowed.
- Which students' names are refused, and what each refusal says.
- The limits on assignments, staff, submissions, edits and history entries. The gate tries the last
  with a small limit, and `slow/run.sh` tries the real one.
