# Living Grading Rubric

This is an HTTP service for a course's graders, who revise one rubric while they mark with it. A
rubric lists mistakes and the points that each costs. When someone merges, splits or reweights its
items, the service carries the existing marks along, recomputes the scores, and lists the
submissions that need a second look. The instructor settles disagreements about points, and can see
which edits changed whose score. A mistaken edit can be undone.

## Running it

    stet build
    tmp/main

It listens on 127.0.0.1:8080 and keeps its data in data/. `HOST`, `PORT` and `DATA` change those.
Anyone who can reach it may make an account, so keep it on a trusted network.

Run this example against a new server, in another shell. It needs curl and jq.

```sh
site=127.0.0.1:8080
sign_up() { curl -s $site/join -d "name=$1&password=a+long+password" | jq -r .token; }
call() { curl -s -H "Authorization: Bearer $1" -X "$2" "$site$3" ${4:+--json} ${4:+"$4"}; echo; }

# Ines makes an assignment, so she's its instructor. She adds Ann as a grader.
ines=$(sign_up ines)
ann=$(sign_up ann)
a=/assignments/$(call $ines POST /assignments '{"title":"Linked lists","maximum":20}' | jq -r .id)
call $ines POST $a/graders '{"name":"ann"}'

# They add items 0 and 1, and Ann marks Sam with both. Sam has 14.
call $ines POST $a/edits '{"type":"add_item","description":"Skips the last node","points":3}'
call $ann POST $a/edits '{"type":"add_item","description":"Off by one","points":3}'
call $ann PUT $a/submissions/sam '{"marks":[0,1]}'

# Those are one mistake, so Ann merges them into item 2. Sam is charged once, and has 17.
call $ann POST $a/edits '{"type":"merge","items":[0,1],"description":"Wrong loop bound"}'
call $ann GET $a/submissions/sam

# Ann wants it to cost 5, but Ines said 3, so it's disputed. Ines settles it at 4, and Sam has 16.
call $ann POST $a/edits '{"type":"reweight","item":2,"points":5}'
call $ines GET $a/disputes
call $ines POST $a/edits '{"type":"settle","item":2,"points":4}'
call $ann GET $a/submissions/sam

# Ann splits it into items 3 and 4. Sam keeps 16 until she has chosen one, and then has 18.
call $ann POST $a/edits '{"type":"split","item":2,"parts":[
  {"description":"Stops early","points":2},{"description":"Runs off the end","points":5}]}'
call $ann GET $a/second-look
call $ann PUT $a/submissions/sam '{"marks":[3],"revision":1}'

# Ines sees each change to Sam's score, and what caused it.
call $ines GET $a/submissions/sam/history
```

## How it works

An assignment's **staff** are its instructor and its graders. An **item** is one mistake in its
rubric, and a **mark** says that a student made that mistake. An item may be in a **group**, whose
**cap** is the most that its items cost together. A score is the maximum minus the capped
deductions, and is never below zero. Each **edit** to the rubric makes its next **version**, and a
new rubric is version 0. An item is **current** until it's merged or split.

### Points and disputes

A **proposal** is a value that someone has named for an item. The value **in force** is the one that
students are charged. If a proposal differs from it, the item is **disputed**, until everyone agrees
or the instructor **settles** it. An item has **the instructor's value** if one of her proposals is
in force, however she named it.

Disputes protect an item's value, and not a student's score. A grader can change a score with no
dispute by a cap, a regrouping, a merge into another group, a merge of a split item's part, or new
marks. A split's parts cost what its author says, even if the item was settled. All of that is on
record.

### Splits and second looks

When an item is split, the service doesn't guess which part a mark meant. The mark is `undecided`,
and its submission needs a **second look**. The item's **candidates** are the current items that it
may mean: its parts, or whatever later merges and splits have made of them. To take the second look,
send the marks again with the candidates that apply, if any, in place of the split item.

Until then the mark costs the split item's own points. It costs nothing if it could be the same
mistake as another of the student's marks that's current or was split later, whether or not that one
is charged.

### Merges

A merge replaces its **sources** by one new item. If they include all of a split item's candidates,
nothing is left to decide, so the merge **takes back** that split item, whose marks then stand for
the new one. The sources and the items that are taken back **join** the merge, except for an undone
merge's item.

The new item has the proposals of all that join, and is disputed if they differ. If the merge gives
`points`, those replace its author's proposals. The item costs the first of these that applies:
1. It costs the `points`, if they're the instructor's or nobody else's proposal differs.
2. It costs the least of the joining items that have the instructor's value, if any do.
3. It costs the least of the joining items that someone else has a proposal for, if the merge gives
   `points` or takes back such an item.
4. It costs the least of all the joining items.

### Undos

An undo is an edit like any other. It leaves unrelated later edits and the stored marks as they are,
and the undone edit is then shown with `undone_by`, the version of its undo.
- Undoing a rewording, a value, a regrouping or a cap puts back what was there just before, even if
  that reopens a dispute.
- Undoing a merge brings back its sources and what it took back, and marks stand for what they did
  before. The merge's own item becomes a split one, with the sources as its candidates.
- Undoing a split makes the item current again. Its parts are merged into it, and lose their values.

## Routes

`POST /join` makes an account from a `name` and a `password`, and `POST /login` takes the same. Both
return a bearer `token`, and `POST /logout` ends it. `POST /password` takes an `old_password` and a
`new_password` in JSON, ends all of the account's sessions, and returns a new token. Students have
no accounts.

`POST /assignments` takes a `title` and a `maximum`, and makes the caller its instructor.
`GET /assignments` lists the caller's. The rest are under `/assignments/:id`, and give 404 to anyone
who isn't on its staff.

| Route | Who | What it does |
|-|-|-|
| `GET` (the assignment itself) | staff | Shows its title and staff |
| `POST /graders` | instructor | Adds the account with this `name` as a grader |
| `DELETE /graders/:name` | instructor | Removes a grader |
| `GET /rubric` | staff | Shows its version, groups and items, and what became of replaced items |
| `POST /edits` | staff | Makes one of the edits below, and returns the ids of what it added |
| `GET /disputes` | staff | Shows the rubric's `version`, and lists the `items` with competing point values. One that has been split has its `candidates` |
| `PUT /submissions/:student` | staff | Sets the `marks`, a list of item ids |
| `GET /submissions/:student` | staff | Shows the translated marks, the deductions before caps, and the score |
| `GET /submissions` | staff | Lists them all |
| `GET /second-look` | staff | Lists those that carry a split item |
| `GET /edits` | staff | Lists the edits, or for a grader their own. `?changed_scores=true` keeps those that moved a score |
| `GET /edits/:version/scores` | instructor | Lists the scores that one edit moved |
| `GET /submissions/:student/history` | instructor | Lists a student's markings, and the edits that moved their score |

Lists other than `/disputes` have `results` and `next`. Pass `next` as `?from=` for the following
page, and `?limit=` for up to 500 at a time. An error is `{"error": code, "message": text}`. A
student's name is percent-encoded in the path, as in `2027%2FCS%2F001`.

| An edit's `type` | Its fields | Notes |
|-|-|-|
| `add_item` | `description`, `points`, `group` | `group` is optional |
| `reword` | `item`, `description` | |
| `reweight` | `item`, `points` | Replaces the caller's proposal. It takes effect if nobody else's differs, and otherwise the item is disputed and keeps its value |
| `settle` | `item`, `points` | For the instructor. It takes effect, and replaces all proposals. The item may be a split one, but not an undone merge's |
| `merge` | `items`, `description`, `points` | `points` is optional. The new item is in the first one's group |
| `split` | `item`, `parts` | Each part has a `description` and `points`, and joins the item's group |
| `regroup` | `item`, `group` | With no `group`, the item leaves its group |
| `add_group` | `name`, `cap` | `cap` is optional |
| `set_cap` | `group`, `cap` | With no `cap`, the group has none |
| `undo` | `edit` | Undoes the edit that made that version. For its author or the instructor |

Marks may name items from any version, since ids are never reused. An edit may only name current
items, or settle a split one. An addition or an undo can't be undone, and nor can an edit while a
later one concerns the same item or cap.

Three things keep people from replacing each other's work, or repeating their own:
- To replace a submission's marks, send the `revision` that you read. If someone has marked it
  since, you get 409 `stale_revision`.
- An edit may carry the `version` that you read. If the rubric has changed since, you get 409
  `stale_version`. An edit without one is made on the rubric as it is by then.
- A write that's repeated with its `Idempotency-Key` header within 14 days is done once, and gets
  its first answer, even after a restart. Later than that, it counts as a new write.

NOTES.md has the finer rules, such as the order of refusals.

## What's proved, and what's only tested

`stet prove --thorough` checks the proofs, and `stet test --thorough --scripts` runs the tests. The
numbers below are those of the rules in NOTES.md.

These are proved for every rubric and any marks (src/edits.stet, promises.stet and
undo_promises.stet):
- A rubric accepts an edit other than an undo exactly when it's valid and there's room. The edit
  does what's said above, including what a merged item costs (13), and changes no other wording,
  group, cap, value or proposal.
- (1) A student who carried any of a merge's sources is charged for the merged item exactly once,
  and for none of the sources. The marks stay one item until that merge is undone.
- (2) A split moves no score, charges nobody for a part, and flags every submission that carried the
  item. A submission needs a second look exactly when it carries a split item, and an item stays
  split until that's undone, or a merge or an undo makes its candidates one item.
- (3) A student is charged for just what their marks stand for, as said above, and the score is the
  maximum minus the capped deductions, or zero if that would be less.
- (4) A reweighting changes a value only if nobody else's differs. The instructor can settle any
  current or split item that has a proposal, which puts her value in force and ends the dispute.
- (4) Through any run of edits, your proposal is in force or its item is listed as disputed. Once
  it's in force, others can lower the item by a merge, but can raise it above your value only by a
  merge that gives it the instructor's. Once hers is in force, the item keeps one of her values, and
  never a higher one. These promises end when the item is settled, that person names a value for it
  again, or an edit that made or valued it is undone.
- (8) Undoing an edit at once brings back every item, cap and dispute, and earlier marks have the
  same score and second look.
- (9, 10) Undoing a merge charges a student for a source exactly when one of their marks stood for
  it before the merge, and an undo loses no proposal but those of the edit's author. Both assume
  that the edit's items are still as it left them.

These are proved of the service (src/write_rules.stet, score_rules.stet, access.stet and
revising.stet). The first four cover every route that writes, including any that's added later:
- (4, 6) Only staff edit or mark. Only the instructor chooses graders or settles, and an assignment
  keeps its one instructor. Only an edit's author or the instructor undoes it.
- (5) A stored rubric changes only by one recorded edit, exactly as that edit says, and in its
  sender's name. The record keeps what the edit replaced, which is what an undo puts back.
- (5, 7) Each marking is on record with its author and marks, and raises the revision by one. No
  assignment, rubric or submission is removed, and the record is never rewritten.
- (5, 11) Every score that a write moves gets one entry in its student's history, with the true
  scores from before and after. An edit has none for a score that it didn't move.
- (6) An assignment's rows are opened only for someone on its staff, or by the store's indexes and
  rules. The check for that gives everyone else the same 404.
- (12) Every write to an existing assignment makes that check before a repeat can get its stored
  answer. That each route names the right assignment is only tested.
- (7) The function that makes an edit refuses any `version` but the current one.

The proofs trust the library's sign-in and store. They say nothing of a request that panics or runs
out of time, or of rows that were saved before a rule was added.

The rest is only tested, by the scenes in src/scenes and against a plain model in src/model.tests:
- The routes accept valid requests, save what was sent, and answer with what's stored.
- (6) Each read checks its own caller, only the instructor sees the history and other people's
  edits, and no reply tells an outsider anything about an assignment. How long a reply takes isn't
  tested.
- The right undos are refused, even when people act at once. The right candidates come back, in
  order, when edits are undone out of turn, and only an undone merge's item has no proposals.
- An undo of a merge or a split leaves a sound rubric. That's also checked on every call.
- (7) A request with a stale `revision` or `version` is refused, even when graders act at once, and
  acknowledged work survives a crash or a power failure.
- (12) A repeat within 14 days is done once, through restarts and changes of staff.
- (14) A change of password ends the old one and every earlier token, even in a race or a crash.
- Bad names, passwords and points are refused, refusals come in order, and the limits on
  assignments, staff, submissions, edits and history hold. The gate tries the last with a small
  limit, and `slow/run.sh` tries the real one.

## Limits

Points run from 0 to 10,000, with two decimal places. An instructor may have 100 assignments. Each
may have 100 staff, 100 groups, 500 items (counting replaced ones), 5,000 submissions, 10,000 edits
and 1,000,000 entries in its students' histories. A write past one of those gets 409. The staff have
to be trusted, since one grader can use them up, and then even a settlement or an undo is refused.

An assignment with a full history takes about 110 MB of memory, and an edit to the largest one holds
up everyone's writes for about a second. Each edit keeps what it replaced, which came to 140 MB when
an item with 500 proposals was settled and unsettled until the edits ran out. A write with an
idempotency key keeps its answer for 14 days, which came to 200 KB for a marking of 500 items.

**A forgotten password can't be reset,** and an instructor can't be replaced. So if she forgets
hers, she loses her assignments for good once her sessions end, at most 30 days after she logged in.
Their graders can still edit and mark, but nobody can do what only she may.

## Data from older builds

**Back up the data before you upgrade,** since an older build may refuse it once this one has opened
it. This build opens what older ones stored, with these differences:
- An edit that was stored before the service had an undo gets `cannot_undo`, since its record
  doesn't have what it replaced. Newer edits of the same rubric can be undone.
- A merged item keeps the cost that it was stored with, even if the same merge would now give
  another.
- An idempotency key that was stored before keys lasted 14 days lasts one day.
- Older builds withheld a caller's stored answers when they left any staff, and those stay withheld.
  A repeat gets 409 `already_done` if its caller is on the assignment's staff.
- An account that's named by an email address can log in and be an instructor, but can't be added as
  a grader.
