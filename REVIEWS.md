# Reviews
The three bugs below are fixed, as are old approvals and shared file names. The owner kept the other
behaviors.

## 2027-01-08, of 0f6ba21
One bug, which takes a very large store. No wrong choice, wrong preview or lost data was seen.

### Bug: a model's downloads fail once many live claims match it
**Input.** All of it is within the limits in README.md and NOTES.md.
1. Take 1,000 identifiers, `I0` to `I999`, each padded with `_` to 200 characters.
2. Register `aero` for `os-11`, with devices `d0` to `d249`, each with four of those in turn.
3. Publish one package for `os-11` that claims the first identifier.
4. Publish 106 releases **for `os-10` only**, 62 from one vendor and 44 from another. Each has eight
   packages, and each package claims all 1,000 identifiers. Every preview has no changes.
5. `GET /models/aero/downloads/os-11`.

**Right answer.** 200, with the one package, just as before step 4. None of those releases is for
this system, and publishing changes just the devices that its preview listed (rule 12).

**What it did.** It gave that answer up to the 105th release. From the 106th, every request got 507
`over_memory`, "ask for less at a time". So did `?devices=d0`, and a restart didn't help. The laptop
had no downloads until that release was withdrawn, and nothing warned the engineer.

That is 848,000 matching claims. With identifiers of 44 characters, it took 257 such releases from
five vendors. It also happened with 998 releases of one package each, with 200-character identifiers
and for the model's own system. In these trials, one vendor's full quota wasn't enough.

### For the owner to decide
Each was seen, and none breaks a rule. The first four follow from NOTES.md.
- **Versions are compared across vendors.** On the same identifier, one vendor's old `2019.1` beats
  another's new `3.0`. Should "newer" mean that?
- **A claim on unregistered hardware is never previewed.** A release meant for `aero` went live with
  no changes, and then took a model that was registered later.
- **A withdrawal isn't previewed.** One brought a split set into a laptop's downloads, and nobody
  had to accept that.
- **Demoting a vendor pulls nothing.** Their release stayed live, and withdrawing it brought back
  the older one of theirs that it had replaced.
- **A suggestion for one package can split a live set that the draft didn't.** The draft took both
  of a set's devices, and the suggestion gave one up. The split shows only in the next preview,
  where it does have to be accepted.
- **Two files in one download set can have the same name.** Two vendors' packages, both `driver` 1,
  are both sent as `driver-1.0.0.0.bin`. A client that saves by that name keeps only one.

### What was tried, on the built server
- About 93,000 random drafts on small fleets, with ties, sets, replacements, withdrawals and 217
  kills and restarts. Changes, splits, `outranked_by`, 55,000 suggestions with their `gives_up`, and
  downloads with and without `devices` all agreed with a model written for this review.
- 150 races of three rival replacements and a file swap, 30 of them with a kill, while downloads
  were read. One went live each time, none was seen half done, and each rollback was exact.
- Odd queries, versions, JSON and member names. Strangers and another vendor on a draft's routes.
- Uploads that were cut short, partial, compressed, empty or sent under a used key, and two drafts
  with the same file. Uploads and downloads that took 400 seconds.
- A preview of the largest fleet with nearly two million splits (696 MB, in 4 s), and a download
  with 256 sets that split each other (0.7 s).

## 2027-01-08, of 8e1c069
The code is the same as above, so that bug is still open. This review looked where that one didn't,
and found two more. Both take a very large or a full store. No wrong choice, wrong preview or lost
data was seen.

### Bug 1: nothing can be previewed or published once the store has many live claims
**Input.** All of it is within the limits in README.md and NOTES.md, on a machine with 24 GiB.
1. Register `aero` and `bolt` for `os`, each with one device: (`A1`, `A`) and (`B1`, `A`).
2. As `ann`, draft one package for `os` that claims `A1` and is meant for `aero`, and upload its file.
3. Have seven other vendors each put 62 releases live for `os`. Each has eight packages of 1,000
   claims. The identifiers are all different and 200 characters long, and **no model has any of them**.
4. Preview ann's draft, and then publish it.

To save time in step 3, every four releases were replaced by one with no claims, and those were all
withdrawn at the end. Otherwise each publication takes seconds.

**Right answer.** 200 with one change, on `aero`, as before step 3, and then the draft goes live.
The spec has every upload previewed, and no limit on live claims across vendors is given.

**What it did.** The preview got 507 `over_memory`, "ask for less at a time". Publishing got 500
`unsure`, "it may have been done". The draft has one claim, so ann has nothing to cut down. A restart
didn't help. With 44-character identifiers, withdrawing the last vendor's releases did. Downloads
went on working.

It starts sooner for a draft that needs a suggestion. This is how many such vendors it took:

| The draft previewed | 200 characters | 44 characters |
|-|-|-|
| A set of two that claims `A`, and replaces one small release | 4 | 9 |
| The same, replacing nothing | 5 | 9 |
| One package, claiming `A` or `A1` | 7 (3.5 million claims) | 17 (8.4 million) |

This isn't the downloads' bug above, which needs the claims to match one model.

### Bug 2: a large release can't be withdrawn from a small server whose memory is full
**Input.** Start with `STET_MEMORY=512M`.
1. Register a model, and publish a set of eight packages that it downloads. Each package has 1,000
   claims, all but one of them 200 characters long.
2. Have three other vendors save drafts of that size until one gets 507, which took about 175. Then
   save drafts of 100 such claims until one gets 507 too.
3. As an engineer, `POST /releases/:id/withdraw` for the set.

**Right answer.** 200, and the laptop stops getting it. NOTES.md says that withdrawing takes effect
at once, "since a bad driver has to be pulled without delay". It adds no data.

**What it did.** 507 `memory`, also after a restart, and the laptop still got the set. Deleting five
of the large drafts let it through in one trial, and eight weren't enough in another. A set of six
such packages was refused too, while smaller ones could be withdrawn. It happened in all three trials
with 512M, which is less than README.md says one vendor may use, and in none with 1G or 2G.

### For the owner to decide
Each was seen, and none breaks a rule.
- **A laptop can lose a companion package without the preview saying so.** A live set has `gfx` 1 and
  a `panel` that claims nothing. Publishing `gfx` 2 alone takes `panel` out of the downloads, and the
  preview never mentions it.
- **A laptop can get two versions of one package, with no warning.** Two sets, each with `gfx` and a
  `panel` that claims nothing, win one device each. It gets `panel` 1 and `panel` 2, and no split.
- **An approval outlives a rollback.** After a withdrawal, sending the first publish request again,
  with no idempotency key, puts the bad driver back. Nobody has to look at a new preview.
- **`curl -C -` can't resume a file.** The server sends a range only with `If-Range`, and files may
  be 2 GiB.
- **On a large fleet, a suggestion can give up nearly everything.** With 2,000 models of 30 devices,
  90% of them intended, one package's suggestion reached 1,000 claims and gave up about 208,000 of
  some 216,000 intended changes. `gives_up` does list them.

### What was tried, on the built server
- 45,000 random drafts of up to eight packages, most of them at or just under 1,000 claims, against
  a model written for this review. All 21,000 suggestions kept their promises and could be saved,
  and then previewed with no unintended model. 18 searches on 240,000 choices took under 5 s each.
- Data from 8b466de and d8a426c, opened by this build after a stop and after a kill. Downloads, files,
  sessions and an idempotency key were kept, and old releases could be replaced and brought back.
- A stored file altered, cut short or removed (503, and never wrong bytes), a journal cut short
  (it won't start), a second server on the same data (refused), and the data reached by a link.
- A file withdrawn and replaced during its download, and resumed with its old ETag. Neither mixed
  the two files.
- 64 large previews at once beside downloads and writes, with 1G and 4G. With 1G many previews were
  refused, but the server stayed up and nothing else failed. With 500 callers downloading at once,
  a quarter of the requests got 503, and with 50 none did.
- A withdrawal that passes 4,500 replaced releases on, and one that brings them back (under 0.1 s).
- 150 races of two engineers demoting each other, of which one always remained. Paging, another
  vendor's cursor, very long ids, a role sent with `/join`, and other sessions after a new password.
