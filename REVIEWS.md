# Reviews

## 2027-01-08, of 0f6ba21
One bug, which takes a very large store. No wrong choice, wrong preview or lost data was seen.

### Bug: a model's downloads fail once many live claims match it
**Input.** All of it is within the limits in README.md and NOTES.md.
1. Take 1,000 identifiers, `I0` to `I999`, each padded with `_` to 200 characters.
2. Register `aero` for `os-11`, with devices `d0` to `d249`, each with four of those in turn.
3. Publish one package for `os-11` that claims the first identifier.
4. Publish 106 releases **for `os-10` only**, 62 from one vendor and 44 from another. Each has eight
   packages, and each package claims all 1,000 identifiers. Every preview has no changes.
5. `GET /models/aero/downloads/os-11`.

**Right answer.** 200, with the one package, just as before step 4. None of those releases is for
this system, and publishing changes just the devices that its preview listed (rule 12).

**What it did.** It gave that answer up to the 105th release. From the 106th, every request got 507
`over_memory`, "ask for less at a time". So did `?devices=d0`, and a restart didn't help. The laptop
had no downloads until that release was withdrawn, and nothing warned the engineer.

That is 848,000 matching claims. With identifiers of 44 characters, it took 257 such releases from
five vendors. It also happened with 998 releases of one package each, with 200-character identifiers
and for the model's own system. In these trials, one vendor's full quota wasn't enough.

### For the owner to decide
Each was seen, and none breaks a rule. The first four follow from NOTES.md.
- **Versions are compared across vendors.** On the same identifier, one vendor's old `2019.1` beats
  another's new `3.0`. Should "newer" mean that?
- **A claim on unregistered hardware is never previewed.** A release meant for `aero` went live with
  no changes, and then took a model that was registered later.
- **A withdrawal isn't previewed.** One brought a split set into a laptop's downloads, and nobody
  had to accept that.
- **Demoting a vendor pulls nothing.** Their release stayed live, and withdrawing it brought back
  the older one of theirs that it had replaced.
- **A suggestion for one package can split a live set that the draft didn't.** The draft took both
  of a set's devices, and the suggestion gave one up. The split shows only in the next preview,
  where it does have to be accepted.
- **Two files in one download set can have the same name.** Two vendors' packages, both `driver` 1,
  are both sent as `driver-1.0.0.0.bin`. A client that saves by that name keeps only one.

### What was tried, on the built server
- About 93,000 random drafts on small fleets, with ties, sets, replacements, withdrawals and 217
  kills and restarts. Changes, splits, `outranked_by`, 55,000 suggestions with their `gives_up`, and
  downloads with and without `devices` all agreed with a model written for this review.
- 150 races of three rival replacements and a file swap, 30 of them with a kill, while downloads
  were read. One went live each time, none was seen half done, and each rollback was exact.
- Odd queries, versions, JSON and member names. Strangers and another vendor on a draft's routes.
- Uploads that were cut short, partial, compressed, empty or sent under a used key, and two drafts
  with the same file. Uploads and downloads that took 400 seconds.
- A preview of the largest fleet with nearly two million splits (696 MB, in 4 s), and a download
  with 256 sets that split each other (0.7 s).
