# Notes

## Open questions about the spec
Should a fingerprint from a build before rule 17 still work? Those builds didn't record withdrawals,
so any of their drafts may have been withdrawn. To keep the rule, each needs a fresh preview.

## Rules that must always hold
1. A device never gets a more general package when a more specific one is live, however new the
   general one is. Between equally specific ones, it gets the newest.
2. A laptop downloads all of a matched set, or none of it.
3. The preview lists every device whose package would change, and no other.
4. What goes live is what an engineer previewed. Nobody can swap its claims or files afterward.
5. Following a suggestion never takes over a model that the upload wasn't meant for, and never has a
   package match a registered device that it didn't match in the draft.
6. A vendor can't see or change another vendor's draft, or change what any laptop downloads.
7. No upload adds a split unless its preview listed that split and an engineer accepted it.
8. The downloads show every split that stands, and no other.
9. Following a suggestion never leaves a laptop with less of a matched set than the draft would have
   given it, unless it leaves that laptop as it was.
10. Following a suggestion never hides a split on a laptop that still gets the set.
11. No request raises a vendor's total of entries above 500,000, and one vendor's total never gets
    another's draft refused under that limit.
12. Publishing changes just the devices that its preview listed, and leaves none without a driver
    unless an engineer accepted that.
13. No download ever sees a replacement or its withdrawal half done, even after a crash.
14. Publishing a release and then withdrawing it, with nothing changed between, gives every laptop
    exactly the downloads that it had before.
15. A device gets the same choice whichever other devices are named with it.
16. Drafts that fill the server's memory never stop an engineer from withdrawing a release.
17. A withdrawn release goes live again only on a preview made since it was last withdrawn.
18. Downloads never fail because of the claims of releases that the laptop doesn't get.
19. Previewing or publishing never fails because of live claims that match no registered device.

## Other rules
- On a model and system, a matched set is *split* wherever the set is downloaded, one of its members
  claims one of a device's identifiers, and that device gets a package from another release. Each
  such member and device is one split, whatever the model's other devices get. A release of one
  package is no matched set, and is never split.
- A member that loses a device only to another member of its set isn't outranked, so a suggestion
  may drop its claim on that device.
- An outranked set is still downloaded whole if any member is chosen, and the device keeps its
  better match.
- Downloads for just some `devices` have the whole of each set that a named device chose (rule 2),
  and all of its splits, even on devices that weren't named (rule 8). A set that no named device
  chose isn't downloaded, so neither it nor its splits are shown.
- A bad `devices` gets 400 even if the path's model or system is no valid name. Its commas may be
  sent as `%2C`.
- Newer means the higher version, across vendors too, whenever it was uploaded. If two members of
  one set tie, the one that its manifest lists first wins.
- The vendor names the intended models in the upload. A change on any other model is unintended,
  even on a device that had no driver, or one that only loses a replaced release.
- Identifiers are opaque, and are compared whole, ignoring case. There are no wildcards. System
  versions are labels, so `os-11` says nothing about `os-11.1`.
- A version has up to four numbers, so 1.2 equals 1.2.0.0, and 1.10 is newer than 1.9.
- A matched set comes from one vendor, and its packages share one list of systems. A package in it
  may claim nothing, and is then served only along with the others.
- A draft keeps a package's file while its name and version stay the same. A file can't be empty.
- A file is for the version that its package had when the upload began. If the package has another
  by the time the file has arrived, the upload gets 409 `stale_upload`.
- An approval goes stale when the draft or its effects change, or the release is withdrawn. It also
  does if any model or live release changes during the publish request, and can then be sent again.
- Only publishing is previewed. Withdrawing a release or registering a model takes effect at once,
  since a bad driver has to be pulled without delay. A new model gets whatever live packages match
  it. Either can split a set without anyone accepting that, and the downloads then show it.
- A withdrawn release's files stop being public. If it's published again, it's last in a tie.
- A release replaces others whatever their versions, and on all of their systems, even those that it
  doesn't support. The ids in `replaces` aren't entries.
- A draft keeps its `replaces` when one of them stops being live. It can still be read, uploaded to
  and deleted, and an edit is judged by its new manifest.
- The reply `cannot_replace` is the same for an unknown id, a draft and another vendor's release.
- A suggestion keeps the harmless claims, and replaces the others by the most general harmless
  identifiers of the intended devices that rule 5 allows. It drops systems only if that gives up
  less. It isn't sure to be the best possible, and it may leave a package with no claims, so read
  `gives_up`. A device listed there keeps its package.
- For one package, a suggestion gives up single devices. For a matched set, it either makes the
  draft's changes and splits on a model and system, or changes nothing there and lists all of the
  intended changes in `gives_up`. A claim that would win a device there is then no longer harmless,
  so giving up one model may force giving up another.
- Where a set is kept, a member that is split from it goes on claiming that device. If its claim has
  to go, it takes the most general harmless identifier that doesn't win the device. If there is
  none, or a member would need over 1,000 claims, that model and system is given up.
- A suggestion keeps `replaces`, and is sought as if those releases were gone. It's null if the one
  found would change a model that isn't intended, or a device that it gives up. For a matched set,
  that is any device of a model and system that it gives up. No second best is offered.
- A member's name may be an email address, but nobody checks that it's theirs. So before giving a
  role, an engineer has to ask the person which name they joined by.
- An engineer can't change their own role. A demoted vendor's live releases stay live.
- A name has 1 to 64 of `a-z 0-9 . _ -`, and an identifier 1 to 200 printable ASCII characters with
  no spaces. A model has up to 16 systems and 256 devices, each with up to 32 identifiers. A release
  has up to 8 packages, each with up to 1,000 claims and a file of up to 2 GiB.
- The store takes 2,000 models, and 250,000 choices (each model's devices times its systems). A
  vendor may have 5,000 releases and 200 GiB of files.
- A vendor who is already over the limit on entries can do whatever doesn't raise their total. A
  suggestion takes no account of the limit, so following one may be refused.
- An engineer has the same limit on idempotency keys as a vendor. A reply of over 1 MiB isn't kept,
  so its repeat gets 409 `already_done`.
