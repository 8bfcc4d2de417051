# Notes
README.md explains the words that are used here.

## Open questions about the spec
There are none.

## Rules that must always hold
1. A device never gets a more general package when a more specific one is live, however new the
   general one is. Between equally specific ones, it gets the newest. It gets the same choice
   whichever other devices are named with it.
2. A laptop downloads all of a matched set, or none of it.
3. The preview lists every device whose package would change, and no other. Publishing changes just
   those, and leaves none without a driver unless an engineer accepted that.
4. What goes live is what an engineer previewed, and nobody can swap its claims or files afterward.
   A withdrawn release goes live again only on a preview made since it was last withdrawn.
5. No upload adds a split unless its preview listed that split and an engineer accepted it. The
   downloads show every split that stands, and no other.
6. Following a suggestion never takes over a model that the upload wasn't meant for, and never has a
   package match a registered device that it didn't match in the draft.
7. Following a suggestion either leaves a laptop as it was, or gives it no less of a matched set
   than the draft would have. It never hides a split on a laptop that still gets the set.
8. A vendor can't see or change another vendor's draft, or change what any laptop downloads.
9. No request raises a vendor's total of entries above 500,000, and one vendor's total never gets
   another's draft refused under that limit.
10. No download ever sees a replacement or its withdrawal half done, even after a crash.
11. Publishing a release and then withdrawing it, with nothing changed between, gives every laptop
    exactly the downloads that it had before.
12. Drafts that fill the server's memory never stop an engineer from withdrawing a release.
13. Claims that can't affect an answer never make it fail. For the downloads, those are the claims
    of releases that the laptop doesn't get. For previewing and publishing, they are the live claims
    that match no registered device.

## Other rules
### Choosing and downloading
- Newer means the higher version, across vendors too, whenever it was uploaded. If two members of
  one set tie, the one that its manifest lists first wins.
- A version has up to four numbers, so 1.2 equals 1.2.0.0, and 1.10 is newer than 1.9.
- Identifiers are opaque, and are compared whole, ignoring case. There are no wildcards. System
  versions are labels, so `os-11` says nothing about `os-11.1`.
- A matched set comes from one vendor, and its packages share one list of systems. A package in it
  may claim nothing, and is then served only along with the others.
- A bad `devices` gets 400 even if the path's model or system is no valid name. Its commas may be
  sent as `%2C`.

### Drafts and their files
- A draft keeps a package's file while its name and version stay the same. A file can't be empty.
- A file is for the version that its package had when the upload began. If the package has another
  by the time the file has arrived, the upload gets 409 `stale_upload`.
- A draft keeps its `replaces` when one of them stops being live. It can still be read, uploaded to
  and deleted, and an edit is judged by its new manifest.
- The reply `cannot_replace` is the same for an unknown id, a draft and another vendor's release.

### Publishing and withdrawing
- A change on a model that the upload isn't meant for is unintended even on a device that had no
  driver, or one that only loses a replaced release.
- A release replaces others whatever their versions, and on all of their systems, even those that it
  doesn't support.
- Publishing also gets `stale_preview` if any model or published release changes during the request,
  and can then be sent again.
- A fingerprint from a build that didn't record withdrawals stays stale.
- Only publishing is previewed. Withdrawing a release or registering a model takes effect at once,
  since a bad driver has to be pulled without delay. A new model gets whatever live packages match
  it. Either can split a set without anyone accepting that, and the downloads then show it.

### Suggestions
- A suggestion keeps the harmless claims, and replaces the others by the most general harmless
  identifiers of the intended devices that rule 6 allows. It drops systems only if that gives up
  less. It isn't sure to be the best possible, and it may leave a package with no claims, so read
  `gives_up`. A device listed there keeps its package.
- Where a matched set is given up on a model and system, `gives_up` lists all of the intended
  changes there. A claim that would win a device there is then no longer harmless, so giving up one
  model may force giving up another.
- Where a set is kept, a member that is split from it goes on claiming that device. If its claim has
  to go, it takes the most general harmless identifier that doesn't win the device. If there is
  none, or a member would need over 1,000 claims, that model and system is given up.
- A member that loses a device only to another member of its set isn't split, so a suggestion may
  drop its claim on that device.
- A suggestion is sought as if the releases in `replaces` were gone. It's null if the one found
  would change a model that isn't intended, or a device that it gives up. For a matched set, that is
  any device of a model and system that it gives up. No second best is offered.

### Members and limits
- A member's name may be an email address, but nobody checks that it's theirs. So before giving a
  role, an engineer has to ask the person which name they joined by.
- An engineer can't change their own role. A demoted vendor's live releases stay live, and their
  replaced ones can still come back.
- A name has 1 to 64 of `a-z 0-9 . _ -`, and an identifier 1 to 200 printable ASCII characters with
  no spaces. A model has up to 16 systems and 256 devices, each with up to 32 identifiers. A release
  has up to 8 packages, each with up to 1,000 claims and a file of up to 2 GiB.
- The store takes 2,000 models, and 250,000 choices (each model's devices times its systems). A
  vendor may have 5,000 releases and 200 GiB of files.
- A suggestion takes no account of the limit on entries, so following one may be refused.
- A reply of over 1 MiB isn't kept for its idempotency key, so its repeat gets 409 `already_done`.
