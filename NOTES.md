# Notes

## Open questions about the spec
- **What if another package outranks one member of a matched set?** Dropping the set would let a
  more general package beat a more specific one, which the spec says never happens. So the set is
  still downloaded whole if any member is chosen, and the outranked member's device keeps its
  better match. That is reported as a *split set*, and an engineer has to accept it to publish. If
  such a pairing must never ship, the specificity rule needs an exception.
- **What does "newer" mean between vendors?** Here it is the higher version number, whoever
  uploaded it and whenever.
- **Who says what was intended?** The vendor names the intended models in the upload. A change on
  any other model is unintended, even on a device that had no driver.

## Rules that must always hold
1. A device never gets a more general package when a more specific one is live, however new the
   general one is. Between equally specific ones, it gets the newest.
2. A laptop downloads all of a matched set, or none of it.
3. The preview lists every device whose package would change, and no other.
4. What goes live is what an engineer previewed. Nobody can swap its claims or files afterward.
5. Following a suggestion never takes over a model that the upload wasn't meant for.
6. A vendor can't see or change another vendor's draft, or change what any laptop downloads.
