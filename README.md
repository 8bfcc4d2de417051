# Driver store

A driver that is meant for one laptop can accidentally claim the hardware in twenty others. This
HTTP service stores drivers, chooses one for each device of each laptop model, and tells each laptop
what to download. Before an upload goes live, it shows what the upload would take over.

## How it works
Engineers register **models**. A model has the system versions that it runs, and its devices. Each
device has a list of identifiers, from the most specific to the most general.

Vendors upload **releases**. A release's **manifest** names its systems, the models that it's meant
for, and its packages. Each package has a version and a file, and **claims** the identifiers that it
can drive. A release of several packages is a **matched set**, which is downloaded whole or not at
all.

A release starts as a **draft**, and is **live** once an engineer publishes it. It may replace some
of its vendor's live releases, which are then **replaced**. Live and replaced releases both count as
**published**. Withdrawing one makes it a draft again, and brings back what it had replaced.

Each time that a release goes live, it takes the next **turn**, which is its place in the order of
going live. A device gets the live package that claims its most specific identifier. Among those it
gets the highest version, and on a tie the one with the earliest turn. So a release that is withdrawn
and published again is last in a tie.

A laptop downloads a matched set if any of its devices gets one of the set's packages. Another
release may still win a device that a member of the set claims, and the laptop then runs a pairing
that nobody matched. Each such member and device, on a model and system, is one **split**. A release
of one package is never split.

A draft's **preview** lists every choice that would change, and every split that would be added. If
a change is on a model that the draft isn't meant for, it also suggests narrower claims. The preview
has a **fingerprint**, which is a hash of the draft and those effects. An engineer publishes by
quoting it, and is refused if the draft or its effects are no longer the same.

## Run it

    stet build
    ENGINEER_NAME=eve ENGINEER_PASSWORD='a long password' tmp/main

It listens on 127.0.0.1:8080 (`HOST`, `PORT`) and keeps its data in data/ (`DATA`). Behind a proxy,
set `HOSTS` to its public names.

The example below needs an empty store, curl and Python. Paste its parts in order into another shell.
A comment at the end of a line shows just what that line prints. These helpers keep the replies short:

```sh
url=${URL:-http://127.0.0.1:8080}

# Sends a request, and prints nothing unless it's refused.
send() { curl -fsS -o /dev/null "$@"; }

# Prints one field of a JSON reply.
field() { python3 -c 'import json, sys
value = json.load(sys.stdin)
for name in sys.argv[1:]: value = value[name]
print(value if isinstance(value, str) else json.dumps(value))' "$@"; }

# Prints the packages that a model downloads on os-11.
packages() { curl -s "$url/models/$1/downloads/os-11$2" | python3 -c 'import json, sys
listed = [each["package"] + " " + each["version"] for each in json.load(sys.stdin)["packages"]]
print(", ".join(listed) or "no packages")'; }
```

### A driver that claims too much
Eve is the engineer, and she makes Ann a vendor. Ann's driver is meant for one laptop, but claims a
chip that two of them have.

```sh
eve="Authorization: Bearer $(curl -s $url/login --json '{"name":"eve","password":"a long password"}' | field token)"
ann="Authorization: Bearer $(curl -s $url/join --json '{"name":"ann","password":"another password"}' | field token)"
send -X PUT $url/members/ann/role -H "$eve" --json '{"role":"vendor"}'

send -X PUT $url/models/aero -H "$eve" --json '{"systems":["os-11"],
  "devices":[{"name":"audio","identifiers":["SND_42&AERO","SND_42"]}]}'
send -X PUT $url/models/bolt -H "$eve" --json '{"systems":["os-11"],
  "devices":[{"name":"audio","identifiers":["SND_42&BOLT","SND_42"]}]}'

release=$url/releases/$(curl -s $url/releases -H "$ann" --json '{"systems":["os-11"],
  "intended_models":["aero"],"packages":[{"name":"codec","version":"2.1","claims":["SND_42"]}]}' | field id)
send -X PUT $release/files/codec -H "$ann" --data-binary 'the driver'
curl -s $release/preview -H "$ann" | field unintended_models    # ["bolt"]
```

Ann takes the suggestion, which claims `SND_42&AERO` instead. Eve then publishes what she sees, by
quoting its fingerprint.

```sh
curl -s $release/preview -H "$ann" | field suggestion manifest | send -X PUT $release -H "$ann" --json @-
curl -s $release/preview -H "$eve" | field unintended_models    # []
fingerprint=$(curl -s $release/preview -H "$eve" | field fingerprint)
send $release/publish -H "$eve" --json "{\"fingerprint\":\"$fingerprint\"}"
packages aero    # codec 2.1.0.0
packages bolt    # no packages
```

### An update, and its rollback
Ann's next version is for both laptops. Alongside the first it would lose aero, since `SND_42&AERO`
is more specific. The preview's `outranked_by` names the first, so she has the update replace it.

```sh
manifest() { echo '{"systems":["os-11"],"intended_models":["aero","bolt"],"replaces":'"$1"',
  "packages":[{"name":"codec","version":"2.2","claims":["SND_42"]}]}'; }
update=$url/releases/$(manifest '[]' | curl -s $url/releases -H "$ann" --json @- | field id)
send -X PUT $update/files/codec -H "$ann" --data-binary 'the next driver'
in_the_way=$(curl -s $update/preview -H "$ann" | field outranked_by)
manifest "$in_the_way" | send -X PUT $update -H "$ann" --json @-

fingerprint=$(curl -s $update/preview -H "$eve" | field fingerprint)
send $update/publish -H "$eve" --json "{\"fingerprint\":\"$fingerprint\"}"
packages aero    # codec 2.2.0.0
packages bolt    # codec 2.2.0.0
curl -s $release -H "$ann" | field status    # replaced
```

It turns out to be bad, so Eve rolls it back.

```sh
send -X POST $update/withdraw -H "$eve"
packages aero    # codec 2.1.0.0
packages bolt    # no packages
curl -s $release -H "$ann" | field status    # live
```

### Drivers for just some devices
A technician who swaps one part names it in `devices`, and gets only what that part needs.

```sh
send -X PUT $url/models/aero -H "$eve" --json '{"systems":["os-11"],"devices":[
  {"name":"audio","identifiers":["SND_42&AERO","SND_42"]},
  {"name":"wifi","identifiers":["NET_7"]},{"name":"disk","identifiers":["NVME"]}]}'
packages aero '?devices=disk,audio'    # codec 2.1.0.0
packages aero '?devices=wifi'    # no packages
curl -s "$url/models/aero/downloads/os-11?devices=wfii" | field error    # unknown_device
```

## Routes
A new member is `pending` until an engineer makes them a `vendor` or an `engineer`. A vendor works
on their own releases, and an engineer on all of them.

| Route | Who | What |
|-|-|-|
| `POST /join`, `/login` | anyone | `{name, password}` gives a `token` |
| `POST /logout`, `/password` | member | The second takes `{old_password, new_password}` |
| `PUT /members/:name/role` | engineer | `{role}` |
| `PUT`, `DELETE /models/:model` | engineer | Registers, replaces or removes a model |
| `GET /models`, `/models/:model` | vendor | Lists take `limit`, and a page's `next` as `from` |
| `POST /releases` | vendor | Makes a draft from a manifest |
| `GET /releases`, `/releases/:id` | vendor | Status, `replaced_by`, manifest and files |
| `PUT`, `DELETE /releases/:id` | vendor | Replaces a draft's manifest, or removes the draft |
| `PUT /releases/:id/files/:package` | vendor | The body is the package's file |
| `GET /releases/:id/preview` | vendor | See below |
| `POST /releases/:id/publish` | engineer | `{fingerprint, accept_unintended?, accept_split_sets?, accept_no_driver?}` |
| `POST /releases/:id/withdraw` | engineer | Makes a live or a replaced release a draft again |
| `GET /models/:model/downloads/:system` | anyone | Each device's choice, and the packages to fetch. Takes `devices` |
| `GET /releases/:id/files/:package` | anyone, if live or replaced | The file, named `PACKAGE-VERSION-RELEASE.bin` |
| `GET /healthz` | anyone | |

A preview has these fields:
- `changes`: each model, system and device whose package would change, `from` what and `to` what.
  With `replaces`, `to` may be another live package, or null for no driver.
- `unintended_models`, and `unchanged_intended_models`, which also shows up a misspelled name.
- `split_sets`: the splits that it would add, in its own set or a live one.
- `suggestion`: a narrower `manifest`, and the intended changes that it `gives_up`. It's null if
  every change is intended, or if a model that isn't, or something given up, would lose a replaced
  release. One package gives up single devices, but a matched set is kept or given up as a whole on
  each model and system.
- `outranked_by`: the releases of any vendor that would stay live, and that beat the whole draft on
  a device that it matches, on an intended model and system. They're in the order of going live.
- `draft`, and a `fingerprint` of it and its effects, but not of `suggestion` or `outranked_by`.
  Withdrawing a release makes all of its earlier fingerprints stale.

Publishing gets 409 with the first that applies of `cannot_replace`, `missing_file`,
`stale_preview`, `unintended_changes`, `split_sets` and `no_driver`.

A manifest's `replaces` has up to 100 release ids. Saving, previewing or publishing the draft gets
409 `cannot_replace` unless each is a live release of its vendor.
- Publishing gives them the status `replaced`, in the same step. They're then in no downloads, but
  their files stay public. Whatever needs a draft gets 409 `replaced`.
- Withdrawing a live release brings back those that it replaced, each with its old place in a tie.
- Withdrawing a replaced release changes no download, and it won't come back. What it had replaced
  passes to its own replacement.

In the downloads, each package's `outranked_on` lists the devices on which it is split from its set.

The downloads' `devices` is 1 to 32 different names, with commas between them. The reply then has
just those devices and the packages that they need, both in the order of the full reply.
- A matched set still comes whole, and `outranked_on` still covers all of the model's devices.
- Any other list, or `devices` sent twice, gets 400. Then an unknown model or system gets 404
  `not_found`, and then a name that the model doesn't have gets 404 `unknown_device`, whose message
  gives the first such name.

## What may surprise you
- A preview doesn't mention a set's package that claims nothing when a laptop would lose it.
- Two sets can bring a laptop two versions of one package.
- A suggestion for one package can split a live set, which the next preview shows.
- A suggestion stops at 1,000 claims for a package, and gives up the rest.
- Resuming a file takes `If-Range`. With `Range` alone, the whole file is sent.

## Limits
- A vendor's releases, whatever their status, hold at most 500,000 **entries** in all. Each claim of
  each package is one, and so is each intended model. Making or editing a draft gets 409 `conflict`
  if it raises the total above that. An engineer's edit counts against the draft's vendor. A vendor
  who is already over the limit can do whatever doesn't raise their total.
- Each vendor or engineer may use 500 **idempotency keys** in a day, and a further new one gets 429.
  Repeats, and requests without an `idempotency-key` header, are unaffected.

NOTES.md has the other limits.

### Memory
A server that holds all that one vendor may store takes about **940 MB**. slow/full_vendor.py measures
that with every identifier at its longest, and its figures vary by some 20 MB from run to run.

| Once it has | The server takes |
|-|-|
| Nothing stored | 20 MB |
| 5,000 releases with 500,000 claims, as drafts | 180 MB |
| Also 500 replies of 1 MiB each, kept for their idempotency keys | 730 MB |
| All those claims published, and 100 ids in each draft's `replaces` | 880 MB |
| All of that, and has been restarted | 940 MB |

Requests need more while they run, so a store can still grow too large for them. These sizes are for
the longest identifiers, on a machine with memory to spare.
- **A preview** may use 4 GiB, for the models and the live releases that match a registered device.
  Publishing has the same limit.
  - It was measured that 4 million matching claims fit, if they share a thousand identifiers.
  - If they all differ, there is room for an estimated 3.5 million, or 2 million if a matched set needs
    a suggestion. The models take up to about half of that room. These estimates come from an earlier
    build, which loaded every live claim.
- **The downloads** may use 1 GiB, for the claims of the releases that the laptop gets. Any other
  release that claims its identifiers costs only its id, and the time to read it.
  - It was measured that the most that a laptop can get fits, and that 4 million matching claims take
    under 2 s.
  - From that, the 30 s allowed should cover 60 million. This is an estimate, and hasn't been tried.
- **A withdrawal** needs room for its reply. A full server has that if `STET_MEMORY` is 256M or more.

The largest fleet has 250,000 choices, and test/large_fleet.py previews a change to all of them in a
second or two. With every name and identifier at its longest, as in slow/largest.sh, a preview takes
up to about a minute, and the server needs 6 GB.

## What's proved, and what's tested
NOTES.md lists the rules that must always hold. Each is proved, checked while the server runs, or
only tested. `stet prove` runs the proofs, and `stet test --scripts` runs the tests.

### Proved
The proofs take the server library's word for its store, its JSON and who is signed in. They say
nothing of a request that panics, or that runs out of time or memory.

**The downloads** are worked out as follows, whatever models and releases are stored.
- A device gets the most specific live match for its system, then the newest, then the first to go
  live. It gets nothing only if nothing matches.
- They have the chosen packages and the rest of their matched sets, and nothing else. So they have
  nothing of a replaced release.
- `outranked_on` shows every split that stands, and no other.
- A well-formed request is refused just when the model isn't registered, doesn't run that system, or
  lacks a named device.
- With `devices`, they have just the named devices, in the same order and with the same choices as
  the full reply. They have just those devices' packages and the rest of their sets, each with the
  same `outranked_on`.

**A preview** is worked out from every model, every live claim that matches one, and no draft but its
own. It compares those with the draft added and just the releases in `replaces` gone.
- It lists every device whose package would change, once for each system, and no other. Its
  unintended and unchanged models are just those that follow from that list.
- It lists every split that the upload would add, and no other.
- It has a suggestion only if a change is unintended. A draft that replaces nothing then always gets
  one.
- Following the suggestion takes over no model that the upload wasn't meant for. It adds no system,
  keeps the intended models and `replaces`, and has no package match a registered device that it
  didn't match in the draft. This holds for the models and live releases at the time of the preview.
- Its fingerprint is the SHA-256 of the draft, its last turn, its files' hashes, and the changes,
  models and splits that it lists.

**Every route** keeps to these, including any route that is added later.
- A draft goes live only by being published, which previews it afresh. That trusts src/state.stet,
  the one module that can write the tables of releases and replacements. It goes live just when all
  of these hold:
  - It has all of its files, and whatever it replaces is live and its own vendor's.
  - The engineer quoted that preview's fingerprint, and accepted any unintended models, splits and
    devices left with no driver.
  - Since that preview, the draft hasn't changed, and no model or published release has either.
- A release takes a new turn each time it goes live, and keeps it through edits and withdrawals.
- A published release has all of its files, and can't be edited or removed.
- A release is replaced only by a later one of the same vendor, and neither is a draft.
- A vendor changes only their own drafts. Only an engineer changes a model, publishes, replaces or
  withdraws.

**Replacing can be undone.** Publishing replaces just the releases that the draft names. Withdrawing
brings back just those that a live release replaced, or passes a replaced one's on to its
replacement. Publishing and then withdrawing, with nothing changed between, leaves every model,
release and replacement as it was, but for that release's last turn.

**Drafts are private.** Adding, editing or removing a draft makes no difference to what another
vendor or a guest gets by looking up a release or its files, or by naming it in `replaces`, refusals
included. A vendor's list has only their own releases.

### Checked while the server runs
- Each write is checked against the quotas on models, choices, and a vendor's releases and entries.
  It's also checked that no two releases share a turn, and that the proved rules about writes hold.
- Each suggestion is previewed before it's sent. One for a matched set has to change nothing on a
  model and system, or else give every device there the draft's package and leave just the draft's
  splits. A preview would get 500 if the search failed that check.
- A suggestion that replaces something is checked against today's downloads too, and is null if it
  fails. It may make no change but the draft's intended ones, and has to be all or nothing for a set.

It's proved that no suggestion skips those checks, and that they let nothing else through.

### Only tested
- **Requests and replies.** Only tests cover reading versions, identifiers, paths and `devices`,
  sending an answer as JSON, and the order and wording of refusals. They also cover the order of the
  lists, and that no split or downloaded package is listed twice.
- **Downloads and files.** It's only tested which of a set's tied members is chosen, which file a
  download points to, and that an upload is stored under the version that it was sent for.
- **Suggestions.** It's only tested how much one keeps, what it says it `gives_up`, and that the
  search always passes its check. The same goes for `outranked_by`, and for a replacement's check
  refusing only harmful suggestions.
- **Publishing and withdrawing.** It's only tested that publishing changes the downloads just as
  previewed, that withdrawing puts them back exactly, that the route for withdrawing calls the proved
  step, and that a withdrawn release's earlier fingerprints are refused.
- **Access.** It's only tested that nobody but an engineer gives out roles, that each route uses the
  proved lookups with its real caller, and that no other reply, cursor or order of a list depends on
  another vendor's draft. Nothing checks whether timing gives a draft away.
- **Failures.** Only tests cover simultaneous requests, the limit on idempotency keys, and recovery
  from crashes and disk faults, in which no download may see a replacement half done.
- **Large stores.** test/full_memory.py withdraws releases from a full server. test/crowded_store.py
  and slow/many_vendors.py show that claims which can't affect an answer don't make it fail.
  test/large_fleet.py and slow/largest.sh run the largest fleet.

The tests also compare previews and downloads with a slow, plain version on generated catalogs.
