# Driver store

An HTTP service that chooses a driver package for each device of each laptop model, builds each
model's download set, and shows what an upload would take over before it goes live.

- Engineers register **models**: their system versions, and each device's identifiers from specific
  to general.
- Vendors upload **releases**. A release is one package, or several that form a matched set.
- A device gets the live package that claims its most specific identifier. Among those it gets the
  highest version, and on a tie the one that went live first.
- A draft's **preview** lists every choice that would change, and suggests narrower claims if any
  is on a model that the draft isn't meant for.

## Run it

    stet build
    ENGINEER_NAME=eve ENGINEER_PASSWORD='a long password' tmp/main

It listens on 127.0.0.1:8080 (`HOST`, `PORT`) and keeps its data in data/ (`DATA`). Behind a proxy,
set `HOSTS` to its public names. Then, in another shell:

```sh
url=http://127.0.0.1:8080
field() { python3 -c 'import json,sys; v=json.load(sys.stdin)
for k in sys.argv[1:]: v=v[k]
print(v if isinstance(v,str) else json.dumps(v))' "$@"; }
eve="Authorization: Bearer $(curl -s $url/login --json '{"name":"eve","password":"a long password"}' | field token)"
ann="Authorization: Bearer $(curl -s $url/join --json '{"name":"ann","password":"another password"}' | field token)"
curl -s -X PUT $url/members/ann/role -H "$eve" --json '{"role":"vendor"}'

# Two laptops have the same audio chip.
curl -s -X PUT $url/models/aero -H "$eve" --json '{"systems":["os-11"],
  "devices":[{"name":"audio","identifiers":["SND_42&AERO","SND_42"]}]}'
curl -s -X PUT $url/models/bolt -H "$eve" --json '{"systems":["os-11"],
  "devices":[{"name":"audio","identifiers":["SND_42&BOLT","SND_42"]}]}'

# Ann's driver is meant for aero, but claims the chip.
release=$url/releases/$(curl -s $url/releases -H "$ann" --json '{"systems":["os-11"],
  "intended_models":["aero"],"packages":[{"name":"codec","version":"2.1","claims":["SND_42"]}]}' | field id)
curl -s -X PUT $release/files/codec -H "$ann" --data-binary 'the driver'
curl -s $release/preview -H "$ann" | field unintended_models    # ["bolt"]

# She takes the suggestion, which claims SND_42&AERO, and Eve publishes what she then sees.
curl -s $release/preview -H "$ann" | field suggestion manifest | curl -s -X PUT $release -H "$ann" --json @-
fingerprint=$(curl -s $release/preview -H "$eve" | field fingerprint)
curl -s $release/publish -H "$eve" --json "{\"fingerprint\":\"$fingerprint\"}"
curl -s $url/models/aero/downloads/os-11    # codec
curl -s $url/models/bolt/downloads/os-11    # no packages
```

## Routes
A new member is `pending` until an engineer makes them a `vendor` or an `engineer`. A vendor works
on their own releases, and an engineer on all of them.

| Route | Who | What |
|-|-|-|
| `POST /join`, `/login` | anyone | `{name, password}` gives a `token` |
| `POST /logout`, `/password` | member | The second takes `{old_password, new_password}` |
| `PUT /members/:name/role` | engineer | `{role}` |
| `PUT`, `DELETE /models/:model` | engineer | Registers, replaces or removes a model |
| `GET /models`, `/models/:model` | vendor | Lists take `limit`, and a page's `next` as `from` |
| `POST /releases` | vendor | Makes a draft from a manifest |
| `GET /releases`, `/releases/:id` | vendor | Status, manifest and files |
| `PUT`, `DELETE /releases/:id` | vendor | Replaces a draft's manifest, or removes the draft |
| `PUT /releases/:id/files/:package` | vendor | The body is the package's file |
| `GET /releases/:id/preview` | vendor | See below |
| `POST /releases/:id/publish` | engineer | `{fingerprint, accept_unintended?, accept_split_sets?}` |
| `POST /releases/:id/withdraw` | engineer | Makes a live release a draft again |
| `GET /models/:model/downloads/:system` | anyone | Each device's choice, and the packages to fetch |
| `GET /releases/:id/files/:package` | anyone, once live | The file |
| `GET /healthz` | anyone | |

A preview has:
- `changes`: each model, system and device whose package would change, `from` what and `to` what.
- `unintended_models`, and `unchanged_intended_models`, which also shows up a misspelled name.
- `split_sets`: the splits that it would add, in its own set or a live one. A split is a member of a
  downloaded set, and a device that it claims but that gets a package from another release.
- `suggestion`: a narrower `manifest`, and the intended changes that it `gives_up`. It's null if
  every change is intended.
- `draft`, and a `fingerprint` of it and its effects.

Publishing gets 409 with `missing_file`, `stale_preview`, `unintended_changes` or `split_sets`.

In the downloads, each package's `outranked_on` lists the devices on which it is split from its set.

## What's proved, and what's tested
**Proved,** for any list of packages and models:
- A device gets the most specific match for its system, then the newest, then the first to go live.
  It gets nothing only if nothing matches.
- A download set has the chosen packages and the rest of their matched sets, and nothing else.
- The search behind the preview finds every device whose package would change, and no other.
- The search for splits finds every split that a model's choices make, and no other.

Loading those lists from the store, picking out the splits that an upload adds, listing each just
once, and turning the answers into JSON are only tested. That includes comparing them with a slow,
plain version on generated catalogs.

It's also proved that the lookups of a draft give it only to its vendor or an engineer, and that the
check before publishing passes just when the files are there, the preview is current, its
fingerprint is quoted and its warnings are accepted. That each route uses these, what the lists
show, and what goes into the fingerprint are only tested.

**Checked at run time.** Each suggestion is previewed before it's sent, and the request fails if it
would take over an unintended model. Each write is checked against the rules in src/state.stet, such
as that only an engineer publishes and that a live release can't be edited.

**Only tested:** how much a suggestion keeps, reading versions and identifiers,
simultaneous requests, and recovery from crashes and disk faults. test/large_fleet.py previews
250,000 changes and nearly as many splits on the built server, which takes a second or two. With
every name and identifier at its longest (slow/largest.sh), a preview takes up to 15 seconds, and
the server needs 6 GB.
