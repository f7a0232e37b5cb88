# wire

Matches what each service needs to what the others offer. For every environment, it writes each
service's settings, a staged startup list, a list of stand-ins and a diagram of the connections.

```sh
stet build
tmp/main check example/shop.json              # print who is wired to whom
tmp/main write example/shop.json tmp/wiring   # replace that folder with the generated files
```

| In each environment's folder | What it holds |
|-|-|
| `settings/SERVICE.env` | Where to listen, as in `OFFER_MAIL_HOST` and `OFFER_MAIL_PORT`, and where to connect, as in `NEED_MAIL_HOST` and `NEED_MAIL_PORT` |
| `startup.txt` | What has to be running already, and what to start in each stage |
| `stand-ins.txt` | What's faked, for whom and where |
| `diagram.svg` | A card for each service, and an arrow from each need to its provider |

It exits with 1 for mistakes in the declarations, and then writes nothing. It exits with 2 for a
wrong command line, or a file that it can't read or replace.

## The declarations
```json
{
  "services": {
    "api": {"offers": {"http": 8080}, "needs": {"mail": {}, "cache": {"optional": true}}},
    "smtp": {"offers": {"mail": 587}}
  },
  "stand_ins": {"mailpit": {"offers": {"mail": 1025}}},
  "environments": {
    "laptop": {"production": false, "host": "127.0.0.1", "local": ["api"], "may_fake": ["mail"]},
    "production": {
      "production": true,
      "host": "{service}.prod.internal",
      "local": ["api"],
      "shared": {"smtp": {"host": "smtp.mail.example"}}
    }
  }
}
```
A service offers capabilities, each on a port, and needs others. An `optional` need may go without a
provider. A `late` one doesn't hold up the service's start, which is how to break a cycle.

| In an environment | Meaning |
|-|-|
| `production` | Required. Production can't fake, borrow or lend anything. |
| `host` | Required. Where its local services and stand-ins run. `{service}` stands for each one's name. |
| `local` | The services that it starts. |
| `shared` | The services that already run: either `{"from": ENVIRONMENT}`, or a `host` with optional `ports` and `third_party`. |
| `may_fake` | The capabilities that a stand-in may provide. |
| `overrides` | For a local service or a stand-in: another `host`, other `ports`, or a provider picked by hand, as in `"use": {"database": "postgres"}`. |

A local provider beats a shared one, which beats a stand-in. A tie is an error that names the
providers, and `use` settles it.

A production environment may have no host in common with any other environment, even another
production, and ports make no difference. An environment's hosts are those of its local and shared
services, and of each stand-in that offers something in its `may_fake`, whether or not anything is
wired to it. There are two exceptions: a loopback host, and two services that both say
`third_party`. A borrowed service keeps its lender's mark.

Two spellings of a host, such as `DB.example` and `db.example`, are one host. But hosts aren't
looked up, so two DNS names for one machine count as two hosts, and so do a name and its IP address.

## What's proved, and what's only tested
The proofs start from each environment's services and their addresses, and end at the plan that the
files are written from. In that plan:
- No environment is left out.
- Every required need has exactly one provider, which offers it and beats every other that could.
  The need is bound to that provider's host and port.
- Equally suitable providers are never chosen between, and the tie lists exactly the best ones.
- Nothing that an environment starts has the same address as another of its services.
- Production is never bound to a stand-in or a borrowed service. Elsewhere, only what's in
  `may_fake` is faked.
- None of production's services is on a host of another environment or of the stand-ins that it may
  use, and no need of production's is bound to one, apart from the two exceptions above.
- A provider that's started is in an earlier stage than its consumer, unless the need is late.

It's also proved that the output folder is replaced only after a search for your own files has
passed. That the search finds them is only tested.

These are only tested too:
- reading every environment from the declarations, and working out which services it has, where they
  are and which are a third party's
- telling that two spellings are one host, or that a host is a loopback one
- accepting a file that has no mistakes
- the text of the errors and the generated files, and the diagram
- that the output is all old or all new after a crash, a failing disk or two runs at once
