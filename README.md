# wire

wire is a command for a team that runs the same services on laptops, in staging and in production.
You declare what each service offers and needs, and what each environment runs, shares and may fake.
wire picks a provider for every need, and writes each service's settings, a startup order, a list of
stand-ins and a diagram. It refuses a file that leaves a need unmet, has two equally suitable
providers, or would wire production to a fake or to another environment.

## An example
In example/team.json, an API needs a database and mail. The laptop fakes the mail with a stand-in,
and production uses a server that's already running.
```json
{
  "services": {
    "api": {
      "offers": {"http": 8080},
      "needs": {"database": {}, "mail": {}},
      "settings": {"SMTP_SERVER": "{need.mail.address}"}
    },
    "postgres": {"offers": {"database": 5432}},
    "smtp": {"offers": {"mail": 587}}
  },
  "stand_ins": {"mailpit": {"offers": {"mail": 1025}}},
  "environments": {
    "laptop": {
      "production": false,
      "host": "127.0.0.1",
      "local": ["api", "postgres"],
      "may_fake": ["mail"]
    },
    "production": {
      "production": true,
      "host": "{service}.prod.internal",
      "local": ["api", "postgres"],
      "shared": {"smtp": {"host": "smtp.mail.example"}}
    }
  }
}
```
Build the program, and ask it who is wired to whom.
```sh
stet build
tmp/main check example/team.json
```
`check` prints this.
```text
laptop
  api  database  -> postgres  127.0.0.1:5432  local
  api  mail      -> mailpit   127.0.0.1:1025  stand-in

production
  api  database  -> postgres  postgres.prod.internal:5432  local
  api  mail      -> smtp      smtp.mail.example:587        shared
```
Then write the files.
```sh
tmp/main write example/team.json tmp/wiring
```
That prints nothing, and makes the folders tmp/wiring/laptop and tmp/wiring/production. Each has
`startup.txt`, `stand-ins.txt`, `diagram.svg` and a settings file for every service that it starts.
Here are three of the laptop's files.
```text
# laptop/settings/api.env is generated by wire. Edits will be lost.
WIRE_ENVIRONMENT=laptop
WIRE_SERVICE=api

# Offers http
OFFER_HTTP_HOST=127.0.0.1
OFFER_HTTP_PORT=8080

# Gets database from postgres (local)
NEED_DATABASE_HOST=127.0.0.1
NEED_DATABASE_PORT=5432

# Gets mail from mailpit (stand-in)
NEED_MAIL_HOST=127.0.0.1
NEED_MAIL_PORT=1025
SMTP_SERVER=127.0.0.1:1025
```
```text
# laptop/startup.txt is generated by wire. Edits will be lost.
# Start each stage once the one before it is up.
stage 1: mailpit postgres
stage 2: api
```
```text
# laptop/stand-ins.txt is generated by wire. Edits will be lost.
# stand-in  fakes  for  at
mailpit     mail   api  127.0.0.1:1025
```
example/shop.json is a larger example, with a dozen services in three environments.

## Commands
```sh
tmp/main check example/shop.json                    # print who is wired to whom
tmp/main write example/shop.json tmp/wiring         # replace that folder with the generated files
tmp/main settings example/shop.json laptop orders   # print the variables in one settings file
```

| In each environment's folder | What it holds |
|-|-|
| `settings/SERVICE.env` | Where to listen, as in `OFFER_MAIL_HOST` and `OFFER_MAIL_PORT`, and where to connect, as in `NEED_MAIL_HOST` and `NEED_MAIL_PORT`. Then the service's own [settings](#settings-and-schemes) |
| `startup.txt` | What has to be running already, and what to start in each stage |
| `stand-ins.txt` | What's faked, for whom and where |
| `diagram.svg` | A card for each service, and an arrow from each need to its provider |

It exits with 1 for mistakes anywhere in the declarations, and then writes nothing. It exits with 2
for a wrong command line, for a file that it can't read or replace, and if `settings` is given an
environment that doesn't exist or doesn't start that service. A file of your own in the output folder
stops `write`, but don't save one there while it runs: it may be deleted with the old folder, and
you won't be told. On a busy disk, that risk lasts for most of the run.

`write` takes any file that wire wrote for its own, so writing another team's declarations to the same
folder removes the first team's files. Each file is made anew, which undoes a `chmod` inside the folder.

## The declarations
```json
{
  "services": {
    "api": {"offers": {"http": 8080}, "needs": {"mail": {}, "cache": {"optional": true}}},
    "smtp": {"offers": {"mail": 587}}
  },
  "stand_ins": {"mailpit": {"offers": {"mail": 1025}}},
  "environments": {
    "laptop": {"production": false, "host": "127.0.0.1", "local": ["api"], "may_fake": ["mail"]},
    "production": {
      "production": true,
      "host": "{service}.prod.internal",
      "local": ["api"],
      "shared": {"smtp": {"host": "smtp.mail.example"}}
    }
  }
}
```
A service offers capabilities, each on a port, and needs others. An `optional` need may go without a
provider. But if the service is local in any environment, some other service or stand-in in the file
has to offer it, which catches a misspelling. A `late` need doesn't hold up the service's start,
which is how to break a cycle.

| In an environment | Meaning |
|-|-|
| `production` | Required. Production can't fake, borrow or lend anything. |
| `host` | Required. Where its local services and stand-ins run. `{service}` stands for each one's name. It has to be a valid host with `{service}` read as `a`, even if nothing runs there. |
| `local` | The services that it starts. |
| `shared` | The services that already run: either `{"from": ENVIRONMENT}`, or a `host` with optional `ports`, `schemes` and `third_party`. |
| `may_fake` | The capabilities that a stand-in may provide. |
| `overrides` | For a local service or a stand-in: another `host`, other `ports`, `schemes` or `settings`, or a provider picked by hand, as in `"use": {"database": "postgres"}`. |
| `move_ports` | If true, local services that would clash [move to free ports](#moving-ports). It's false by default, and a mistake in production. |

A local provider beats a shared one, which beats a stand-in. A tie is an error that names the
providers, and `use` settles it. So `may_fake` allows a fake, but doesn't ask for one: a laptop that
borrows the real card gateway pays there. And a stand-in list has only its own environment's fakes, so
it can say "Nothing is faked" while a borrowed service uses one at its lender.

A production environment may have no host in common with any other environment, even another
production, and ports make no difference. An environment's hosts are those of its local and shared
services, and of each stand-in that offers something in its `may_fake`, whether or not anything is
wired to it. There are two exceptions: a loopback host, and two services that both say
`third_party`. A borrowed service keeps its lender's mark.

If an environment's `host` has `{service}`, its hosts also include the one that this gives to each
service and stand-in in the file, listed there or not. So the shop's staging has the host
`ledger-db.staging.internal`, though it has no ledger-db. That leaves out a name that makes no valid
host, and a host where the environment itself shares a `third_party` service. Other names in the
domain, such as `backup.staging.internal`, don't count.

Two spellings of a host, such as `DB.example` and `db.example`, are one host. But hosts aren't
looked up, so two DNS names for one machine count as two hosts, and so do a name and its IP address.

No two environments may start something at the same host and port, whether it's a local service or a
stand-in that's wired to. Nor may a shared service be at the address of a stand-in that another
environment starts, whatever `may_fake` says. It may be at the address of another's real service,
such as a gateway.

Neither of those is checked for a loopback host, or for a host name with no dot, such as `postgres`,
which each container network resolves for itself. Production's rule has no exception for such names.
A service at one may be lent, but the borrower must be able to resolve that name.

Services may not wait for each other, in one environment or across several. A borrowed service that
its lender starts waits for whatever it waits for there, and one that's shared by `host` waits for
nothing, so a cycle through it isn't caught. Environments may borrow from each other if no services
form a cycle. Each startup list then has the other's services as already running, so such environments
may have to be started side by side. The stages ignore waits in other environments, so don't hold up a
stage for a service that's still waiting for a borrowed one. The lists don't say that, and can deadlock
if you follow them as written.

## Moving ports
With `"move_ports": true`, where several local services have the same host and port, one keeps it and
the others move. The keeper is the one whose `overrides` give that port, or else the first by name.
If several have it from `overrides`, that's still a mistake. So in the shop's laptop, accounts keeps
8080, and billing, catalog, orders and web get 8081 to 8084.

Each of the others moves up to the first free port on its host. They choose in order of name, and a
service's lower port chooses first. What a service offers on one port stays together. A port isn't
free if any local or shared service has it on that host, or a stand-in that's wired to. It's a
mistake if none is free up to 65535.

Other environments aren't looked at in choosing a port, and a borrowed service counts at the port that
it had before any move. So a port can move to where another environment starts something. That's
refused, as above, even if a higher port is free, but it can go unnoticed on a host with no dot.

Only local services move, and only for each other. `settings` and the files show the new port, and so
does an environment that borrows the service with `from`. `check` shows it only if something needs it.
A new service can change the ports of others, so give a port in `overrides` if anything outside these
files relies on it.

A service that's shared by `host` doesn't follow a move. So it's a mistake for another environment to
share the service that moves at its old address, or a different service at the new one. Borrow it with
`from`, or give the one that moves a port in `overrides`. That isn't checked on a loopback host or a
name with no dot. Any other address is allowed, such as that of a gateway that didn't move.

Nor does a plain number follow a move. So it's a mistake if one of a service's settings there is
declared as exactly its old port, as in `"PORT": "8080"`. Write `{offer.CAPABILITY.port}`, or give it a
port in `overrides`. A placeholder that gives the old number is fine. A port inside longer text, as in
`0.0.0.0:8080`, or in another service's setting, isn't caught.

## Settings and schemes
A service or a stand-in may have `settings`, which are the variables that it really reads, and
`schemes` for what it offers.
```json
"orders": {
  "offers": {"http": 8080},
  "needs": {"database": {}},
  "settings": {"PORT": "{offer.http.port}", "DATABASE_URL": "{need.database.url}/orders"}
},
"postgres": {"offers": {"database": 5432}, "schemes": {"database": "postgres"}}
```

| In a value | Stands for |
|-|-|
| `{environment}`, `{service}` | Their names |
| `{need.CAPABILITY.PART}` | The provider that the need is bound to |
| `{offer.CAPABILITY.PART}` | The service's own offer |
| `{{`, `}}` | Plain braces, reading from the left |

PART is `host`, `port`, `address` or `url`, as in `::1`, `5432`, `[::1]:5432` and
`postgres://[::1]:5432`. A setting that mentions an optional need that goes without is left out. If
one that's written has a `url`, the provider needs a scheme. A scheme is lower-case letters, digits,
`+`, `-` and `.`, and starts with a letter. An environment's `settings` and `schemes` add to the usual
ones or replace them by name, so a misspelled setting is just added, and the usual one stays. A borrowed
service keeps its lender's schemes.

A setting's name is capitals, digits and underscores, starts with a capital, and doesn't begin with
`WIRE_`, `NEED_` or `OFFER_`. Its value can't have any other brace, a need or an offer that the
service lacks, a single quote or a control character, even if it's never written.

The settings come last in the file, in ASCII order. A value is in single quotes if it has anything but
ASCII letters, digits and `_-./:@,+=%?[]`, so a POSIX shell can read the file.

A shell may refuse, change or run the value of a name that it keeps for itself, or cut a file because of
it. So those that dash and bash keep are refused: any that begins with `BASH_`, and `BASHOPTS`,
`BASHPID`, `COMP_WORDBREAKS`, `DIRSTACK`, `EPOCHREALTIME`, `EPOCHSECONDS`, `EUID`, `FUNCNAME`, `GROUPS`,
`HISTCMD`, `HISTFILESIZE`, `HISTSIZE`, `LINENO`, `MAILCHECK`, `OPTIND`, `PIPESTATUS`, `PPID`,
`PROMPT_COMMAND`, `PS0`, `PS1`, `PS2`, `PS4`, `RANDOM`, `SECONDS`, `SHELLOPTS`, `SHLVL`, `SRANDOM` and
`UID`. Other shells may keep others. Other names, such as `PATH`, `HISTFILE` and `MAILPATH`, still mean
what they mean to a shell, so they can change what it later runs or writes.

Text can't get round production's rule on hosts. Each longest run of ASCII letters, digits, dots,
hyphens and underscores in a finished value is looked at, ignoring case and final dots. It's a mistake
if it's another environment's host and either environment is production, unless it's a loopback host,
a name with no dot or a host that the setting's own environment also has. Other ways of writing a host
aren't caught, such as an IPv6 address, percent-encoding, an IP address as one number or a DNS alias.

So a fake's address that's written out, such as `localhost:1025` or `mailpit:1025`, reaches production
with no warning. And nothing marks a mention as harmless: if production has the host `shop.example`, no
other environment's setting can have `hello@shop.example`.

## What's proved, and what's only tested
The proofs start from the declarations once they've been read as JSON, and end at the text that's
handed over to be saved. They're about runs that finish, and don't rule out a crash or a hang.

A service that's shared by `host` is taken as you declare it, even if another environment starts it.
Nothing proves that it's really at that port, or has that scheme, beyond what's said of moves below. It
counts as a real service that waits for nothing. To have the rules follow a service into another
environment, borrow it with `from`.

**Where each service is**
- Every environment is wired, with just the services that it declares and the stand-ins. Its `host` is
  a valid one, with `{service}` read as `a`.
- Each service is local or shared as declared, with its declared host, schemes and `third_party` mark.
  It has its declared ports too, unless they move.
- A local service has its needs, and the providers that `use` picks. A local service or a stand-in has
  its settings, with its overrides in place of those of the same name.
- No service or stand-in has a scheme for what it doesn't offer, or a placeholder for a need or an
  offer that it lacks, even in a setting that's never written.
- Each optional need of a service that's local anywhere is offered by another service or a stand-in.
- A borrowed service is its lender's own, with the same host, ports, schemes and mark. Production
  neither borrows nor lends.
- Two spellings are one host just if they differ only in case, are the same IP address (with or
  without `::ffff:`), or are each `localhost`, a name below it, `127.0.0.1` or `::1`. Only those and
  the rest of 127.0.0.0/8 are loopback.

**Moving ports**
- Ports move just as [Moving ports](#moving-ports) says, and those rules allow only one answer. Nothing
  else about a service changes.
- A port that's given in `overrides`, or that no other local service has on that host, never moves.
  Nor does a stand-in's, or that of a service that's shared by `host`.
- The moves leave no clash between an environment's local services, unless `overrides` give both of
  them that port, which is refused.
- A borrower has the ports that the lender's service ends up with.
- No other environment shares a service by `host` at an address that it has moved from, or that a
  different service has moved to, unless the host is loopback or a name with no dot.
- None of a service's settings is declared as exactly the number of a port that it has moved from.
- If no environment says `move_ports`, every port is as it's declared. Production can't say it.

**Wiring**
- Every required need has exactly one provider, which offers it and beats every other that could.
  The need is bound to that provider's host and port.
- Equally suitable providers are never chosen between. That the error names them is only tested.
- Nothing that an environment starts has the same address as another service that it starts or
  shares.
- No two environments start services at one address, and no shared service is at the address of a
  stand-in that another starts, unless the host is loopback or a name with no dot.
- Production is never bound to a stand-in or a borrowed service. Elsewhere, only what's in
  `may_fake` is faked.
- None of production's services or providers is on the host of another environment's service, or of
  a stand-in that another may use. The exceptions are a loopback host, and two services that both say
  `third_party`.
- Nor is any on a host that another environment's `host` gives to a name in the file, or the reverse,
  and the two never give the same host. The exceptions are a loopback host, and one where the
  environment that gives it shares a `third_party` service.
- A service is in a later stage than each provider that its environment starts, unless the need is
  late. It's in the earliest stage that allows that.
- No services wait for each other, in one environment or through any chain of borrowed services.
- Once the file is read, it's refused only for:
  - a service or an environment that's wrongly declared, as with an unknown name, a bad host or an
    override that doesn't apply
  - a port with nowhere to move to, or a move to or from an address that another environment shares
    by `host`, as above
  - an optional need that nothing offers, or a need with no clear provider
  - a clash of addresses, within an environment or between two, even one that a move made
  - a loopback provider that its consumer can't reach
  - services that really wait for each other
  - a host that production has in common with another environment
  - a setting that lacks a scheme, names a host that it may not, or is a port that has moved

**Settings**
- A started service's setting is written unless it mentions a need that goes without. Its value is
  its text, with the names and the bound provider's or its own host, port and scheme filled in. Telling
  the placeholders from the text is only tested.
- Within an environment, a consumer's `{need.…}` gives just what its provider's `{offer.…}` gives.
- No value that's written has another environment's host as a whole word, if either is production.
  That leaves out a loopback host, a name with no dot, an IPv6 address and a host that the setting's
  own environment also has. Splitting a value into words is only tested, and a host that's joined to
  other letters, as in `-hdb.prod.example`, isn't caught.
- Each value is quoted so that a shell takes it literally. That it has no single quote or control
  character is checked on every call. What a shell then does with the variable is only tested.

**The files**
- Each started service has a settings file, with the host and port of all that it offers and all
  that it's bound to. So if one environment starts both ends, their files give the same address.
- That file ends with a line for each setting that's written. It's only tested that those are in ASCII
  order, that a file sets nothing else and nothing twice, and that there are no other files.
- `check` and `settings` change no file.
- The startup list names the shared services, and each started one under its own stage.
- The stand-in list has a row for each faked need, with its address, and no others. Turning those
  rows into the file is only tested.
- No file is removed or overwritten except by replacing the output folder. That happens only after a
  search has found nothing there but folders, and files that begin with the line that wire gives them.
  That the search misses nothing is only tested. Your edits to wire's files are lost, and so may be a
  file that you save there during the run.

**Only tested**
- reading the JSON, including the limit of 63 characters on a name, and what a scheme or a setting's
  name may be, such as those that a shell keeps
- that listing the declarations in another order gives the same ports
- the exit codes, and the text of the errors, including which cycle is named
- what `check` and `settings` print, and the diagram
- that `write` goes ahead when nothing is wrong, and that each file reaches the disk under its name
- that `write` searches the output folder again just before it replaces it
- that the output is all old or all new after a crash, a failing disk or two runs at once

Thousands of drawn declarations, with and without mistakes, are compared with a plain model in
src/model.tests, for the verdict and for the lines of each file. The scripts in test/ run the built
program on a team of 300 services, and on an output folder that has pipes, links and odd names. One
reads the cards and arrows of 30 diagrams, and compares them with the declarations. Another has `sh`,
and bash if it's there, read about 2,000 awkward values from a settings file. A third has them
read each name that they know and wire accepts, in a script and at a prompt. A fourth moves 1,000
services off one port, up to 65535.
