# wire

wire is a command for a team that runs the same services on laptops, in staging and in production.
You declare what each service offers and needs, and what each environment runs, shares and may fake.
wire picks a provider for every need, and writes each service's settings, a startup order, a list of
stand-ins and a diagram. It refuses a file that leaves a need unmet, has two equally suitable
providers, or would wire production to a fake or to another environment.

## An example
In example/team.json, an API needs a database and mail. The laptop fakes the mail with a stand-in,
and production uses a server that's already running.
```json
{
  "services": {
    "api": {
      "offers": {"http": 8080},
      "needs": {"database": {}, "mail": {}},
      "settings": {"SMTP_SERVER": "{need.mail.address}"}
    },
    "postgres": {"offers": {"database": 5432}},
    "smtp": {"offers": {"mail": 587}}
  },
  "stand_ins": {"mailpit": {"offers": {"mail": 1025}}},
  "environments": {
    "laptop": {
      "production": false,
      "host": "127.0.0.1",
      "local": ["api", "postgres"],
      "may_fake": ["mail"]
    },
    "production": {
      "production": true,
      "host": "{service}.prod.internal",
      "local": ["api", "postgres"],
      "shared": {"smtp": {"host": "smtp.mail.example"}}
    }
  }
}
```
Build the program, and ask it who is wired to whom.
```sh
stet build
tmp/main check example/team.json
```
`check` prints this.
```text
laptop
  api  database  -> postgres  127.0.0.1:5432  local
  api  mail      -> mailpit   127.0.0.1:1025  stand-in

production
  api  database  -> postgres  postgres.prod.internal:5432  local
  api  mail      -> smtp      smtp.mail.example:587        shared
```
Then write the files.
```sh
tmp/main write example/team.json tmp/wiring
```
That prints nothing, and makes the folders tmp/wiring/laptop and tmp/wiring/production. Each has
`startup.txt`, `stand-ins.txt`, `diagram.svg` and a settings file for every service that it starts.
Here are three of the laptop's files.
```text
# laptop/settings/api.env is generated by wire. Edits will be lost.
WIRE_ENVIRONMENT=laptop
WIRE_SERVICE=api

# Offers http
OFFER_HTTP_HOST=127.0.0.1
OFFER_HTTP_PORT=8080

# Gets database from postgres (local)
NEED_DATABASE_HOST=127.0.0.1
NEED_DATABASE_PORT=5432

# Gets mail from mailpit (stand-in)
NEED_MAIL_HOST=127.0.0.1
NEED_MAIL_PORT=1025
SMTP_SERVER=127.0.0.1:1025
```
```text
# laptop/startup.txt is generated by wire. Edits will be lost.
# Start each stage once the one before it is up.
stage 1: mailpit postgres
stage 2: api
```
```text
# laptop/stand-ins.txt is generated by wire. Edits will be lost.
# stand-in  fakes  for  at
mailpit     mail   api  127.0.0.1:1025
```
example/shop.json is a larger example, with a dozen services in three environments.

## What's proved, and what's only tested
The proofs start from the declarations once they've been read as JSON, and end at the text that's
handed over to be saved. They're about runs that finish, and don't rule out a crash or a hang. Each
link below leads to the exact rule, with its exceptions and limits, which the proof has too.

**These are proved.**
- Every [environment](#environments) has just the stand-ins and the services that you declare for it,
  as you declare them, apart from ports that move. A borrowed service is its lender's own, and
  production neither borrows nor lends.
- Every required need is bound to the one [most suitable provider](#providers), at that provider's
  host and port. wire never chooses between equals.
- Production is never bound to a fake, and elsewhere only what's in `may_fake` is faked.
- [Production's hosts](#productions-hosts) are kept apart from other environments', in
  [settings](#hosts-in-settings) too. No [addresses](#hosts-and-addresses) clash, however a host is
  spelled, and a provider on a loopback host serves only consumers on one.
- Each service is in the earliest [stage](#startup-order) that follows what it waits for, and no
  services wait for each other.
- [Ports move](#moving-ports) just as described, which allows only one answer. Borrowers follow them,
  and the two mistakes that a move can cause there are refused.
- Each started service has a settings file with the addresses of its offers and providers, and then
  its own [settings](#settings), filled in and quoted for a shell. If one environment starts both ends
  of a connection, their files and placeholders agree.
- The startup list names the shared services and each stage, and the stand-in list has a row for just
  the needs that are faked.
- Once the file is read, it's refused just if a [service](#services) or an environment is wrongly
  declared, a need or a move can't be settled, a setting lacks a scheme, or a rule above is broken.
- `check` and `settings` change no file. `write` only replaces the output folder, after a search has
  found nothing of yours there.

That a value has no single quote or control character is checked on every call.

**These are only tested.**
- The JSON is read correctly, with the rules for names, schemes and settings' names. Its order doesn't
  change the ports.
- Placeholders are told from text, a value is split into words in looking for hosts, and a real shell
  reads each value exactly.
- The exit codes and the errors are right, including the providers and the cycle that they name.
- The diagram and what `check` and `settings` print are right, and the stand-in list's rows reach its
  file.
- A settings file has its settings in ASCII order, and sets nothing else and nothing twice.
- `write` goes ahead when nothing is wrong, and saves each file under its name and no others. Its
  search misses nothing, and is repeated just before the folder is replaced.
- The output is all old or all new after a crash, a failing disk or two runs at once.

src/model_comparison.tests compares the program with a plain model on thousands of drawn files, and
src/end_to_end runs the commands on a simulated machine. The scripts in test/ try the built program
with large teams, real shells and a real disk. To run it all, use `stet prove` and
`stet test --scripts`.

## Commands
| Command | What it does |
|-|-|
| `check FILE` | It prints who is wired to whom. |
| `write FILE FOLDER` | It replaces the folder with the generated files. |
| `settings FILE ENVIRONMENT SERVICE` | It prints the variables in one settings file. |

Each command exits with 1 for mistakes anywhere in the declarations, and then writes nothing. It exits with 2
for a wrong command line, for a file that it can't read or replace, and if `settings` is given an
environment that doesn't exist or doesn't start that service.

| In each environment's folder | What it holds |
|-|-|
| `settings/SERVICE.env` | Where to listen, as in `OFFER_MAIL_PORT`, where to connect, as in `NEED_MAIL_PORT`, and the service's own settings |
| `startup.txt` | What has to be running already, and what to start in each stage |
| `stand-ins.txt` | What's faked, for whom and where |
| `diagram.svg` | A card for each service, and an arrow from each need to its provider |

A file of your own in the output folder stops `write`, which knows wire's files by their first lines.

**Limits**
- Your edits to wire's files are lost, and so is a `chmod` inside the folder.
- Writing another team's declarations to the same folder removes the first team's files.
- A file that you save there while `write` runs may be deleted, and you won't be told. On a busy disk,
  that risk lasts for most of the run.

## Services
A name is up to 63 lower-case letters, digits and hyphens, and starts with a letter. A stand-in is
declared like a service, but has no needs.

| In a service | Meaning |
|-|-|
| `offers` | The capabilities that it offers, each with its port. |
| `needs` | The capabilities that it needs. One with `"optional": true` may go without a provider, and one with `"late": true` doesn't hold up its start. |
| `schemes` | The URL scheme of an offer, as in `{"database": "postgres"}`. A scheme is lower-case letters, digits, `+`, `-` and `.`, and starts with a letter. |
| `settings` | The [variables](#settings) that it really reads. |

To catch a misspelling, a scheme has to be for something that the service offers. And if the service
is local anywhere, each of its optional needs has to be offered by another service or a stand-in.

## Environments
| In an environment | Meaning |
|-|-|
| `production` | Required. Production can't fake, borrow or lend anything. |
| `host` | Required. Where its local services and stand-ins run. `{service}` stands for each one's name. It has to be a valid host with `{service}` read as `a`, even if nothing runs there. |
| `local` | The services that it starts. |
| `shared` | The services that already run. Each is either borrowed, with `{"from": ENVIRONMENT}`, or has a `host` with optional `ports`, `schemes` and `third_party`. |
| `may_fake` | The capabilities that a stand-in may provide. |
| `overrides` | For a local service or a stand-in: another `host`, other `ports`, `schemes` or `settings`, or a provider picked by hand, as in `"use": {"database": "postgres"}`. |
| `move_ports` | If true, local services that would clash [move to free ports](#moving-ports). It's false by default, and a mistake in production. |

A borrowed service has its lender's host, ports, schemes and `third_party` mark. An environment's
`settings` and `schemes` add to the usual ones, or replace them by name. An unknown name, a bad host
and an override that doesn't apply are mistakes.

**Limits**
- A service that's shared by `host` is taken as you declare it, even if another environment starts it.
  It counts as a real service that waits for nothing, and nothing checks that it has that port or
  scheme. To have the rules follow a service into another environment, borrow it.
- A misspelled setting in `overrides` is just added, and the usual one stays.

## Providers
A local provider beats a shared one, which beats a stand-in. A tie is an error that names the
providers, and `use` settles it. A stand-in is started only if something is wired to it.

**Limits**
- `may_fake` allows a fake, but doesn't ask for one. A laptop that borrows the real card gateway pays
  there.
- A stand-in list has only its own environment's fakes. It can say "Nothing is faked" while a borrowed
  service uses one at its lender.

## Startup order
A service starts in the first stage after the providers that its environment starts, apart from those
of its `late` needs. Shared services are listed as already running.

Services may not wait for each other, in one environment or across several, and a `late` need breaks
such a cycle. A borrowed service that its lender starts waits for whatever it waits for there.

**Limits**
- A cycle through a service that's shared by `host` isn't caught.
- Environments may borrow from each other, and may then have to be started side by side. The stages
  ignore waits in other environments, so don't hold up a stage for a service that's still waiting for
  a borrowed one. The lists don't say that, and can deadlock if you follow them as written.

## Hosts and addresses
Two spellings are one host if they differ only in case, are the same IP address (with or without
`::ffff:`), or are each `localhost`, a name below it, `127.0.0.1` or `::1`. Those last four and the
rest of 127.0.0.0/8 are the *loopback* hosts. A provider on one serves only consumers on one, and can't
be lent.

A host is *per-environment* if it's a loopback host or a name with no dot, such as `postgres`, which
each container network resolves for itself.

- Nothing that an environment starts may have the same host and port as another service that it starts
  or shares.
- No two environments may start something at one address, unless the host is per-environment.
- A shared service may not be at the address of a stand-in that another environment starts, whatever
  `may_fake` says, unless the host is per-environment. It may be at that of a real service, such as
  a gateway.

**Limits**
- Hosts aren't looked up. Two DNS names for one machine count as two hosts, and so do a name and its
  IP address.
- A service at a name with no dot may be lent, but the borrower must be able to resolve that name.

## Production's hosts
Production may have no host in common with any other environment, even another production, whatever
the ports. There are two exceptions: a loopback host, and two services that both say `third_party`. A
name with no dot isn't an exception. An environment has these hosts:
- It has those of its local and shared services.
- It has that of each stand-in that offers something in its `may_fake`, even if nothing is wired to it.
- If its `host` has `{service}`, it has the one that this gives to each service and stand-in in the
  file, listed there or not. So the shop's staging has `ledger-db.staging.internal`, though it has no
  ledger-db. That leaves out a name that makes no valid host, and a host where the environment itself
  shares a `third_party` service. Other names in the domain, such as `backup.staging.internal`, don't
  count.

## Moving ports
With `"move_ports": true`, where several local services have the same host and port, one keeps it and
the others move. The keeper is the one whose `overrides` give that port, or else the first by name.
If several have it from `overrides`, that's still a mistake. So in the shop's laptop, accounts keeps
8080, and billing, catalog, orders and web get 8081 to 8084.

Each of the others moves up to the first free port on its host. They choose in order of name, and a
service's lower port chooses first. What a service offers on one port stays together. A port isn't
free if any local or shared service has it on that host, or a stand-in that's wired to. It's a
mistake if none is free up to 65535.

Only local services move, and only for each other. The files, `settings` and a borrower all get the
new port. Two things don't follow a move, so these are mistakes:
- Another environment shares the service that moves by `host` at its old address, or a different
  service at the new one, and the host isn't [per-environment](#hosts-and-addresses). Borrow it, or
  give the one that moves a port in `overrides`. Any other address is allowed, such as that of a
  gateway that didn't move.
- One of the service's settings there is declared as exactly its old port, as in `"PORT": "8080"`.
  Write `{offer.CAPABILITY.port}`, or give it a port in `overrides`. A placeholder that gives the old
  number is fine.

**Limits**
- A new service can change the ports of others, so give a port in `overrides` if anything outside
  these files relies on it. `check` shows a new port only if something needs it.
- Other environments aren't looked at in choosing a port, and a borrowed service counts at the port
  that it had before any move. So a port can move to where another environment starts something.
  That's refused even if a higher port is free, but it can go unnoticed on a host with no dot.
- An old port inside longer text, as in `0.0.0.0:8080`, or in another service's setting, isn't caught.

## Settings
A setting's value is text with placeholders, as in `"DATABASE_URL": "{need.database.url}/orders"`.

| In a value | Stands for |
|-|-|
| `{environment}`, `{service}` | Their names |
| `{need.CAPABILITY.PART}` | The provider that the need is bound to |
| `{offer.CAPABILITY.PART}` | The service's own offer |
| `{{`, `}}` | Plain braces, reading from the left |

PART is `host`, `port`, `address` or `url`, as in `::1`, `5432`, `[::1]:5432` and
`postgres://[::1]:5432`. A setting that mentions an optional need that goes without is left out. If
one that's written has a `url`, the provider needs a scheme. A value can't have any other brace, a need
or an offer that the service lacks, a single quote or a control character, even if it's never written.

The settings come last in the file, in ASCII order. A value is in single quotes if it has anything but
ASCII letters, digits and `_-./:@,+=%?[]`, so a POSIX shell can read the file.

### Names of settings
A name is capitals, digits and underscores, starts with a capital, and doesn't begin with `WIRE_`,
`NEED_` or `OFFER_`.

A shell may refuse, change or run the value of a name that it keeps for itself, or cut a file because
of it. So those that dash and bash keep are refused: any that begins with `BASH_`, and `BASHOPTS`,
`BASHPID`, `COMP_WORDBREAKS`, `DIRSTACK`, `EPOCHREALTIME`, `EPOCHSECONDS`, `EUID`, `FUNCNAME`, `GROUPS`,
`HISTCMD`, `HISTFILESIZE`, `HISTSIZE`, `LINENO`, `MAILCHECK`, `OPTIND`, `PIPESTATUS`, `PPID`,
`PROMPT_COMMAND`, `PS0`, `PS1`, `PS2`, `PS4`, `RANDOM`, `SECONDS`, `SHELLOPTS`, `SHLVL`, `SRANDOM` and
`UID`.

**Limits**
- Other shells may keep other names.
- Names such as `PATH`, `HISTFILE` and `MAILPATH` are accepted, and still mean what they mean to a
  shell, so they can change what it later runs or writes. An interactive bash may run a command that's
  in `MAILPATH` when it next checks for mail.

### Hosts in settings
A finished value may not name another environment's host if either environment is production, unless
the host is [per-environment](#hosts-and-addresses) or the setting's own environment also has it. wire
looks at each longest run of ASCII letters, digits, dots, hyphens and underscores, ignoring case and
final dots.

**Limits**
- Other ways of writing a host aren't caught, such as an IPv6 address, percent-encoding, an IP address
  as one number, a DNS alias, or a host that's joined to other letters, as in `-hdb.prod.example`.
- A fake's address that's written out, such as `localhost:1025` or `mailpit:1025`, reaches production
  with no warning.
- Nothing marks a mention as harmless. If production has the host `shop.example`, no other
  environment's setting can have `hello@shop.example`.
