# Reviews

## 2027-01-07, at 5f78f5b
One bug was found, and it's a small one. No port moved wrongly by the rules in NOTES.md.

### What was tried
- The 31 given cases, and 3,000 drawn files with `move_ports` against a separate model. They had
  overrides, several spellings of a host, shared services, stand-ins, borrowers and ports near 65535.
  Each file that was accepted gave the same ports when it was shuffled.
- Odd hosts, numbers and text, repeated keys, and a file that's cut short, piped in or wire's own output.
- Output folders that are linked, nested, oddly named or hold the declarations. `write` was killed 60
  times and run 30 at once, and the output was always all from one run.
- Each variable that bash sets, and other names that shells use, as a setting read by dash and bash,
  both in a script and at a prompt.
- 5,000 services on one port, a chain of 1,000, 200 services with 19,900 needs, and a value of 5 MB.
  None took much over a second.

### Bug: an interactive bash runs the value of `MAILCHECK`
```json
{
  "services": {"a": {"settings": {"MAILCHECK": "a[$(touch ran)]"}}},
  "environments": {"dev": {"production": false, "host": "localhost", "local": ["a"]}}
}
```
```sh
tmp/main write team.json out
bash --norc -ic '. out/dev/settings/a.env; echo $MAILCHECK'
```
**The right answer:** the name is refused, as `RANDOM` is. Rule 9 in NOTES.md says that a shell which
reads the file gets exactly the value and runs nothing. The ticket asks to refuse the names that bash
keeps, though its list lacks this one, and it isn't among the three that NOTES.md asks about.

**What happened:** `write` exited with 0. bash 5.2 made the file `ran` as it read the settings, and
printed `0`. So did `--posix`. A plain value is changed too: `hello` to `0`, and `010` to `8`. dash, and
bash in a script, read it exactly.

`PS1` and `PROMPT_COMMAND` are accepted as well. They're read exactly, but run at the next prompt.

### For the owner to decide
README.md or NOTES.md names each of these gaps, or the rule that leaves it. Each was seen, and could
hurt a user. The worst come first, and 1 to 5 exit with 0 and give no warning.
1. **A move can send another environment to the wrong service.** Staging has `move_ports`, and starts
   accounts and orders on box.example, both on 8080. The laptop shares orders with
   `{"host": "box.example"}`. orders moves to 8081, and the laptop is told 8080, which is accounts.
   Likewise, if the laptop shares search at box.example:8081, orders moves onto it. Should a service
   that's shared by `host` be refused where another environment starts a different real one? Today
   that's allowed, for gateways.
2. **A move can put two environments at one address, on a host with no dot.** Staging as above, but on
   `devbox`, where qa starts search on 8081. orders and search both get devbox:8081. On `dev.box`
   that's refused. This bears on the first question in NOTES.md.
3. **A file that's saved in the output folder during `write` can be deleted.** With 1,500 services and
   a file saved at a random moment, that happened in 25 of 100 runs.
4. **A laptop's setting can name production's database.** With production on that host, each of these
   is written: `postgres://prod-db/x`, `postgres://[fd00::5]:5432/x`, `-hdb.prod.example` (as for psql
   or mysql) and `jdbc%3A%2F%2Fdb.prod.example`.
5. **Some output can't work, or undoes a precaution.**
   - A service with `"PORT": "8080"` moves like any other, so its file has both `PORT=8080` and
     `OFFER_ORDERS_PORT=8081`.
   - Two environments' services can wait for each other, if each shares the other's by `host`.
   - After `chmod 600` on production's settings files, the next `write` makes them 644 again.
   - bash changes or drops `PIPESTATUS`, `SHLVL` and `COMP_WORDBREAKS`, as NOTES.md asks about.
6. **A port can move onto a borrowed service, and the file is then refused.** Staging as in 1. qa has
   `move_ports` on the same host, borrows orders, and starts c and d on 8079. d passes over 8080, where
   orders was declared, and takes 8081, where orders now is. It exits with 1, though 8082 is free.

## 2027-01-07, a second look, at 9c7772e
No new bug was found. The code hasn't changed since the review above, so its bug and its six gaps stand.

### What was tried
- The geometry of 1,500 drawn diagrams, with late needs, long names and empty environments. No cards
  overlapped, no wire crossed a card, and nothing ran off a card or the page. That was measured from
  the SVG, not seen in a viewer. 300 of the teams were shuffled, and wrote the very same files.
- 2,033 runs of `write`, each with one of its calls to the disk made to fail. The output was always all
  old or all new, never old with exit code 0, and a file of the user's was never lost.
- Wrong command lines, a full or closed standard output, and limits on file size and open files. Output
  paths with `.`, `..`, a linked parent or invalid UTF-8, and a user's own `.partial-tree-of-NAME`.
- Each value in the shop replaced by one of another JSON type. All 2,090 were refused with 1.
- 3,000 environments, a cycle of 5,000 services, and 2,000 stages with wires across them. None took 3 s.

### For the owner to decide
Each of these was seen, and follows from the rules as they're written. The worst come first, and all but
6 exit with 0 and give no warning. "The shop" is example/shop.json.
1. **A setting can wire production to a fake.** In the shop, set notifier's own `SMTP_SERVER` to
   `localhost:1025`, which is the laptop's mailpit. Production's file gets that value too. So it does
   for `mailpit:1025`, where another environment has the host `{service}` and starts mailpit there.
   Rule 11 excuses such hosts, but SPEC.md says never. Should a started stand-in's host and port,
   written together, be refused in production?
2. **Production can be wired into staging's domain.** Give production's shared postgres the host
   `ledger-db.staging.internal`, and accounts gets `postgres://ledger-db.staging.internal:6432/accounts`.
   Staging's host is `{service}.staging.internal`, but it doesn't list ledger-db, so that name doesn't
   count as its own. The same host passes in a setting. Should all that fits the pattern count?
3. **Reading a settings file in bash can empty another file.** With the settings
   `{"HISTFILE": "notes.txt", "HISTFILESIZE": "0"}`, `bash -c '. out/dev/settings/a.env'` emptied
   notes.txt. With `HISTFILESIZE` alone, an interactive bash emptied `~/.bash_history`. dash leaves
   notes.txt alone. That's what the name means to bash, and it isn't on the ticket's list. But unlike
   `MAILCHECK` it acts in a script too, and README.md doesn't warn of it. Refuse the two together?
4. **Two startup lists can deadlock, though no services wait for each other.** qa starts db, a (needs db)
   and x (needs b). Staging starts mq, b (needs mq) and y (needs a). Each borrows what it lacks with
   `from`. qa's list is `already running: b`, `stage 1: db x`, `stage 2: a`, and staging's mirrors it.
   Both say "Start each stage once the one before it is up", and then a and b never start, even side by
   side. README.md tells you not to wait there, but the files don't. With x and y in a third stage, the
   lists would work side by side.
5. **A laptop can be wrong about what's faked.**
   - If the shop's laptop also borrows card-gateway from staging, billing gets production's very
     `CARDS_URL`, although `may_fake` has payments and there's a stand-in.
   - If it starts only web, borrows accounts, catalog and orders, and may fake nothing, its list says
     "Nothing is faked". The accounts that it uses sends its mail to staging's mailpit.
6. **An email address is taken for production's host.** Give the shop's web the host `shop.example` in
   production. The whole file is then refused, since `MAIL_FROM` has `hello@shop.example` on the laptop
   and in staging. Nothing can mark a mention as harmless.
7. **Some changes go unnoticed.**
   - A misspelled setting in `overrides`, as `MAIL_FORM`, is added, and the usual `MAIL_FROM` stays.
   - Writing another team's declarations to the same folder removes all of the first team's files.
   - `check` doesn't show a moved port that nothing needs, such as 8084 for the shop's web. The
     ticket's first case has it so.
