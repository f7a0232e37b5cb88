# Reviews

## 2027-01-07, at 5f78f5b
One bug was found, and it's a small one. No port moved wrongly by the rules in NOTES.md.

### What was tried
- The 31 given cases, and 3,000 drawn files with `move_ports` against a separate model. They had
  overrides, several spellings of a host, shared services, stand-ins, borrowers and ports near 65535.
  Each file that was accepted gave the same ports when it was shuffled.
- Odd hosts, numbers and text, repeated keys, and a file that's cut short, piped in or wire's own output.
- Output folders that are linked, nested, oddly named or hold the declarations. `write` was killed 60
  times and run 30 at once, and the output was always all from one run.
- Each variable that bash sets, and other names that shells use, as a setting read by dash and bash,
  both in a script and at a prompt.
- 5,000 services on one port, a chain of 1,000, 200 services with 19,900 needs, and a value of 5 MB.
  None took much over a second.

### Bug: an interactive bash runs the value of `MAILCHECK`
```json
{
  "services": {"a": {"settings": {"MAILCHECK": "a[$(touch ran)]"}}},
  "environments": {"dev": {"production": false, "host": "localhost", "local": ["a"]}}
}
```
```sh
tmp/main write team.json out
bash --norc -ic '. out/dev/settings/a.env; echo $MAILCHECK'
```
**The right answer:** the name is refused, as `RANDOM` is. Rule 9 in NOTES.md says that a shell which
reads the file gets exactly the value and runs nothing. The ticket asks to refuse the names that bash
keeps, though its list lacks this one, and it isn't among the three that NOTES.md asks about.

**What happened:** `write` exited with 0. bash 5.2 made the file `ran` as it read the settings, and
printed `0`. So did `--posix`. A plain value is changed too: `hello` to `0`, and `010` to `8`. dash, and
bash in a script, read it exactly.

`PS1` and `PROMPT_COMMAND` are accepted as well. They're read exactly, but run at the next prompt.

### For the owner to decide
README.md or NOTES.md names each of these gaps, or the rule that leaves it. Each was seen, and could
hurt a user. The worst come first, and 1 to 5 exit with 0 and give no warning.
1. **A move can send another environment to the wrong service.** Staging has `move_ports`, and starts
   accounts and orders on box.example, both on 8080. The laptop shares orders with
   `{"host": "box.example"}`. orders moves to 8081, and the laptop is told 8080, which is accounts.
   Likewise, if the laptop shares search at box.example:8081, orders moves onto it. Should a service
   that's shared by `host` be refused where another environment starts a different real one? Today
   that's allowed, for gateways.
2. **A move can put two environments at one address, on a host with no dot.** Staging as above, but on
   `devbox`, where qa starts search on 8081. orders and search both get devbox:8081. On `dev.box`
   that's refused. This bears on the first question in NOTES.md.
3. **A file that's saved in the output folder during `write` can be deleted.** With 1,500 services and
   a file saved at a random moment, that happened in 25 of 100 runs.
4. **A laptop's setting can name production's database.** With production on that host, each of these
   is written: `postgres://prod-db/x`, `postgres://[fd00::5]:5432/x`, `-hdb.prod.example` (as for psql
   or mysql) and `jdbc%3A%2F%2Fdb.prod.example`.
5. **Some output can't work, or undoes a precaution.**
   - A service with `"PORT": "8080"` moves like any other, so its file has both `PORT=8080` and
     `OFFER_ORDERS_PORT=8081`.
   - Two environments' services can wait for each other, if each shares the other's by `host`.
   - After `chmod 600` on production's settings files, the next `write` makes them 644 again.
   - bash changes or drops `PIPESTATUS`, `SHLVL` and `COMP_WORDBREAKS`, as NOTES.md asks about.
6. **A port can move onto a borrowed service, and the file is then refused.** Staging as in 1. qa has
   `move_ports` on the same host, borrows orders, and starts c and d on 8079. d passes over 8080, where
   orders was declared, and takes 8081, where orders now is. It exits with 1, though 8082 is free.
