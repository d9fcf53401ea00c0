# Reviews

## 2027-01-06, at 23784f6

Three bugs: one good upgrade that fails, and two checks that take minutes. I found no missed clash, false clash or panic.

### What was tried
These all came out right:
- 160,000 random upgrades of up to five steps, against the program's own reports for every order as a sequence.
- 120,000 random sequences with shared links and takeovers, but no loops, against a new model of what two packages meet over at each step.
- 3,000 version bounds against `dpkg`.
- A file cut short at every byte, given twice, in CR LF or UTF-16, or read through a link or a pipe. Also the report as input, and a full disk.

I also timed the release of test/release.sh with shared links, a loop at /lib, a file at /usr/share and more `order` lines. None took over a minute.

### Bug 1: an upgrade fails over one shared link, if its packages replace the old owner
A package is split in seven. Each part ships its link, and no path goes through that.

```sh
printf 'package big 1\nlink /lib64 -> lib\npackage big 2\ninstallation old\nhas big 1\n'
printf 'package part%s 2\nlink /lib64 -> lib\nreplaces big < 2\n' 1 2 3 4 5 6 7
printf 'upgrade split from old\ninstall big 2\n'
printf 'install part%s 2\n' 1 2 3 4 5 6 7
```

- **Right:** `ok, 21 warnings`, and exit code 0. All 40,320 orders pass as sequences. Links that agree "never fail a check just by being in one place" (NOTES.md, rule 13), and "the shared link by itself is tried in pairs, however many ship it" (README.md). README.md does say that packages which may take an entry over join its group, but neither promise makes that exception.
- **Seen:** `undecided, 21 warnings`, naming all eight packages, and exit code 1. Without the `replaces` lines it's `ok, 28 warnings`.

### Bug 2: many short sequences from one installation take minutes
Take the input of test/release.sh up to its `upgrade` line, and check 500 packages' upgrades, each by itself:

```sh
for p in $(seq 200 699); do printf "sequence only$p from old\ninstall p$p 2\n"; done
```

- **Right:** the same answers in seconds. The start is the same for all, and one sequence that upgrades and downgrades each of the 500 takes 4.6 s.
- **Seen:** 243 s. README.md gives no such cost.

### Bug 3: the `order` lines that decide a shared link make a small upgrade take minutes
28 packages ship /lib64, and 200 files below it move, each between its own pair. That's `undecided` in 1.2 s, so the last line orders the 28, as README.md advises. The input has under 2,000 lines.

```sh
for s in $(seq 28); do printf "package s$s %s\nlink /lib64 -> lib\n" 1 2; done
for m in $(seq 200); do
  printf "package a$m 1\nfile /lib64/f$m\npackage a$m 2\n"
  printf "package b$m 2\nfile /lib64/f$m\nreplaces a$m < 2\n"
done
echo installation old; printf 'has s%s 1\n' $(seq 28); printf 'has a%s 1\n' $(seq 200)
echo upgrade u from old; printf 'install s%s 2\n' $(seq 28)
for m in $(seq 200); do printf "install a$m 2\ninstall b$m 2\n"; done
for s in $(seq 27); do echo "order s$s before s$((s + 1))"; done
```

- **Right:** `ok, 1,134 warnings` in seconds. It takes 0.1 s as a sequence, and 0.1 s as an upgrade with the files under /lib. The owner allowed about a minute for a release of 400,000 files.
- **Seen:** that answer, after 139 s.

### For the owner to decide
README.md or NOTES.md gives each of these, and I saw each one. The first four fail a check as `undecided`:
- Eight new packages each ship both `/lib64 -> lib` and `/lib64/ld.so -> ld-2.so`, and nothing else. Every pair agrees, so this is close to what rule 13 forbids.
- Eight new packages each ship `/lib -> usr/lib` and `/lib64 -> lib`, but one spells the second `usr/lib`. They agree in every order.
- In the release of test/release.sh, five more packages ship base's `/lib -> usr/lib`. The last line names 237 packages, and doesn't say that it's those six that need ordering.
- `r 1` has `/a -> .` and `r 2` has `/a/a -> x`. It's upgraded along with seven packages that have one unrelated link each.

These may surprise too:
- `b` replaces `a`, and both ship `/lib64 -> lib`. Removing `b` takes the link away from `a`, with no warning.
- If `/f` is a file, `/l -> f/../d` is broken on a real disk. Yet it agrees with `/l -> d`, and the check passes. So do `vim/` and `vim`, where `vim` is a file.
- A sequence that upgrades 1,000 packages which share one link gives 1,498,500 warnings, and takes 379 s. With 300, it takes 8 s.

The owner has already accepted these, and they behave as described: a misspelt `conflicts` passes, renaming a package can change a start's verdict, a diverted directory's note can leave out a link, a link may land on another package's directory, and a file stays taken over after the link that joined the paths has gone.
