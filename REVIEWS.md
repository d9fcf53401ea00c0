# Reviews

## 2027-01-06, at 23784f6

Three bugs: one good upgrade that fails, and two checks that take minutes. I found no missed clash, false clash or panic.

### What was tried
These all came out right:
- 160,000 random upgrades of up to five steps, against the program's own reports for every order as a sequence.
- 120,000 random sequences with shared links and takeovers, but no loops, against a new model of what two packages meet over at each step.
- 3,000 version bounds against `dpkg`.
- A file cut short at every byte, given twice, in CR LF or UTF-16, or read through a link or a pipe. Also the report as input, and a full disk.

I also timed the release of test/release.sh with shared links, a loop at /lib, a file at /usr/share and more `order` lines. None took over a minute.

### Bug 1: an upgrade fails over one shared link, if its packages replace the old owner
A package is split in seven. Each part ships its link, and no path goes through that.

```sh
printf 'package big 1\nlink /lib64 -> lib\npackage big 2\ninstallation old\nhas big 1\n'
printf 'package part%s 2\nlink /lib64 -> lib\nreplaces big < 2\n' 1 2 3 4 5 6 7
printf 'upgrade split from old\ninstall big 2\n'
printf 'install part%s 2\n' 1 2 3 4 5 6 7
```

- **Right:** `ok, 21 warnings`, and exit code 0. All 40,320 orders pass as sequences. Links that agree "never fail a check just by being in one place" (NOTES.md, rule 13), and "the shared link by itself is tried in pairs, however many ship it" (README.md). README.md does say that packages which may take an entry over join its group, but neither promise makes that exception.
- **Seen:** `undecided, 21 warnings`, naming all eight packages, and exit code 1. Without the `replaces` lines it's `ok, 28 warnings`.

### Bug 2: many short sequences from one installation take minutes
Take the input of test/release.sh up to its `upgrade` line, and check 500 packages' upgrades, each by itself:

```sh
for p in $(seq 200 699); do printf "sequence only$p from old\ninstall p$p 2\n"; done
```

- **Right:** the same answers in seconds. The start is the same for all, and one sequence that upgrades and downgrades each of the 500 takes 4.6 s.
- **Seen:** 243 s. README.md gives no such cost.

### Bug 3: the `order` lines that decide a shared link make a small upgrade take minutes
28 packages ship /lib64, and 200 files below it move, each between its own pair. That's `undecided` in 1.2 s, so the last line orders the 28, as README.md advises. The input has under 2,000 lines.

```sh
for s in $(seq 28); do printf "package s$s %s\nlink /lib64 -> lib\n" 1 2; done
for m in $(seq 200); do
  printf "package a$m 1\nfile /lib64/f$m\npackage a$m 2\n"
  printf "package b$m 2\nfile /lib64/f$m\nreplaces a$m < 2\n"
done
echo installation old; printf 'has s%s 1\n' $(seq 28); printf 'has a%s 1\n' $(seq 200)
echo upgrade u from old; printf 'install s%s 2\n' $(seq 28)
for m in $(seq 200); do printf "install a$m 2\ninstall b$m 2\n"; done
for s in $(seq 27); do echo "order s$s before s$((s + 1))"; done
```

- **Right:** `ok, 1,134 warnings` in seconds. It takes 0.1 s as a sequence, and 0.1 s as an upgrade with the files under /lib. The owner allowed about a minute for a release of 400,000 files.
- **Seen:** that answer, after 139 s.

### For the owner to decide
README.md or NOTES.md gives each of these, and I saw each one. The first four fail a check as `undecided`:
- Eight new packages each ship both `/lib64 -> lib` and `/lib64/ld.so -> ld-2.so`, and nothing else. Every pair agrees, so this is close to what rule 13 forbids.
- Eight new packages each ship `/lib -> usr/lib` and `/lib64 -> lib`, but one spells the second `usr/lib`. They agree in every order.
- In the release of test/release.sh, five more packages ship base's `/lib -> usr/lib`. The last line names 237 packages, and doesn't say that it's those six that need ordering.
- `r 1` has `/a -> .` and `r 2` has `/a/a -> x`. It's upgraded along with seven packages that have one unrelated link each.

These may surprise too:
- `b` replaces `a`, and both ship `/lib64 -> lib`. Removing `b` takes the link away from `a`, with no warning.
- If `/f` is a file, `/l -> f/../d` is broken on a real disk. Yet it agrees with `/l -> d`, and the check passes. So do `vim/` and `vim`, where `vim` is a file.
- A sequence that upgrades 1,000 packages which share one link gives 1,498,500 warnings, and takes 379 s. With 300, it takes 8 s.

The owner has already accepted these, and they behave as described: a misspelt `conflicts` passes, renaming a package can change a start's verdict, a diverted directory's note can leave out a link, a link may land on another package's directory, and a file stays taken over after the link that joined the paths has gone.

## 2027-01-06, second review, at 198e301

Four more bugs: three checks that take over a minute where seconds would do, and a small fault in which links are called loops. I found no wrong exit code or panic. The code hasn't changed since the review above, so its bugs stand.

### What was tried
These all came out right:
- 88,000 random upgrades of six to ten steps, with `order` lines, conflicts, loops and reinstalls. 41,000 had no possible order, and were called `impossible`. The rest had just the problems, steps and lines that their possible orders give as sequences.
- 37 `undecided` upgrades of eight steps. Each problem that they gave had the best steps of all 40,320 orders.
- 100,000 random inputs with their blocks and `has` lines shuffled. The 86,000 whose reports had no two packages' links meeting were also run on 190fa1c, from before the ticket. One differed, by the new rule for a ring at a shared link.
- The manifests of 703 real Debian packages, as an installation, a sequence and an upgrade, with their dependencies as `order` lines, and under 14 changes of links such as merging /usr or /usr/sbin. Each was decided within 4 s, and the problems that I read followed from the manifests.
- 26 odd file names, quoted and not, and odd arguments.

### Bug 1: a sequence that splits a large package takes over a minute
A package of 200,000 files is split into 2,000 that replace it. There are no links.

```sh
echo package big 2; echo package big 1
for p in $(seq 2000); do printf "file /usr/share/tex/p$p/f%s\n" $(seq 100); done
for p in $(seq 2000); do
  printf "package p$p 2\nreplaces big < 2\n"; printf "file /usr/share/tex/p$p/f%s\n" $(seq 100)
done
printf 'installation old\nhas big 1\nsequence split from old\n'
printf 'install p%s 2\n' $(seq 2000); echo install big 2
```

- **Right:** `ok` in seconds. README.md says that "a step takes time in proportion to the packages and links that are installed", and gives 8 s for 2,000 steps and 400,000 files. As an upgrade, which covers this order and all others, it takes 1.3 s.
- **Seen:** `ok`, after 84 s.

### Bug 2: shared links slow down every later step of a sequence
Two icon themes ship the same 50,000 links. Then come 2,000 unrelated packages, of one file each.

```sh
for i in 1 2; do echo package icons$i 1; printf 'link /usr/share/icons/i%s -> base\n' $(seq 50000); done
for p in $(seq 2000); do printf "package p$p 1\nfile /usr/bin/p$p\n"; done
printf 'sequence s\ninstall icons1 1\ninstall icons2 1\n'; printf 'install p%s 1\n' $(seq 2000)
```

- **Right:** `ok, 50,000 warnings` in seconds, since no later step touches a link. It takes 2.1 s as an upgrade, and 0.2 s if the themes are in different directories.
- **Seen:** that answer, after 76 s. It's about as slow with 100,000 clashing files and no links at all, which that sentence of README.md rules out.

### Bug 3: a seven-step upgrade takes minutes when one file becomes a directory
The file /usr/share/app gives way to a directory, which six new packages fill. No two share a file, and there are no links.

```sh
printf 'package app 2\npackage app 1\nfile /usr/share/app\n'
for p in $(seq 6); do
  printf "package part$p 2\nreplaces app < 2\n"; printf "file /usr/share/app/$p/f%s\n" $(seq 10000)
done
printf 'installation old\nhas app 1\nupgrade u from old\ninstall app 2\n'
printf 'install part%s 2\n' $(seq 6)
```

- **Right:** `ok` in seconds. It takes 0.1 s as a sequence, and 0.2 s to find the six clashes if the `replaces` lines are left out. README.md does say that time grows with a group's size, but only one file is at stake here, and the owner allowed about a minute for 400,000.
- **Seen:** `ok`, after 114 s.

### Bug 4: an unrelated package changes which links are called loops
This is minor, since the check fails either way.

```sh
printf 'package p0 1\nlink /a/b -> ../..\npackage p2 1\nlink /a/b/a -> b\n'
printf 'package z 1\nlink /z/y/x/w -> v\nlink /z/y/x -> q\n'
printf 'installation i\nhas p0 1\nhas p2 1\nhas z 1\n'
```

- **Right:** the same report with or without `has z 1`. Nothing of `z` leaves /z, and nothing else enters it.
- **Seen:** without `z`, only /a/b/a is a loop. With it, `p0`'s /a/b is one too. Adding such a package changed 301 of 100,000 random reports, and no exit code.

### For the owner to decide
Each of these follows from README.md or NOTES.md, and I saw each one:
- **A directory can take over a file by another name.** `a` has `link /vi -> vim` and `file /vim`, and `b` replaces it with `dir /vi`. That takes /vim from `a`, and leaves it the link. Once `b` is removed, a third package may ship /vim beside `a`, and the sequence is `ok`. NOTES.md's "it's a clash if that leads to a file" doesn't mention replacements.
- **A looping link isn't reported if a later link is in its place.** A package with `link /x -> x` and then `link /x -> y` passes with a warning, but fails with the two lines swapped. Where two packages ship one looping link, only the later is called a loop, though they do clash. README.md's proofs allow this, but its "each link that never leads anywhere is reported" doesn't say so.
- **An unquoted backslash is dropped, as in a shell.** So `file /a\x2db` and `file "/a\x2db"` don't clash. systemd's units have such names.
- **A range that no version can meet is no mistake.** `conflicts a < 2 > 3`, written for "or", has no effect, and the check passes.
- **Bug 3's upgrade is `undecided` with a seventh part,** though the parts share only the directory.
