# Notes

## Open questions about the spec
None.

## Rules that must always hold
1. If two installed packages claim one file after any step, I'm told, with the packages, versions, paths and step, even if a later step mends it.
2. Paths are compared by where they lead, through the links that are installed at that step and no others.
3. Sharing a directory is never a clash.
4. A package loses a file only to one that came later, and that declares that it replaces that very version.
5. Packages that conflict are never said to clash. A sequence that needs both is reported as impossible.
6. A link loop is reported, and never hangs the check.
7. A mistake in the input is never taken for a clean result.
8. If another package's link makes two entries of one package land on the same file at any step, the check fails and names that link, but for the two gaps in the notes that are given below.
9. Entries that would overlap with their package installed alone get only a warning.
10. An upgrade is `ok` only if some order is possible, and every possible order would pass as a sequence.
11. The steps given for an upgrade's problem bring it about as a sequence, and can be continued to a possible order, if there's one.
12. An upgrade is never sampled or guessed at. Whether it's decided depends on the input alone, and one of up to seven steps always is.
13. Two packages' links that agree never fail a check just by being in one place, and I'm still told of them.
14. A package never loses a file to a directory that only a link's target sent there.
15. A sequence's report is the same whatever other sequences are checked with it.

## Other rules
- Installations that no sequence or upgrade uses are reported first, then the sequences and then the upgrades, each in the input's order. Within a step, problems are listed by path, with the earlier package first.
- A clash is reported anew when either of its packages is installed again, when a link moves it, when another entry has to be named for its directory, or when its note changes between a diverted file and a diverted directory. `until step N` then points to that step.
- The `through` lines of an entry give the links that its own path names, and not those that their targets go through.
- When a file blocks a directory, there's one clash for each package that needs it, which names the first entry that does. In the file's own package, it's a clash if any entry that needs the directory wouldn't meet the file alone, even if the one that's named would.
- When a package clashes with itself, the note names the file or link that was moved, or the earlier line if both were. But if a directory was sent to the file, it names the first entry that needs that directory and wouldn't have alone.
- Under that note come the other packages' links that the entry goes through, however indirectly, oldest first. A file or a link may go through none, if they only moved or broke one of its package's own links. The note then gives those that it takes to send it there.
- Such a link is searched for only if the note would have none, so it goes unnamed if the entry also passes another. The check still fails.
- If both entries were moved, and a link behind the later one is named nowhere else, the later one gets a second note.
- A diverted directory's note leaves out a link that's no longer on the directory's path, and one that moves only the file and isn't in its `through` lines. The check still fails.
- Two entries of one package stay a warning only if they'd meet in the same way alone. Two files that land in one place are a clash even if, alone, one would block the other's directory.
- Installing a package over the one that replaces it is a clash, though dpkg would let it pass.
- To see whether two packages' links agree, each is followed to its end as if it had come last, through the other links that are installed at that step. One that would then loop, or is reported as a loop, agrees with none, even if the targets are spelt alike.
- When another link makes two links agree or stop agreeing, their clash or warning ends at that step, and the other begins. An upgrade may report both for one pair.
- Two links of one package that another package's link brings together are a clash, even if they agree.
- A directory follows another package's link, whichever came first. It's a clash if that leads to a file or through one, even with `replaces`, and even if the link is the package's own. If nothing is installed where it leads, we suppose that the directory is made there.
- A path that its package has lost no longer names a file for that package's directory to take over.
- A link may be taken over through another that's taken over in the same step, though a file can't be. If `old` has the links `/l -> d` and `/l/x`, and `new` replaces it with the file `/l` and the link `/d/x`, both of `old`'s links go and there's no clash.
- A starting installation's order goes by name, where its replacements don't say. So a ring in which each package takes a file from the next may give a clash.
- A replacement may take a file at a later step, when a third package's link joins the paths, and takes it for good. If that link then goes, the loser no longer holds its old path, and another package may ship it with no clash.
- A link doesn't need the directories that its target leaves by `..`. With `/l -> f/../d`, the path `/l/x` leads to `/d/x`, even if `/f` is another package's file.
- It's no mistake for `replaces` or `conflicts` to name a package that isn't in the input.
- Each step places the links afresh, in the order of their packages and lines. Links that can be installed one by one in that order, without looping, overwriting or moving each other, sit where they would on a disk. In another order, links whose paths go through each other may settle elsewhere, or be reported as loops.
- A takeover comes before the clashes of its step, so a package doesn't clash over a file that it has just lost.
- Links are taken over before files, so no file is lost through a link that goes in the same step.
- Where links share a place, whether or not they agree, the one that was installed last is followed.
- A sound link that sits below a looping one is still followed, unless its target goes through that one or ends at it. A leading `./` doesn't count as going through it.
- If an installation's replacements form a ring of three or more, no order can honor them all, and one of them doesn't count. It's one between packages that have no file or link in one place at the start, if there's such a pair, or else between two that only share links which agree. That's judged before anything is taken over. The order of the `has` lines never matters.
- A `replaces` or `conflicts` line has no effect if it names its own package. Its range still mustn't contradict itself, whatever it names.
- Reading stops at the first mistake, and then nothing is checked. Input with no installation, sequence or upgrade is a mistake.
- Lines end with LF or CR LF. A CR with more text after it is a mistake, even in a comment.
- An upgrade may have the same name as a sequence.
- A ring of `order` lines is reported at the first line that closes one.
- In an upgrade, two lines of a manifest are different entries even if they read alike. So is each entry that has to be named for a directory in some order.
- A problem of an undecided upgrade is reported only if its steps are known to be the best. The start's problems always are.
