# Notes

## Open questions about the spec
None.

## Rules that must always hold
1. If two installed packages claim one file after any step, I'm told, with the packages, versions, paths and step, even if a later step mends it.
2. Paths are compared by where they lead, through the links that are installed at that step and no others.
3. Sharing a directory is never a clash.
4. A package loses a file only to one that came later and declares that it replaces that very version, and never to a directory that only a link's target sent there.
5. Packages that conflict are never said to clash. A sequence that needs both is reported as impossible.
6. A link loop never hangs the check, and is reported unless a later link is in its place.
7. A mistake in the input is never taken for a clean result.
8. If another package's link makes two entries of one package land on the same file at any step, the check fails and names that link, but for the gaps that are given below. Entries that would overlap with their package installed alone get only a warning.
9. An upgrade is `ok` only if some order is possible, and every possible order would pass as a sequence. It's never sampled or guessed at. Whether it's decided depends on the input alone, and one of up to seven steps always is.
10. The steps given for an upgrade's problem bring it about as a sequence, and can be continued to a possible order, if there's one.
11. Two packages' links that agree never fail a check just by being in one place, and I'm still told of them.
12. A sequence's report is the same whatever other sequences are checked with it.

## Other rules

### The input
- Reading stops at the first mistake, and then nothing is checked. Input with no installation, sequence or upgrade is a mistake. A ring of `order` lines is reported at the first line that closes one.
- Lines end with LF or CR LF. A CR with more text after it is a mistake, even in a comment.
- A `replaces` or `conflicts` line has no effect if it names its own package, or one that isn't in the input. Its range still mustn't contradict itself, as it does if a lower bound is above an upper one, or the two are equal versions and either is `<` or `>`. An `=` is both bounds.
- An upgrade may have the same name as a sequence.

### The report
- Installations that no sequence or upgrade uses are reported first, then the sequences and then the upgrades, each in the input's order. Within a step, problems are listed by path, with the earlier package first.
- A problem ends, and is reported anew, when either of its packages is installed again, when a link moves it, when another entry has to be named for its directory, when its note changes between a diverted file and a diverted directory, or when two links begin or cease to agree. `until step N` then points to that step.
- The `through` lines of an entry give the links that its own path names, and not those that their targets go through.
- When a file blocks a directory, there's one clash for each package that needs it, which names the first entry that does.

### Replacements
- Within a step, links are taken over first, then files, and only then are clashes found. So no file is lost through a link that goes in the same step, but a link may be. If `old` has the links `/l -> d` and `/l/x`, and `new` replaces it with the file `/l` and the link `/d/x`, both of `old`'s links go and there's no clash.
- A replacement may take a file at a later step, when a third package's link joins the paths. A path that's lost is lost for good, even if that link goes: another package may ship it, and it no longer names a file for its old package's directory to take over.
- The order of the `has` lines never matters. Say that `a` and `b` replace each other, `c` replaces only `a`, and all have `/x`. Then `b` is taken to hold it, and clashes with `c`, but with `a` renamed to `z` the check passes.
- If an installation's replacements form a ring of three or more, no order can honor them all, and one of them doesn't count. It's one between packages that have no file or link in one place, if there's such a pair, or else between two that only share links which agree. That's judged before anything is taken over. A ring in which each package takes a file from the next may give a clash.

### Links
- Each step places the links afresh, in the order of their packages and lines, and the last in each place is the one that's followed. Links that can be installed one by one in that order, without looping, overwriting or moving each other, sit where they would on a disk.
- A directory follows a link, whichever came first and whoever ships it. It's a clash if that leads to another package's file or through one. If nothing is installed where it leads, we suppose that the directory is made there.
- A link doesn't need the directories that its target leaves by `..`. With `/l -> f/../d`, the path `/l/x` leads to `/d/x`, even if `/f` is another package's file.
- A sound link that sits below a looping one is still followed, unless its target goes through that one or ends at it. A leading `./` doesn't count as going through it.
- To see whether two packages' links agree, each is followed to its end as if it had come last, through the links that are installed at that step. Of three or more, each pair is judged by itself. One that would then loop, or is reported as a loop, agrees with none, even if the targets are spelt alike.

### A package against itself
- Two of its entries get a warning only if they'd meet in the same way alone, with just the links that it still holds, even if another package's link moves both. So it's a clash if another package's link brings together two of its links, even if they agree, or two of its files, even if one would block the other's directory alone. A file that blocks a directory is a clash if any entry that needs the directory wouldn't meet the file alone, even if the one that's named would.
- The note on such a clash names the file or link that was moved, or the earlier line if both were. The later one then gets a second note, if a link behind it is named nowhere else. But if a directory was sent to the file, the note names the first entry that needs that directory and wouldn't have alone.
- Under the note come the other packages' links that the entry goes through, however indirectly, oldest first. A file or a link may go through none, if they only moved or broke one of its package's own links, and only then does the note give those that it takes to send it there. That leaves two gaps: a link that's no longer on the path goes unnamed if the entry passes another or is a directory, and a directory's note leaves out a link that moves only the file.

### Upgrades
- A problem's steps are the shortest beginning of a possible order that brings it about. Among equals, they're the ones whose first differing step is written earlier.
- An impossible upgrade reports the start's own problems, and then the conflicts `at the start`, or else those `at the end`, or else those `in a ring` of steps that must wait for each other.
- Two lines of a manifest are different entries even if they read alike. So is each entry that has to be named for a directory in some order. One pair of links may get both a clash and a warning, if they agree only some of the time.

### Groups of steps, and when an upgrade is undecided
- A group is decided if it has at most 13,700 beginnings, counting the empty one, which is what seven steps have in any order. Of a larger one, only the shortest are tried, at most 50,000 divided by its number of entries. A problem is then reported only if its steps are known to be the best, as those of the start and of the other groups are. The last line names the packages of all the undecided groups.
- Wherever two packages may meet, or a link may loop, the group has the steps of those packages, of any whose links may be followed on the way, of any that may take over one of those links, and so on. Sharing a directory or following the same link doesn't put two packages in a group.
- A shared link by itself is tried in pairs, however many ship it. Once two links are seen to meet, the links that their targets may follow count too, unless the two plainly always agree or never do. But a path through a shared link depends on every package that ships it. So if six of those have steps, and two others may meet below the link, even by links that agree, it takes `order` lines to be decided. With 28 in a chain, each such pair then takes most of a second.
- A move that's properly declared needs no group, whatever links are above it. That's so if the two versions are never installed together, or if whichever may come later replaces the other. For a directory that takes over a file, each of its paths that may reach the file also has to be written at or below the file's own.
- A package that may take over one of two entries that meet joins their group only if it's there at the start, has a step in the group anyway, or is waited for by one. Of those that have the same kind of entry at the same written path, and can only come later, one stands for all. But every taker joins if the entry is itself followed, takes another over or needs the directory at stake, or if a package meets itself.
- A link that may move itself, like `/a/a` with `/a -> .`, is in a group with every package that has a link. If one path could follow more than 1,000 links, counting all the ways that it can go, the whole upgrade is one group.
