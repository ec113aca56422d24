# Notes

## Open questions about the spec
- **Is a stopped duplicate an extra?** Taken as yes: it still holds its files, and may wake up. A zombie is never an extra.
- **Is a count for the whole machine, or for each parent?** Taken as the whole machine, and exact.
- **Is a role's "folder" its working folder, or one that it holds open?** Taken as the working folder. `holds` takes a folder too.
- **Does a mismatch persist if its process keeps being replaced?** Taken as yes, as long as the role is short, or the program has an extra, at every look.

## Rules that must always hold
1. No process fills two places.
2. If some assignment satisfies the roster, it's found, whatever order the roster and the processes are listed in.
3. A stopped process or a zombie never fills a place.
4. A process that can't be read is never taken on trust: it's reported as unverified.
5. I'm never told that all is well while a place is empty, or there's a duplicate or a misplaced process.
6. A mismatch that outlasts the grace period is reported, and a hiccup that doesn't is not.
7. The checker only looks. It never changes a file or signals a process.
