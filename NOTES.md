# Notes

## Open questions about the spec
- **Is a stopped duplicate an extra?** Taken as yes: it still holds its files, and may wake up. A zombie is never an extra.
- **Is a count for the whole machine, or for each parent?** Taken as the whole machine, and exact.
- **Is a role's "folder" its working folder, or one that it holds open?** Taken as the working folder. `holds` takes a folder too.
- **Does a mismatch persist if its process keeps being replaced?** Taken as yes, as long as the role is short, or the program has an extra, at every look.
- **What of trouble that keeps moving between roles, so that no one mismatch persists?** Once there has been a mismatch at every look for twice the grace period, the current findings are reported, however young. That's only if no lasting mismatch is being reported, since beside one they can't be told from hiccups.
- **Can a parent be outside the roster?** Taken as no. To require one, give it a role.
- **Is a place vacant if a wholly unreadable process might be filling it?** Taken as yes, and that process's children are misplaced. So under `hidepid`, a healthy site exits with 1 for a user who can't see it. Exiting with 3 instead would play down a real vacancy whenever anything is unreadable.
- **Should a long search give up and say that it's unsure?** Taken as no, since the spec says that an assignment is always found. On the rare rosters that README.md describes, `check` and `watch` are silent meanwhile.
- **Is a command line enough to tell long names apart?** Taken as yes, though it can be wrong both ways. A causeway-sign-watcher that calls itself `watcher: idle` can fill a causeway-sign-writer's place. A causeway-sign-writer that calls itself `/opt/north`, and names causeway-sign-writer.conf, is overlooked. Names of up to 14 bytes have neither problem.
- **Is a duplicate that was started another way the roster's business?** Taken as no. With `arguments /srv/causeway/logger.py`, a second logger that's run as `python3 logger.py` or `./logger.py` is ignored. Matching it would take a way to name a script by its file.
- **Is a frozen process stopped?** Taken as no: only the state that /proc shows counts, and one that's frozen with its control group, as by `systemctl freeze`, shows as asleep.

## Rules that must always hold
1. No process fills two places.
2. If some assignment satisfies the roster, it's found, whatever order the roster and the processes are listed in.
3. A stopped process or a zombie never fills a place.
4. A process that can't be read is never taken on trust: it's reported as unverified.
5. I'm never told that all is well while a place is empty, or there's a duplicate or a misplaced process.
6. A mismatch that outlasts the grace period is reported, and a hiccup on a site that's otherwise well is not.
7. The checker only looks. It never changes a file or signals a process.

## Other rules
- The children of a stopped or misplaced member aren't blamed for it. Orphans are misplaced.
- Of duplicates that fit alike, the newest is the extra. Where whole families are duplicated, either family may be named.
- A process that a debugger has stopped counts as stopped. One whose first thread has ended counts as running while another thread is.
- A forked copy, such as a script's subshell, is a process like any other, and is an extra if it lasts.
- Files and folders are compared by device and inode, afresh at each look. A file that was deleted or replaced while it was open is no longer held.
- Linux cuts a name to 15 bytes, unless it's a kernel thread's. The rest is taken from the command line, and if it isn't there, 15 bytes are enough. A title with the whole name, as in `NAME: idle` or `NAME[2]`, counts as that name. So does a file such as NAME.conf in the command line of a process that goes by an alias. NAME2, NAME-test and NAME.sh are other programs.
- A process is only unverified over what a role that it answers to asks about. One whose name can't be read is always unverified, and so is a /proc that hides pid 1.
- As many of a role's places, or a program's extras, are reported as were at fault at every look of the grace period. Those that have been at fault longest are named, and a replacement counts from when the one it replaced did.
- A process that was stopped, misplaced or extra at every look of the grace period is reported too, even if it changed from one to another.
- Being unverified has a grace period too. If the roster has been unmet at every look for twice that long and nothing else is due, whatever is unverified is reported, however young.
- Nothing is known of the time between two looks, so a mismatch that's there at both is taken to have lasted.
- `check` ends at the first look that finds the roster met or a finding due, and leaves out younger findings.
- `watch` reads the roster once. It says ok again only when a look finds nothing at all.
- Roles are reported in order of name.
- A roster is refused if a role is its own ancestor, or a count is above 4,194,304, the most processes that Linux can run.
