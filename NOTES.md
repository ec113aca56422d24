# Notes

## Open questions about the spec
None.

## Rules that must always hold
Rules 5, 6, 8 and 10 leave out a process that's too brief for a look to catch, as [README.md's limits](README.md#limits) describe.

1. No process fills two places.
2. If some assignment satisfies the roster, bans included, it's found, whatever order the roster and the processes are listed in.
3. A stopped process or a zombie never fills a place.
4. A process that can't be read is never taken on trust: it's reported as unverified.
5. I'm never told that all is well while a place is empty, or there's a duplicate or a misplaced process.
6. A mismatch that outlasts the grace period is reported, and a hiccup on a site that's otherwise well is not.
7. The checker only looks. It never changes a file or signals a process.
8. I'm never told that all is well while a process breaks a ban, or can't be read and might be breaking one.
9. The checker never opens a file that it's asked about, since that can reset a device.
10. An ok never rests on processes that weren't running together, and replacing healthy members is never called a mismatch.
11. A gap delays lasting trouble, and never hides it from a `watch` that keeps running.
12. Where each parent can be told apart, I get an answer promptly. It's the smallest mismatch, except that with several faults at once, the report may say that the search was cut short.

## Other rules

### The roster
- A count is for the whole machine, and not for each parent.
- A parent can't be outside the roster. To require one, give it a role.
- A path that a role names in several settings is one condition and one ban, each the strictest that was given.
- A roster is refused if it has no roles, two roles have one name, a role is its own ancestor, or a count is above 4,194,304, the most processes that Linux can run. A clash with a ban is reported at the line that asks for the path to be open.
- `watch` reads the roster once, but looks its paths up afresh each time.

### Processes
- A process that a debugger has stopped counts as stopped. One that's frozen with its control group, as by `systemctl freeze`, doesn't, since /proc shows it as asleep. One whose first thread has ended counts as running while another thread is.
- A stopped duplicate is an extra, since it still holds its files and may wake up. So is a forked copy that lasts, such as a script's subshell. A zombie is never an extra.
- Of duplicates that fit alike, the newest is the extra. Where whole families are duplicated, either family may be named.
- The children of a stopped or misplaced member aren't blamed for it. Orphans are misplaced.
- For a program whose name has 15 bytes or more, the rest of the name is taken from the command line, and if it isn't there, 15 bytes are enough. A title with the whole name, as in `NAME: idle` or `NAME[2]`, counts as that name. So does a file such as NAME.conf in the command line of a process that goes by an alias. NAME2, NAME-test and NAME.sh are other programs. A kernel thread's name isn't cut.
- A process is only named as unverified over what a role that it answers to asks about. One whose name can't be read is always unverified, and so is a /proc that hides pid 1.

### Bans
- A stopped or misplaced member is within its role. An extra is within none, so `shares-with` doesn't exempt it. The checker is covered like any other process.
- When the smallest mismatch is chosen, a member has one unmet condition for each banned path that it has open, however many roles ban it, and one for each ban that it leaves in doubt by being unreadable. An extra has none.
- Zombies, kernel threads and paths that don't exist leave no ban in doubt.
- An intruder that ends during a look still counts, unless another is breaking that ban.

### The grace period
- Nothing is known of the time between two looks, so a mismatch that's there at both is taken to have lasted. It lasts though its process keeps being replaced. Being unverified has a grace period too.
- Findings are timed in groups: a role's unfilled places, a role's unverified members, a program's extras, a ban's intruders, a ban's doubt, and what can't be seen or counted at all.
- When only some of a group's findings are due, those that have been at fault longest are named, and a replacement counts from when the one it replaced did. An intruder's time isn't carried from one path to another.
- Trouble that keeps moving is reported as it stands, however young, once there has been a mismatch at every look for twice the grace period, unless a lasting mismatch is being reported. Likewise, if the roster has been unmet for that long and nothing else is due, whatever is unverified is reported.
- `check` ends at the first look that finds the roster met or a finding due, and leaves out younger findings. `watch` says ok again only when a look finds nothing at all.

### The report
- Roles are reported in order of name. Intruders come after the members and extras, with one line for each role, path and pid, in that order. Then each ban that's in doubt has one `unverified` line, with no pids.
- An intruder's line ends `open for writing` whenever the process has the file open for writing, under either kind of ban. A member's or an extra's line always says `open, which is ROLE's`, even where only its writing is banned.

### Gaps
- Only printing starts a gap, which counts from when its report has been written. Time that the machine spends suspended doesn't count.
- Two kinds of trouble in a gap get `earlier` lines, in this order. Either is left out if the report after the gap, or the last one printed, tells of as much like it. Trouble that comes back alike but for its pids is listed once, at its largest.
  - **Trouble that was new, and is over,** however briefly it was due, worded as when it fell due. It's new when a report has more findings in some group than the report before it had, printed or not. So a fault that goes on under changing pids, or changes from vacant to misplaced, isn't new. Here a role's vacancies are alike whatever their number, unless only one of them points to a zombie, and so are processes whose names differ by a number between two words. One wholly unreadable process isn't like several.
  - **Any other line that stood for the grace period,** counted from the first look that found it, due or not, so with a grace period of 0s one look is enough. Here another number of empty places makes another line, and a zombie doesn't.
