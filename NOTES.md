# Notes

## Open questions about the spec
None.

## Rules that must always hold
1. No process fills two places.
2. If some assignment satisfies the roster, bans included, it's found, whatever order the roster and the processes are listed in.
3. A stopped process or a zombie never fills a place.
4. A process that can't be read is never taken on trust: it's reported as unverified.
5. I'm never told that all is well while a place is empty, or there's a duplicate or a misplaced process.
6. A mismatch that outlasts the grace period is reported, and a hiccup on a site that's otherwise well is not.
7. The checker only looks. It never changes a file or signals a process.
8. I'm never told that all is well while a process breaks a ban, or can't be read and might be breaking one.
9. The checker never opens a file that it's asked about, since that can reset a device.
10. An ok never rests on processes that weren't running together, and replacing healthy members raises no alarm.
11. A gap delays lasting trouble, and never hides it from a `watch` that keeps running.
12. Where each parent can be told apart, I get the smallest mismatch promptly.

## Other rules
- A stopped duplicate is an extra, since it still holds its files and may wake up. A zombie is never an extra.
- A count is exact, and is for the whole machine and not for each parent.
- A role's folder is its working folder. `holds` takes a folder too.
- A parent can't be outside the roster. To require one, give it a role.
- A place that a wholly unreadable process might be filling is vacant, and that process's children are misplaced. So under `hidepid`, a healthy site exits with 1 for a user who can't see it.
- The search never gives up to say that it's unsure. While it runs, `check` and `watch` are silent.
- A duplicate that was started another way answers to no role, and is ignored unless it breaks a ban. With `arguments /srv/causeway/logger.py`, that goes for `python3 logger.py` and `./logger.py`.
- A frozen process isn't stopped. Only the state that /proc shows counts, and one that's frozen with its control group, as by `systemctl freeze`, shows as asleep.
- The children of a stopped or misplaced member aren't blamed for it. Orphans are misplaced.
- Of duplicates that fit alike, the newest is the extra. Where whole families are duplicated, either family may be named.
- A process that a debugger has stopped counts as stopped. One whose first thread has ended counts as running while another thread is.
- A forked copy, such as a script's subshell, is a process like any other, and is an extra if it lasts.
- A file that only one thread has, in a table of its own, or that's only mapped into memory, isn't open, for `holds` or for a ban.
- Files and folders are compared by device and inode, afresh at each look. A file that was deleted or replaced while it was open is no longer held.
- Linux cuts a name to 15 bytes, unless it's a kernel thread's. The rest is taken from the command line, and if it isn't there, 15 bytes are enough. A title with the whole name, as in `NAME: idle` or `NAME[2]`, counts as that name. So does a file such as NAME.conf in the command line of a process that goes by an alias. NAME2, NAME-test and NAME.sh are other programs.
- The command line is enough to tell long names apart, though it can be wrong both ways. A causeway-sign-watcher that calls itself `watcher: idle` can fill a causeway-sign-writer's place. A causeway-sign-writer that calls itself `/opt/north`, and names causeway-sign-writer.conf, is overlooked. Names of up to 14 bytes have neither problem.
- A process is only named as unverified over what a role that it answers to asks about. One whose name can't be read is always unverified, and so is a /proc that hides pid 1.
- A mismatch persists though its process keeps being replaced, as long as the role is short, the program has an extra, or the role's path has an intruder, at every look.
- As many of a role's places, a program's extras, or the intruders on a role's path, are reported as were at fault at every look of the grace period. Those that have been at fault longest are named, and a replacement counts from when the one it replaced did.
- A process that was stopped, misplaced or extra at every look of the grace period is reported too, even if it changed from one to another. An intruder's time isn't carried from one path to another.
- Trouble that keeps moving between roles is reported as it stands, however young, once there has been a mismatch at every look for twice the grace period. That's only if no lasting mismatch is being reported.
- Being unverified has a grace period too. If the roster has been unmet at every look for twice that long and nothing else is due, whatever is unverified is reported, however young.
- A look counts the processes that were there at one moment near its end. It tries ten times to find one at which none that answers to a role is in doubt.
- If it can't, those in doubt keep a place from being called vacant, are never extras, and give one `unverified` line that names their programs.
- A process that's gone before its name is read is taken to be unrelated, unless the same look has seen one that answers to a role come and go about as quickly.
- An intruder that ends during a look still counts, unless another is breaking that ban.
- Nothing is known of the time between two looks, so a mismatch that's there at both is taken to have lasted.
- `check` ends at the first look that finds the roster met or a finding due, and leaves out younger findings.
- `watch` reads the roster once. It says ok again only when a look finds nothing at all.
- Roles are reported in order of name.
- A roster is refused if a role is its own ancestor, or a count is above 4,194,304, the most processes that Linux can run.

### Bans
- `holds-alone` bans every process outside the role from having the path open, and `writes-alone` from having it open for writing, read-write or append. `shares-with` exempts one role's members, one way, and isn't passed on.
- A ban stands while its role is vacant or has a count of 0. Inherited files count, and so do a stopped process's. The checker is covered like any other process.
- A stopped or misplaced member is within its role. An extra is within none, so `shares-with` doesn't exempt it.
- A path that a role names in several settings is one condition and one ban, each the strictest that was given.
- A member that breaks bans has one unmet condition for each path, however many roles ban it. An extra has none. Any other process is an intruder, once for each role and path.
- A ban that covers a hidden process, or one whose open files can't be read, has one `unverified` line with no pids. Zombies, kernel threads and paths that don't exist raise no doubt. When the smallest mismatch is chosen, each ban that an unreadable member would leave in doubt counts as a condition.
- A banned path that can't be looked up leaves its ban in doubt, with the usual `unverified` line.
- An intruder's line ends `open for writing` whenever the process has the file open for writing, under either kind of ban. A member's or an extra's line always says `open, which is ROLE's`, even where only its writing is banned.
- Intruders come after the members and extras, by role, path and pid, and then the bans that are in doubt.
- A roster is refused if a role whose count isn't 0 must open a path in a way that another role bans for it, and both spell it alike. The line given is the one that asks for the path to be open.

### Gaps
- Once `watch` has printed a report of any kind, it prints nothing until `--gap` has passed (0s by default). The first report isn't delayed, and looks and grace periods go on meanwhile. `check` ignores the option.
- After the gap, the first look that has a report prints it, with the time of printing, unless it says the same as the last one printed and has no `earlier` lines. Only printing starts a new gap.
- A gap counts from when its report has been written. Setting the machine's clock doesn't change it, and time that the machine spends suspended doesn't count.
- Trouble that comes and goes within a gap is listed on `earlier` lines under the first report after it. So an ok can follow an ok.
- Any line that stands for the grace period, alike but for its pids, gets an `earlier` line, unless that report or the last one printed has as many like it. Its time counts from the first look that finds it, due or not, so with a grace period of 0s one look is enough.
- Another number of empty places makes another line. A zombie that a vacancy points to doesn't.
- Trouble that's new gets `earlier` lines too, however briefly it was due, and those come first. It's new when a report has more of a role's places, a program's extras or a path's intruders at fault than the report before it had, printed or not. What's unverified is counted in the same way, apart. So a fault that goes on under changing pids, or changes from vacant to misplaced, isn't new.
- New trouble is listed if it's over by the first report after the gap, worded as when it fell due. It's left out if that report or the last one printed has as many lines that are alike but for their pids, or as many empty places. If it comes back alike it's listed once, at its largest.
