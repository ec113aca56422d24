# Reviews

## 2027-01-07, of a90b341
Two bugs were found. All of this was seen with the built program and real processes.

### Bugs
**1. With `--gap`, trouble is never printed if it begins just as other trouble of the same program or path ends.** The roster has a `logger` (`arguments 1`) and a `sign` (`arguments 2`), which run one program, as two Python scripts would. Both are up, and so is a second logger. Run `watch --grace 300ms --interval 50ms --gap 5s`. After 1 s start a second sign, 0.1 s later end the second logger, and 3 s later end the second sign.
- *Right:* the report after the gap has `earlier: extra: sign: pid N has no place`. That duplicate lasted ten grace periods, and with no gap it's reported. README says that such trouble "isn't lost" unless it's alike but for its pids, and rule 6 says that it's reported.
- *Got:* `extra: logger: …`, and then a plain ok. Nothing ever says that the sign had a duplicate.
- *The same with a ban:* within one gap, `cat` reads a `holds-alone` file for 1 s, and `minicom` opens it for writing 0.1 s before `cat` ends, and keeps it for 2.5 s. The only `earlier` line names `cat`. With no gap, both are reported.
- *And with a role of two:* one member is reported as stopped. In the gap the other dies, the first is resumed 0.1 s later, and the dead one is replaced after 3 s. A plain ok follows.
- NOTES.md's "Trouble is new when…" allows this, so it disagrees with README and rule 6. Its reason is one fault that goes on, and these are faults of different processes, with different lines.

**2. One look at a healthy site takes minutes, if children are told apart only by their parents.** For each i from 1 to N, the roster has:

    role reader-i
      program tide-reader
      folder /srv/site-i
    role writer-i
      program sign-writer
      parent reader-i

Start each reader in its folder with one writer as its child, the sites in shuffled order, and run `check --grace 0s`.
- *Right:* ok within a second or two, which README promises for a thousand members with a role each. Its exception doesn't apply, since each parent's folder tells it apart.
- *Got:* ok after 0.9 s for N = 50, 13 s for 100, and **282 s for 200** (400 members), with nothing printed meanwhile. Started in order from 1 to N, 100 took 1.9 s.
- The other way around, with no `folder` and a `holds` of its own for each writer, N = 500 took 35 s. With both settings, it took 0.3 s.

### For the owner to decide
README.md or NOTES.md allows each of these, but they could hurt.
- **A fault that gets worse in a gap isn't told.** A logger that had been reported as misplaced then died for most of the gap, and was mended. The next report was a plain ok. When it was stopped and resumed instead, nothing was printed.
- **Ending `watch` in a gap loses what it held back.** A logger had been dead for six grace periods when `watch` got SIGTERM, and the last report still said ok.
- **A search that's cut short can name the wrong role.** On bug 2's site with N = 40 and only writer-3 missing, the report called writer-9 vacant and 33 healthy writers misplaced, and didn't call writer-3 vacant. It gave up after 0.06 s. Its last line does say that the search was cut short. N = 30 went wrong too, and 25 didn't.
- **A duplicate that's started another way gets an ok,** as `python3 logger.py` does beside the one with the full path. So does a second causeway-sign-writer that calls itself `/opt/north` and names its .conf file. And a causeway-sign-watcher titled `watcher: idle` filled the writer's place.
- **Some users of a banned file aren't named:** one that mapped it and closed it, a thread with its own table of files, one that has the old file after it was replaced or deleted, one with a file inside a banned folder, and a shell loop that appended a line every 50 ms.
- **`check` can exit with 3 while a place is empty,** if the member died after the check began and something else is unverified. The vacancy isn't mentioned.

Two more, which neither page mentions:
- **A vacancy can point to an unrelated zombie.** With `program python3` and `arguments /srv/causeway/logger.py`, the zombie of any Python script adds `(pid N is a zombie)` to the logger's line.
- **An `O_PATH` descriptor meets `holds`,** though nothing can be read or written through it.

### What else was tried, and was right
- 1,075 random families of processes, with parents, stopped members, bans and sharing, against trying every assignment. The exit code and the size of the mismatch always agreed.
- Three to five pools of look-alike parents, with up to 800 children, were seated in well under a second. So README's exponential case wasn't seen.
- Paths with links, `..`, trailing slashes, loops and NULs. Rosters with CR LF or Latin-1, from a pipe, and made of the program's own output. Odd and long process names, odd kinds of descriptor, and odd durations.
- A log that's rotated and a roster that's overwritten under `watch`, constant forking under a ban, an unreadable member, output that's full or closed, and a reader that stalls for 70 s.

Not tried: `hidepid`, frozen control groups, a dead network disk, a second device node and setting the clock. One process on the review's machine can't be read even by root, so a ban on a file that exists was always unverified there, and never ok.

## 2027-01-07, second review, of 2e71106
Two more bugs were found, both where processes are replaced while a look is under way. All of this was seen with the built program and real processes, at the default grace and interval unless it says otherwise. The first review's bugs weren't tried again, since no code has changed.

On this machine even root can't read pid 1's files. So that a ban could get an ok, the rosters with one also gave pid 1 a role, and the ban a `shares-with` for it.

### Bugs
**1. If the roster has a ban, a member and its replacement are both counted, so an empty place gets an ok.**

    role logger
      program logger
      writes-alone /srv/log
    role sign
      program sign-writer
      count 2

Start the logger with its log, and just one sign-writer. Then start 1,000 unrelated processes with 100 open files each, which is README's example of a look that takes 0.3 s. Run `check`. After 0.1 s, kill and reap the sign-writer, and 20 ms later start another.
- *Right:* `vacant: sign: nobody fills 1 of 2 places`, and exit 1. There were never two, and rule 5 rules out an ok while a place is empty.
- *Got:* ok and exit 0, three times out of three, with `present: sign: pids 30039, 31042`. The first had ended before the second began.
- *It can go on for good.* A supervisor keeps 200 workers with 100 open files each. Every 50 ms it kills and reaps the oldest, and then starts a new one, so each lives 10 s and there are never more than 200. With that logger and `count 201`, three checks of three said ok, and so did `watch` for all of 30 s.
- *And it raises false alarms.* With the true `count 200`, two checks of three exited with 1 and `extra: … has no place`. `watch` printed 19 such reports in 30 s, and no ok.
- With `holds` in place of `writes-alone`, that pool got the right answer under both counts.

**2. A duplicate that keeps being replaced gets an ok, though one is there at every moment.** The roster has no ban:

    role sign
      program sign-writer
    role worker
      program worker
      count 200
      holds /dev/null

Start a sign-writer, and 200 workers with 100 open files each. Then keep a second sign-writer running: every 100 ms start a new one, and only then kill the one before it.
- *Right:* `extra: sign: …`, and exit 1. There are always two or more, so rules 5 and 6 apply, and NOTES.md says that a mismatch persists though its process keeps being replaced. With no workers, that's the answer.
- *Got:* ok and exit 0 from ten checks of ten, within about 3 s. In 40 s, `watch` printed one ok and nothing else.
- With only the `sign` role, and 1,000 idle processes that the roster doesn't name, four checks of ten said ok. With 1,000 workers, a duplicate that was replaced once a second was missed by 9 single looks of 30.
- *The other way around:* of 1,000 such workers, a random one is killed and at once replaced every 30 ms. Of 2,000 samples, 1,994 had 1,000 workers and the rest had 999, so these are hiccups. Five checks of five exited with 1 and `nobody fills 2 of 1,000 places`, or 3.
- README does say that "a look isn't taken in one instant", but only as a limit of bans.

### For the owner to decide
- **`count 0` doesn't forbid a process that another role can take.** With `count 2` of `sign-writer`, and a role with `arguments --test` and `count 0`, a sign-writer run with `--test` filled one of the two places and got an ok. README says that with 0 "the program is forbidden". But the same rule lets a roster say "no python3 but the logger".
- **A folder's name can make one program pass for another.** `causeway-sign-writer@1.2/causeway-sign-watcher` filled a causeway-sign-writer's place, and so it did from `causeway-sign-writer (old)/`. From `causeway-sign-writer-1.2/` it didn't.
- **`holds` on a Unix socket isn't met by the server that listens on it,** which is reported as misplaced. README offers only files, devices and folders, but nothing warns of this.
- **A search is cut short on smaller sites than the first review found,** if masters and workers run one program and only the masters have a `holds`, which the workers inherit. With 20 masters of 4 workers each and one worker missing, the report had 21 lines of trouble, and called the wrong role vacant. Ten masters of 8 were right.
- **Two large inputs are costly.** With 1,000 roles that each have a `holds-alone`, and each member also holding the files of all those before it, a look took 19 s. Ten roles with the largest count took 4 GB.

### What else was tried, and was right
- Up to 40 families of a master and its workers, all one program, with a `holds` on both roles: healthy, a worker short, duplicated, orphaned, and with a new master under the old one.
- A thousand duplicate families, and a thousand roles with half their members gone, with duplicates, or with every path missing. Each took under a second.
- The newest duplicate was the extra on 450 random sites, where the duplicates differed in ways that only another role cares about.
- Three watches at once, at a 1 ms interval for 90 s, under constant replacement. Memory and descriptors stayed level, and a gap of 2 s gave 47 reports.
- Signals, very few descriptors, durations of centuries, and rosters with empty words, escapes, bare CRs and a path cut short.

Not tried: all that the first review left untried, apart from an ok under a ban.
