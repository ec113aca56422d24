# Reviews

## 2027-01-07, of a90b341
Two bugs were found. All of this was seen with the built program and real processes.

### Bugs
**1. With `--gap`, trouble is never printed if it begins just as other trouble of the same program or path ends.** The roster has a `logger` (`arguments 1`) and a `sign` (`arguments 2`), which run one program, as two Python scripts would. Both are up, and so is a second logger. Run `watch --grace 300ms --interval 50ms --gap 5s`. After 1 s start a second sign, 0.1 s later end the second logger, and 3 s later end the second sign.
- *Right:* the report after the gap has `earlier: extra: sign: pid N has no place`. That duplicate lasted ten grace periods, and with no gap it's reported. README says that such trouble "isn't lost" unless it's alike but for its pids, and rule 6 says that it's reported.
- *Got:* `extra: logger: …`, and then a plain ok. Nothing ever says that the sign had a duplicate.
- *The same with a ban:* within one gap, `cat` reads a `holds-alone` file for 1 s, and `minicom` opens it for writing 0.1 s before `cat` ends, and keeps it for 2.5 s. The only `earlier` line names `cat`. With no gap, both are reported.
- *And with a role of two:* one member is reported as stopped. In the gap the other dies, the first is resumed 0.1 s later, and the dead one is replaced after 3 s. A plain ok follows.
- NOTES.md's "Trouble is new when…" allows this, so it disagrees with README and rule 6. Its reason is one fault that goes on, and these are faults of different processes, with different lines.

**2. One look at a healthy site takes minutes, if children are told apart only by their parents.** For each i from 1 to N, the roster has:

    role reader-i
      program tide-reader
      folder /srv/site-i
    role writer-i
      program sign-writer
      parent reader-i

Start each reader in its folder with one writer as its child, the sites in shuffled order, and run `check --grace 0s`.
- *Right:* ok within a second or two, which README promises for a thousand members with a role each. Its exception doesn't apply, since each parent's folder tells it apart.
- *Got:* ok after 0.9 s for N = 50, 13 s for 100, and **282 s for 200** (400 members), with nothing printed meanwhile. Started in order from 1 to N, 100 took 1.9 s.
- The other way around, with no `folder` and a `holds` of its own for each writer, N = 500 took 35 s. With both settings, it took 0.3 s.

### For the owner to decide
README.md or NOTES.md allows each of these, but they could hurt.
- **A fault that gets worse in a gap isn't told.** A logger that had been reported as misplaced then died for most of the gap, and was mended. The next report was a plain ok. When it was stopped and resumed instead, nothing was printed.
- **Ending `watch` in a gap loses what it held back.** A logger had been dead for six grace periods when `watch` got SIGTERM, and the last report still said ok.
- **A search that's cut short can name the wrong role.** On bug 2's site with N = 40 and only writer-3 missing, the report called writer-9 vacant and 33 healthy writers misplaced, and didn't call writer-3 vacant. It gave up after 0.06 s. Its last line does say that the search was cut short. N = 30 went wrong too, and 25 didn't.
- **A duplicate that's started another way gets an ok,** as `python3 logger.py` does beside the one with the full path. So does a second causeway-sign-writer that calls itself `/opt/north` and names its .conf file. And a causeway-sign-watcher titled `watcher: idle` filled the writer's place.
- **Some users of a banned file aren't named:** one that mapped it and closed it, a thread with its own table of files, one that has the old file after it was replaced or deleted, one with a file inside a banned folder, and a shell loop that appended a line every 50 ms.
- **`check` can exit with 3 while a place is empty,** if the member died after the check began and something else is unverified. The vacancy isn't mentioned.

Two more, which neither page mentions:
- **A vacancy can point to an unrelated zombie.** With `program python3` and `arguments /srv/causeway/logger.py`, the zombie of any Python script adds `(pid N is a zombie)` to the logger's line.
- **An `O_PATH` descriptor meets `holds`,** though nothing can be read or written through it.

### What else was tried, and was right
- 1,075 random families of processes, with parents, stopped members, bans and sharing, against trying every assignment. The exit code and the size of the mismatch always agreed.
- Three to five pools of look-alike parents, with up to 800 children, were seated in well under a second. So README's exponential case wasn't seen.
- Paths with links, `..`, trailing slashes, loops and NULs. Rosters with CR LF or Latin-1, from a pipe, and made of the program's own output. Odd and long process names, odd kinds of descriptor, and odd durations.
- A log that's rotated and a roster that's overwritten under `watch`, constant forking under a ban, an unreadable member, output that's full or closed, and a reader that stalls for 70 s.

Not tried: `hidepid`, frozen control groups, a dead network disk, a second device node and setting the clock. One process on the review's machine can't be read even by root, so a ban on a file that exists was always unverified there, and never ok.
