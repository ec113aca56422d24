# Process Roll Call

Some machines depend on exactly the right processes running. A tidal causeway's warning signs need one tide reader, two sign writers and a logger, and a duplicate is as much trouble as an absence. You write those roles down in a *roster*. This program checks the processes on a Linux machine against it, and explains the smallest mismatch that it can find. It only looks, and can't change a file, signal a process or use the network.

## Running it
Build the program in this folder:

    stet release -o out/rollcall

This example checks for one tide reader, which is really `sleep` under another name:

    site=$(mktemp -d)
    ln -s "$(command -v sleep)" "$site/tide-reader"
    printf 'role reader\n  program tide-reader\n' > "$site/roster"

    "$site/tide-reader" 10 &
    out/rollcall check "$site/roster" --grace 1s

    sleep 1
    "$site/tide-reader" 10 &
    sleep 1
    out/rollcall check "$site/roster" --grace 1s

The first check passes, and the second finds the duplicate. Your pids will differ.

    ok: the roster is met
      present: reader: pid 4101
    mismatch: the roster isn't met
      extra: reader: pid 4107 has no place

`check` prints one report and exits. `watch` takes the same arguments, keeps looking, and prints each change with its time. Run them as root, or, if the roster has no [bans](#bans), as the user who owns the processes.

| Option | Default | Meaning |
|-|-|-|
| `--grace` | 10s | How long a mismatch may last before it's reported |
| `--interval` | 1s | The pause between two looks at the machine |
| `--gap` | 0s | How long `watch` [keeps quiet](#gaps) after each report. `check` ignores it |

| Exit code | Meaning |
|-|-|
| 0 | The roster is met. |
| 1 | The roster isn't met. |
| 2 | The check can't be made, as when the roster has a mistake. |
| 3 | The only trouble is that something can't be read, or that processes change too quickly to be counted. |

## Writing a roster
[causeway.roster](causeway.roster) is a full example. Each `role NAME` line is followed by that role's settings, of which only `program` is required. Quotes and `#` comments work as in a shell, and paths are absolute.

| Setting | Meaning |
|-|-|
| `program NAME` | The process's name, as `ps -e` shows it, but in full |
| `arguments WORD...` | Words that are side by side in its command line |
| `count NUMBER` | Exactly how many there should be. The default is 1, and 0 forbids the program |
| `parent ROLE` | The role of its direct parent |
| `folder PATH` | Its working folder |
| `holds PATH` | A file, device or folder that it has open |
| `holds-alone PATH` | It has this open, and no process outside the role may |
| `writes-alone PATH` | It has this open for writing, and no process outside the role may. Others may read it |
| `shares-with ROLE` | That role's members are exempt from this role's bans |

You can repeat `arguments` and the last four. A process *answers to* a role if it has the role's program and arguments. One that answers to no role is ignored, unless it breaks a ban.

### Bans
`holds-alone` and `writes-alone` each make a *ban*. A ban covers every process, whether or not the roster names it, and stands even while its role is vacant or has a count of 0. Inherited files count, and so do a stopped process's. Read-write and append count as writing. `shares-with` goes one way, and isn't passed on. A roster is refused if a role whose count isn't 0 has to open a path in a way that another role bans.

## Reading a report
    mismatch: the roster isn't met
      vacant: north-writer: nobody fills 1 of 1 place (pid 412 is a zombie)
      misplaced: reader: pid 410 isn't working in /srv/causeway
      extra: logger: pid 977 has no place; has /var/log/causeway.log open, which is logger's
      intruder: reader: pid 980 (minicom) has /dev/ttyUSB0 open for writing

| Line | Meaning |
|-|-|
| `vacant` | Nobody answers for a place, or only a stopped process does. |
| `misplaced` | A process has a place, but has the wrong parent, folder or files, or breaks a ban. |
| `extra` | A process answers to a role that has no place left for it. |
| `intruder` | A process answers to no role, and breaks this role's ban. |
| `unverified` | Something can't be read, or processes change too quickly to be counted. |
| `earlier` | This trouble came and went during a gap. |

Where processes could be given their roles in several ways, the report uses the one with the fewest vacant places, extras and misplaced processes, and then the fewest unmet conditions.

### Gaps
To keep `watch` from flooding a pager, give it a gap, as in `--gap 5m`. It prints its first report at once, and after any report, even an ok, it keeps quiet until the gap has passed. Looks and grace periods go on meanwhile. Then it prints its next report with the time of printing, unless that says the same as the last one.

Trouble that outlasts the grace period, but comes and goes within a gap, isn't lost. It's listed under the first report after the gap, which is then printed even if nothing else has changed:

    2027-01-07T10:15:00.000Z ok: the roster is met
      present: logger: pid 977
      earlier: vacant: logger: nobody fills 1 of 1 place

[NOTES.md](NOTES.md) has the finer rules.

## Limits

**Telling processes apart**
- Any process can take any name, so this catches mistakes and not impostors.
- `count 0` doesn't forbid a process that another role can take.
- A duplicate that was started another way is ignored. `python3 logger.py` doesn't answer to `arguments /srv/causeway/logger.py`.
- Linux cuts a name to 15 bytes, so for a name that long, the rest is a guess from the command line, which can be wrong both ways. A causeway-sign-watcher that calls itself `watcher: idle` can pass for a causeway-sign-writer. A writer that calls itself `/opt/north`, and names causeway-sign-writer.conf, is overlooked.
- A folder such as `NAME@1.2/` can make another long name pass for NAME.
- A vacancy can point to the zombie of another script of the same program.
- Processes on other machines, or outside the checker's container, aren't seen.

**Files**
- Files are compared by device and inode, so a link makes no difference. But a second device node for one port is another file, and so is a file that was deleted or replaced while it was open. A ban on a folder doesn't reach the files in it.
- `holds` isn't met by a server that listens on a Unix socket, and is met by an `O_PATH` descriptor.
- Only a process's own table of open files is read. That leaves out a file that's only mapped into memory, one in a thread's own table, and one that the kernel holds.
- A ban is checked and not enforced. A process that opens the file and closes it between two looks isn't seen, and a look reads open files one process at a time.
- A roster that clashes with its own ban is only refused if it spells the path alike both times. Other names for one file show up at the look.

**What can't be read**
- One process whose files can't be read leaves each ban that covers it unverified, and so does a banned path that can't be looked up. On a machine that keeps some process even from root, the best answer under a ban is 3.
- If even a member's name can't be read, as under `hidepid`, its place is vacant and its children are misplaced, so `check` exits with 1.
- `check` can exit with 3 and not mention a vacancy that's younger than the grace period.

**Brief processes and events**
- A look counts the processes that were running together at one moment, and tries again if one that answers to a role ends or changes meanwhile. It keeps up with a replacement every 10 ms or so in a pool of a thousand, and with far quicker ones in a small pool.
- After ten tries, it reports that those programs change too quickly to be counted, beside any other trouble. The processes in doubt are neither missed nor called extras, so a pool that's out by no more than those may only get that line.
- A process that lives for less than about a millisecond can be gone before its name is read. Unless the same look catches one that answers to a role and is about as brief, it's taken to be unrelated.
- It isn't noticed if a member is stopped and resumed between two readings.
- If `watch` is ended during a gap, what it was holding back is never printed.

**Time and memory**
- A look at a thousand members takes well under a second, or a second or two if each has a role of its own, so long as each parent can be told apart by its own settings or its children's.
- With several faults at once, among three generations or parents that share a role, the search may give up on making the mismatch smaller. The report then says that it was cut short.
- The search never gives up while the roster might be met, and nothing is printed while it runs. It can take exponential time if dozens of parents, in three or more roles, can't be told apart.
- While a banned file exists, each look asks about every open file of every process. That takes about 3 seconds for each million, so give `watch` a longer `--interval` on a busy machine. Any process's file on a dead network disk can then hold a look up. With no ban, a look only reads the files of the processes that the roster names.
- Ten roles with the largest count take 4 GB, and a thousand bans that are nearly all broken take 8 s.

## What's proved
Each look assigns processes to roles, lists what's wrong with that assignment (its *findings*), and reports the findings that have lasted long enough (those that are *due*). The proofs begin with what was read from /proc and the roster, and end with what's printed. They're about the assignment that the search found, so they rule out a false ok, but not a false alarm.

- **The right processes are checked.** A process answers to a role exactly when it isn't a zombie and has the role's program and arguments, going by the guess at a long name. It's never taken for the child of a younger process that has inherited its parent's pid.
- **An ok can be trusted.** A report says ok exactly when all of these hold:
  - Each role has its count, no process has two places, and no other process answers to a role.
  - Each member is running, was seen in its folder with its files open, and has its parent in the right role.
  - No process is hidden, wholly unreadable, or marked as changing too quickly.
  - No ban was seen to be broken, or is in doubt because something can't be read.
- **The findings are right.** Each way of falling short of that has a finding of the right kind, and there are no others. A folder or a file that couldn't be read is never taken as right or as wrong.
- **Lasting trouble is due.** Findings are timed in groups, such as a role's unfilled places or a program's extras. If a group had N findings at every look of the grace period, at least N are due. So is any process that was stopped, misplaced or extra at all those looks. If every look for twice that long had some mismatch, a mismatch is due.
- **A hiccup isn't due.** Nothing is due if all the trouble began within the grace period, after a look that found nothing wrong. Beside a lasting mismatch, no more of a group are due than lasted, apart from a process that was at fault all along but changed groups.
- **The report tells what's due.** Each due finding has a line under the right word, with its pid, its number of empty places or its ban's path. Apart from `earlier` lines, every line of trouble has such a finding, and the headline agrees with the lines. No name can break a line in two.
- **The commands print the reports.** `check` prints the first one, and exits with the code of its headline. Outside a gap, `watch` prints each one that differs from the last that it printed, and never repeats one, except to add `earlier` lines. Two reports of ok count as the same. The first report isn't delayed, and a whole gap passes between any two, even if the machine's clock is set.

The rules on what's due assume that time never runs backward, and that no look has a process twice in one group.

Two more things are checked, but not proved. Every look checks that the search overfilled no role, and only gave a process a role that it answers to, and the program would stop if not. The build checks, against the limits in package.stet, that the program only looks.

## What's only tested
Most of these are tried on random sites and histories, on a fake /proc, and compared with slow, plain models. The scripts in test/ use real processes.

- An assignment is found whenever there is one, in any listing order, and the mismatch is the smallest. Unreadable folders and files alone never make a mismatch.
- The roster, the options and /proc are read correctly, and the guess at a long name is right for the usual titles, aliases and scripts.
- The processes of a look were running together, none is missed, and the rest are marked as changing too quickly.
- A look never opens a file that it's asked about.
- When only some of a group's findings are due, they're the right ones. A hiccup isn't due beside something that only stays unverified.
- Trouble that comes and goes within a gap gets its `earlier` lines, a fault that goes on alike gets none, and no line is made up.
- A look ends, the program doesn't stop early, and it keeps to the interval, grace period and gap that it was given.
- The rest of a report is right, such as the reasons within a line, the order of the lines and the list of who's present.
