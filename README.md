# Process Roll Call

Checks the processes on a Linux machine against a roster of roles, and explains the smallest mismatch that it can find. It only looks: it can't change a file, signal a process or use the network.

    stet release -o out/rollcall          # builds it
    out/rollcall check causeway.roster    # waits out the grace period if it has to, reports and exits
    out/rollcall watch causeway.roster    # keeps looking, and prints each change with its time

`--grace` is how long a mismatch may last before it's reported (10s), and `--interval` is the pause between looks (1s). `--gap` is how long `watch` [keeps quiet](#gaps) after each report (0s). `check` exits with 0 if the roster is met, 1 if it isn't, 2 if the check can't be made, and 3 if the only trouble is that something can't be read. Run it as root, or if the roster has no [bans](#bans), as the user who owns the processes. If even a member's name can't be read, as under `hidepid`, its place is vacant too, and that's a 1.

To try it:

    ln -s "$(command -v sleep)" /tmp/tide-reader
    printf 'role reader\n program tide-reader\n holds /etc/passwd\n' > /tmp/roster
    /tmp/tide-reader 20 < /etc/passwd &
    out/rollcall check /tmp/roster --grace 1s    # ok
    /tmp/tide-reader 20 < /etc/passwd &
    sleep 1
    out/rollcall check /tmp/roster --grace 1s    # the second one is an extra

## The roster
[causeway.roster](causeway.roster) is a full example. Each `role NAME` line is followed by that role's settings, of which only `program` is required. Quotes and `#` comments work as in a shell, and paths are absolute.

| Setting | Meaning |
|-|-|
| `program NAME` | The process's name, as `ps -e` shows it, but in full |
| `arguments WORD...` | Words that are side by side in its command line. May be repeated |
| `count NUMBER` | Exactly how many there should be (1). With 0, the program is forbidden |
| `parent ROLE` | The role of each one's direct parent |
| `folder PATH` | Its working folder |
| `holds PATH` | A file, device or folder that it has open. May be repeated |
| `holds-alone PATH` | As `holds`, and no process outside the role may have it open. May be repeated |
| `writes-alone PATH` | It has this open for writing, and no process outside the role may. Others may read it. May be repeated |
| `shares-with ROLE` | That role's members are exempt from this role's bans. May be repeated |

`program` and `arguments` say which processes answer to a role, and a process that answers to none is ignored unless it breaks a ban. Any process can take any name, so this catches mistakes and not impostors.

### Bans
`holds-alone` and `writes-alone` each make a ban. It covers every process, named in the roster or not, and stands while the role is vacant or its count is 0. Read-write and append count as writing. Inherited files count, and so do a stopped process's. A stopped or misplaced member is still within its role, but an extra is within none. `shares-with` goes one way, and isn't passed on.

A roster is refused if a role whose count isn't 0 must open a path in a way that another role bans for it. That's only noticed when both spell the path alike. Other names for one file show up at the look.

**Limits.**
- A ban is checked and not enforced. A process that opens the file and closes it between two looks isn't seen, and a look reads open files one process at a time.
- A single process whose open files can't be read leaves each ban that covers it unverified. So it takes root to get an ok, and on a machine that keeps some process even from root, the best answer is 3. A banned path that can't be looked up is unverified too. Zombies, kernel threads and paths that don't exist raise no doubt.
- Files are compared by device and inode, so a link makes no difference. But a second device node for the same port is another file, as is one that was deleted or replaced while it was open. A ban on a folder doesn't reach the files in it.
- Only a process's own table of open files is read. That leaves out a file that's mapped into memory and then closed, one that a thread keeps in a table of its own, and one that the kernel holds. Processes on other machines, or outside the checker's container, aren't seen.

**What a look costs.** While a banned file exists, each look asks about every open file of every process, though it opens none of them. That takes about 3 seconds for each million: 0.3 s for a thousand processes with a hundred files each, against 0.03 s with no ban. On a busy machine, give `watch` a longer `--interval`. Any process's file on a dead network disk can hold a look up. A roster with no bans only reads the files of the processes that it names.

## The report
    mismatch: the roster isn't met
      vacant: north-writer: nobody fills 1 of 1 place (pid 412 is a zombie)
      misplaced: reader: pid 410 isn't working in /srv/causeway
      misplaced: south-writer: pid 413 has /dev/sign-north open, which is north-writer's
      extra: logger: pid 977 has no place; has /var/log/causeway.log open, which is logger's
      intruder: reader: pid 980 (minicom) has /dev/ttyUSB0 open for writing

| Line | Meaning |
|-|-|
| `vacant` | Nobody answers for a place, or only a stopped process does |
| `misplaced` | A process answers for a place, but has the wrong parent, folder or files, or breaks a ban |
| `extra` | A process answers to a role, and there's no place left for it. The line names any bans that it breaks |
| `intruder` | A process answers to no role, and breaks this role's ban |
| `unverified` | A process can't be read, so it isn't counted as filling a place, or it might be breaking this role's ban. Or processes [change too quickly](#processes-that-keep-being-replaced) to be counted |
| `earlier` | The line that follows this word was due during a [gap](#gaps), and that trouble has passed |

The smallest mismatch has the fewest vacant places, extras and misplaced processes, and then the fewest unmet conditions. Each banned path that a member has open is one condition. If the search gives up on making it smaller, the report says so. It never gives up while the roster might be met. A look at a thousand members takes well under a second, or a second or two if each has a role of its own. That holds in any order, and with members missing, where each parent is told apart by its own settings or its children's. With several faults at once, among three generations or parents that share a role, it may be unable to show that its mismatch is the smallest, and then says that it gave up. The search is exponential at worst, and nothing is printed while it runs. That can happen with dozens of parents in three or more roles, if nothing that can be read tells either the parents or their children apart.

### Processes that keep being replaced
A look counts the processes that were running together at one moment. It reads them all, lists them again until it has caught up with the newcomers, and then checks that each is still as it was. If one that answers to a role has ended or changed meanwhile, it tries again. Unrelated processes that come and go cause no further try, unless a member is seen to live as briefly as they do.

**The limit.** That last check takes about 20 ms for a thousand members, so a look can keep up with a replacement every 10 ms or so in a pool of that size, and with far quicker ones in a small pool. After ten tries, it says this in place of an ok:

    unverified: processes change too quickly to be counted: sign-writer

The processes in doubt are then neither missed nor called extras, and all other trouble is reported as usual. So a pool that's out by no more than are in doubt may only get this line. A process that lives for less than about a millisecond can be gone before its name is read. If a look never catches one of its kind, in up to 40 listings, it's taken to be unrelated. Nor is it noticed if a member is stopped and resumed between two readings.

### Gaps
To keep `watch` from flooding a pager, give it a gap, as in `--gap 5m`. It prints its first report at once, and after any report it keeps quiet until the gap has passed. Looks and grace periods go on meanwhile. Then the first look that has a report prints it, with the time of printing, unless it says the same as the last one. Only printing starts a new gap, and setting the machine's clock doesn't change one. `check` ignores the option.

So a logger that keeps restarting without its log, and is reported at 10:00, is next reported at 10:05, with its pid of that moment. If it's mended at 10:07, the ok comes at 10:10. An ok starts a gap too, so a new fault can wait that long to be reported.

Trouble that outlasts the grace period, but comes and goes within a gap, isn't lost. It's listed on `earlier` lines under the first report after the gap, which is then printed even if it says the same as the last one. The headline and the other lines say how the site stands.

    2027-01-07T10:15:00.000Z ok: the roster is met
      present: logger: pid 977
      earlier: vacant: logger: nobody fills 1 of 1 place

That goes for any line that stands for the grace period, even if it took over from other trouble. Trouble that comes back alike but for its pids is listed once, and not at all if that report or the one before tells of it. If `watch` is ended during a gap, what it was holding back is never printed.

## What's proved
The proofs begin with what was read from /proc and the roster, and end with what's printed and the exit code. Each look assigns processes to roles, lists what's wrong with that assignment (its *findings*), and reports those that have lasted long enough (are *due*).

Two things are left out of all these rules. They hold for the assignment that the search found, so they rule out a false ok but not a false alarm. And they say what a report holds, but not that one ever comes: that a look ends, and that the program doesn't stop early, is only tested.

- **Who's checked.** A process answers to a role exactly when it isn't a zombie and has the role's program and arguments. For a name of 15 bytes or more, the program is a guess from the command line, by the rule in NOTES.md. Each process is linked to its parent, and never to a younger one that has inherited the pid.
- **When all is well.** A report says ok exactly when all of these hold:
  - Each role has its count, and no process has two places.
  - Each member is running (not stopped or a zombie), was seen in its folder with its files open, and has its parent in the right role.
  - No other process answers to a role, so a second copy of a member needs a place of its own. No process is hidden or wholly unreadable, or is marked as *fleeting*, which means that it may not have been there with the others.
  - No process that a ban covers was seen breaking it, or has files that can't be read, and each banned path could be looked up. Zombies, kernel threads and paths that don't exist don't count.
- **What's wrong.** Each empty place, extra, stopped or misplaced member, unreadable process, intruder and ban in doubt has a finding of the right kind, and so does a look with a fleeting process. There are no other findings, and a fleeting process is never an extra. A member's or an extra's finding has exactly the bans that it breaks. A folder or a file that couldn't be read is unverified, and is never taken as right or as wrong. A process that's wholly unreadable is unverified and has no place, so its role may be reported as vacant and its children as misplaced.
- **Lasting trouble is due.** Findings are counted in groups: a role's unfilled places, a role's unverified members, a program's extras, a ban's intruders, a ban's doubt, and what can't be seen or counted at all.
  - If a group had N findings or more at every look of the grace period, at least N are due.
  - A process that was stopped, misplaced or extra at all those looks is due. So is any that was in one group at all of them.
  - If every look for twice the grace period had some mismatch, a mismatch is due.
- **A hiccup isn't due.** Nothing is due if all the trouble began within the grace period, after a look that found nothing wrong.
  - Beside other trouble, no more of a group are due than lasted, apart from a process that was at fault all along but changed groups. So a brief extra isn't due beside a lasting one, nor a brief vacancy beside a role's lasting fault, nor a brief intruder beside a lasting one.
  - That's proved for the first two grace periods of trouble, and for as long as a lasting mismatch is due. Beside something that only stays unverified for longer, as a ban can, it's only tested.
  - This and the rule above assume that the clock never goes backward, and that no look has a process twice in one group.
- **The report.** Each due finding has a line under the right word, with its pid, its number of empty places or its ban's path. Leaving `earlier` lines aside, every line of trouble has such a finding, and the headline says mismatch exactly when a line says vacant, extra, misplaced or intruder. No name can break a line in two.
- **The commands.** `check` prints the first report and nothing else, and exits with the code of its headline. Unless a gap is running, `watch` prints each report that differs from the last one that it printed, before it looks again. It never repeats one, except to add `earlier` lines. Two reports of ok count as the same, even if their pids differ.
- **Gaps.** Whatever the site does, a whole gap passes between writing one report and the next, on the clock that can't be set. The first report isn't delayed. Once the gap has passed, each look that has a report prints it, unless the last one printed says the same. What's printed is always the latest look's report, and with no gap it has no `earlier` lines. It isn't proved that trouble which comes and goes within a gap is ever printed.

## What's only tested
- That an assignment is found whenever there is one, and that the mismatch is the smallest. These are compared with trying every assignment, on small random cases, with the roles and pids in any order. So is the rule that unreadable folders and files alone never make a mismatch. Larger random sites, of families that can be told apart, are compared with seating everyone where they were started, and a script times a thousand members. The random sites have bans too, but that a banned path weighs one condition is only tried on examples.
- That the guess at a long name is right. It's tried on random titles, aliases and scripts.
- Reading /proc, which includes telling which files are open for writing, and which processes are kernel threads. Random sites are laid out on a fake /proc and run through `check`, and the scripts in test/ use real processes.
- That the processes of a look were running together, that none is missed, and that the rest are marked as fleeting. Random pools are replaced on a fake /proc while it's being read, and a script replaces real processes.
- That a look never opens a file that it's asked about. A script watches real files for that. The compiler checks that the functions which look paths up only ask for metadata.
- Which of a role's other findings are the due ones, when only some are. Random histories compare that with a model that keeps every look.
- That trouble which comes and goes within a gap gets its `earlier` lines, and that a fault which goes on alike gets none. Random histories of vacancies and extras are compared with a model. With other faults and bans, they check that each line which stands for the grace period is told, that the amount of trouble is too, and that no line is made up.
- That the looks go on at the given interval, with the given grace period and gap, and that the grace periods carry on from one look to the next. Random histories are run through `watch`.
- Reading the roster and the options, refusing a clash, exit code 2, the reasons within a line, that each intruder comes once and in order, the roles that an extra is listed under, and the list of who's present.

## What's checked at run time
The search only proposes an assignment. That it overfills no role, and only puts a process in a role that it answers to, is checked at every look, and the program would stop if it didn't.

That the checker only looks is checked against the limits in package.stet when it's built, and not as it runs.
