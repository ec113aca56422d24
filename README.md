# Process Roll Call

Checks the processes on a Linux machine against a roster of roles, and explains the smallest mismatch that it can find. It only looks: it can't change a file, signal a process or use the network.

    stet release -o out/rollcall          # builds it
    out/rollcall check causeway.roster    # waits out the grace period if it has to, reports and exits
    out/rollcall watch causeway.roster    # keeps looking, and prints each change with its time

`--grace` is how long a mismatch may last before it's reported (10s), and `--interval` is the pause between looks (1s). `check` exits with 0 if the roster is met, 1 if it isn't, 2 if the check can't be made, and 3 if the only trouble is that something can't be read. Run it as root, or as the user who owns the processes. If even a member's name can't be read, as under `hidepid`, its place is vacant too, and that's a 1.

To try it:

    ln -s "$(command -v sleep)" /tmp/tide-reader
    printf 'role reader\n program tide-reader\n holds /etc/passwd\n' > /tmp/roster
    /tmp/tide-reader 20 < /etc/passwd &
    out/rollcall check /tmp/roster --grace 1s    # ok
    /tmp/tide-reader 20 < /etc/passwd &
    sleep 1
    out/rollcall check /tmp/roster --grace 1s    # the second one is an extra

## The roster
[causeway.roster](causeway.roster) is a full example. Each `role NAME` line is followed by that role's settings, of which only `program` is required. Quotes and `#` comments work as in a shell, and paths are absolute.

| Setting | Meaning |
|-|-|
| `program NAME` | The process's name, as `ps -e` shows it, but in full |
| `arguments WORD...` | Words that are side by side in its command line. May be repeated |
| `count NUMBER` | Exactly how many there should be (1). With 0, the program is forbidden |
| `parent ROLE` | The role of each one's direct parent |
| `folder PATH` | Its working folder |
| `holds PATH` | A file, device or folder that it has open. May be repeated |

`program` and `arguments` say which processes answer to a role, and a process that answers to none is ignored. Any process can take any name, so this catches mistakes and not impostors.

## The report
    mismatch: the roster isn't met
      vacant: north-writer: nobody fills 1 of 1 place (pid 412 is a zombie)
      misplaced: reader: pid 410 isn't working in /srv/causeway
      extra: logger: pid 977 has no place

| Line | Meaning |
|-|-|
| `vacant` | Nobody answers for a place, or only a stopped process does |
| `misplaced` | A process answers for a place, but has the wrong parent, folder or files |
| `extra` | A process answers to a role, and there's no place left for it |
| `unverified` | A process can't be read, so it isn't counted as filling a place |

The smallest mismatch has the fewest vacant places, extras and misplaced processes, and then the fewest unmet conditions. If the search gives up on making it smaller, the report says so. It never gives up while the roster might be met. A look at a thousand members takes well under a second, or a second or two if each has a role of its own. But the search is exponential at worst, and nothing is printed while it runs. That can happen with dozens of parents in three or more roles, if nothing that can be read tells either the parents or their children apart.

## What's proved
The proofs begin with what was read from /proc and the roster, and end with what's printed and the exit code.

- **Who's checked.** A process answers to a role exactly when it isn't a zombie and has the role's program and arguments. For a name of 15 bytes or more, the program is a guess from the command line, by the rule in NOTES.md. Each process is linked to its parent, and never to a younger one that has inherited the pid.
- **When all is well.** A look is reported as ok exactly when the assignment that it found satisfies the roster. That is: each role has its count, and no process has two places. Each member is running (not stopped or a zombie), was seen in its folder with its files open, and has its parent in the right role. No other process answers to a role, and none is hidden or wholly unreadable. So a second copy of a member never passes unless it has a place of its own.
- **What's wrong.** For that assignment, each empty place, extra, stopped or misplaced member and unreadable process has a finding of the right kind, and there are no other findings. A folder or a file that couldn't be read is unverified, and is never taken as right or as wrong. A process that's wholly unreadable is unverified and has no place, so its role may be reported as vacant and its children as misplaced.
- **When it's due.** Over any history of looks, as many findings are due as there were at every look of the grace period. That's counted for each role's unfilled places, each role's unverified members, each program's extras and the wholly unreadable processes. A process that was stopped, misplaced or extra at all those looks is always due. Apart from such processes, if there's a grace period, no more are due until the roster has been unmet for twice that long. Once there has been a mismatch at every look for twice that long, one is due. Nothing is due if all the trouble began within the grace period, after a good look.
- **The report.** Each due finding has a line under the right word, with its pid or its number of empty places, and every line of trouble has such a finding. The headline says mismatch exactly when a line says vacant, extra or misplaced. No name can break a line in two.
- **The commands.** `check` prints the first report and nothing else, and exits with the code of its headline. `watch` prints each report that differs from the last one that it printed, before it looks again, and never repeats one. Two reports of ok count as the same.

## What's only tested
- That an assignment is found whenever there is one, and that the mismatch is the smallest. These are compared with trying every assignment, on small random cases, with the roles and pids in any order. So is the rule that unreadable folders and files alone never make a mismatch.
- That the guess at a long name is right. It's tried on random titles, aliases and scripts.
- Reading /proc. Random sites are laid out on a fake /proc and run through `check`, and the scripts in test/ use real processes.
- Which of a role's other findings are the due ones, when only some are, and that a process that has been at fault in the same way all along isn't counted twice. Random histories compare that with a model that keeps every look.
- That the looks go on at the given interval, with the given grace period. Random histories are run through `watch`.
- Reading the roster and the options, exit code 2, the reasons within a line, the roles that an extra is listed under, and the list of who's present.

## What's checked at run time
The search only proposes an assignment. That it overfills no role, and only puts a process in a role that it answers to, is checked at every look, and the program would stop if it didn't.

That the checker only looks is checked against the limits in package.stet when it's built, and not as it runs.
