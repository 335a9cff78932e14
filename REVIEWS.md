# Reviews
## 2027-01-07, again, of 6cd25f1
Four more bugs were seen, and none needs `--subfolders`. The first three keep a dome closure out of the plan for longer than the 15 seconds of rule 11 in NOTES.md. The code is the same as in the review below, whose bugs are still open.

### Bugs
**1. While blocks' files are removed or renamed one after another, nothing reaches the plan, so blocks start with the dome closed.**

Input: run with `--notice 0s` and twilight 11 hours off. The folder `in` has s000.txt to s299.txt, each 60s long, which may start from one to nine hours from now. next.txt is 10m long, and is due in 30 seconds. pulled.txt is 3s long, and is due in 25. Withdraw the 300 at the pace of a slow remote link:

    for f in in/s*.txt; do rm $f; sleep 0.2; done

A second into that, close the dome from now until further notice, and remove pulled.txt.

Right answer: within 15 seconds the plan has the closure, next.txt is unscheduled, and pulled.txt has left, by rule 11. NOTES.md has a busy folder wait for a missing file, but a quarter of a second for each shouldn't add up without end.

What it did: the closure took 59 s to reach plan.txt, which is until the last file had gone. Both blocks had started by then, and can no longer be moved. next.txt was "running, dome closed for 00:10:00 of it", and pulled.txt was "over, withdrawn after it started", though it was withdrawn over 20 seconds before.

Renaming the files at that pace also took 59 s, and removing one every 0.1 s took 30 s. With a removal every 0.4 s, or an edit every 0.2 s, the closure came within two seconds.

**2. A batch of higher priorities on a full night of short blocks takes minutes to plan, and a closure waits for it.**

Input: T is an hour from now, and twilight is ten hours after it. 480 blocks of 60s with priority 1 may each start from T to T+479m, so they fill eight hours. One of 10m with priority 5 may start from T+540m to T+550m. Once they're planned, submit at once 60 more like the 480, but with priority 9. Three seconds later, close the dome.

Right answer: the 60 take the places of 60 others within seconds, and the closure is in the plan within 15, by rule 11. The first 481 took 0.3 s to plan.

What it did: the new blocks and the closure took three minutes to reach plan.txt. Without the closure, for other sizes that fill the same eight hours:

| Planned | Length | Submitted | Time to reach the plan |
|-|-|-|-|
| 120 | 4m | 60 | 1 s |
| 240 | 2m | 60 | 18 s |
| 240 | 2m | 120 | 48 s |
| 480 | 1m | 60 | 183 s |
| 480 | 1m | 120 | about 550 s |

**3. A lease on one submitted file holds up every change for 45 seconds.**

Input: in/a is planned. Run this, which holds the file as a file server might for a client that has stopped answering. No real file server was tried. A second later, close the dome.

    import fcntl, os, signal, time
    signal.signal(signal.SIGIO, signal.SIG_IGN)
    fcntl.fcntl(os.open("in/a", os.O_RDWR), fcntl.F_SETLEASE, fcntl.F_WRLCK)
    time.sleep(70)

Right answer: the closure is in the plan within 15 seconds, by rule 11, since the folder can be listed. The last good version of a stands, as for any file that can't be read.

What it did: the closure took 45 s, which is when Linux breaks a lease. With a lease of 30 seconds, another file's new block took 29 s.

**4. A new plan folder gets no plan.txt, if there was no closed.txt.**

Input: one block is planned an hour off, and the plan folder `out` has no closed.txt. Run `mv out out.old; mkdir out`.

Right answer: out/plan.txt appears. NOTES.md says that if the plan folder is moved or removed, "it keeps trying, and writes its plan in a new one with that name".

What it did: there was still no out/plan.txt after three minutes. It only came when another block was submitted. Removing the folder and making it again also gave no plan in the 40 s that it was watched, and nothing was logged. If the old folder had a closed.txt, the plan came in 0.3 s.

### For the owner to decide
Each of these was seen. README.md and NOTES.md don't rule it out, but it could hurt a user.
1. **A plan.txt that's removed isn't written again until the next replan.** A restart in that time forgot a running block, and gave it a new start.
2. **Reusing a finished block's file can lose the new request.** a is over, and is edited to ask for M42, which is ignored. Its owner removes a, and two seconds later submits the same text as m42. That's taken for the old block put back, so M42 is never observed. Its row says "it has already started, so the edit is ignored".
3. **So can following the advice to copy it.** If the owner copies the edited a to m42, and at once puts a's old text back, M42 isn't observed, and the old target is observed twice.
4. **Stray files under 1 MiB are all held in memory at once.** 2,000 images of 1 MB in one subfolder took 2 GB, and an unreported change then took 11 s.

### Tried, with no bug found
All of it was on the built program. NFS, a disk that's really full and a changed clock weren't tried.
- The reasons in 40,000 replans of up to nine blocks, with up to three edits, arrivals, withdrawals or closures at once. No block was said to give way to itself, or to one that was unscheduled or hadn't changed, or to be dropped for an equal or a lower priority.
- 34 odd block files, and a restart on their plan: the largest and smallest priorities, huge and odd lengths, the years 0, 1970 and 9999, a leap second, CRLF, UTF-16, control characters and an 800 KB target.
- Saves that fail, by a limit on file size, while a block starts. A paused terminal. The output and the log written into the submission folder. A block that would end exactly at twilight.
- SIGINT, SIGTERM and SIGHUP around a replan. A subfolder renamed and another made while the program was suspended, after 20,000 hidden files had come and gone. Nonstop writes to a .part file and in the plan folder.
- 150 subfolders coming and going, with closed.txt saved each time. Descriptors and memory stayed level.

## 2027-01-07, of 5def74d
Two bugs were seen, both with `--subfolders`. Neither is likely on an ordinary night.

### Bugs
**1. In a busy folder, a block whose file is moved into a new subfolder can be withdrawn, and lose its place.**

Input: run with `--subfolders --notice 0s` on the folder `in`, where ann has 200 blocks of 5s early in the night. d0/x0 is a block of 20m whose earliest and latest are the same time, four hours off. Once it's planned, submit bob/rival.txt with the same times and priority and another target, which is unscheduled. Then run this, which takes 100 seconds:

    import os, random, time
    for i in range(1000):
        os.mkdir(f"in/d{i+1}")
        os.rename(f"in/d{i}/x{i}", f"in/d{i+1}/x{i+1}")
        time.sleep(random.uniform(0.05, 0.15))

Right answer: only `renamed` is printed, and d1000/x1000 has the start that d0/x0 had. The file is always in the folder with the same contents. README.md says that moving a file between subfolders is a rename, and rule 6 of NOTES.md says that a rename changes only the name.

What it did: it printed `withdrawn`, and took the file for a new block at a later replan. The plan ended with bob/rival.txt in its place, and d1000/x1000 unscheduled. A block that had started was printed as `withdrawn` and then `restored`, and kept its times.

It's a race. In two runs of this input, 4 of 45 replans and 0 of 44 withdrew the block. With 20 other blocks, and no rival or one, it happened in all of four runs. It also happened when the file kept its own name, with a move every 20 ms among 1,000 blocks. It didn't happen with no other blocks, with moves between subfolders that were already there, or with renames of the subfolder alone.

**2. After the submission folder's link is repointed, a new subfolder in the old folder ends the program.**

Input: n1 and n2 each hold a block, and `in` is a link to n1. Start on `in` with `--subfolders`. Run `ln -s n2 l && mv -T l in`, and submit in/b.txt, which is planned within five seconds. Then run `mkdir n1/dee`, as someone whose shell is still there might.

Right answer: it carries on, as it does without the option. n1 is no longer the submission folder, and `in` can be listed throughout. NOTES.md only has it exit if the submission folder is moved or removed, or can't be listed.

What it did: it exited at once with 1 and `dropsched: "in": no such file or folder`, so nothing more was replanned that night.

### For the owner to decide
Each of these was seen. README.md or NOTES.md allows it, but it could hurt a user.
1. **One astronomer's file can take another's started block, and is then never observed.** ann/a.txt starts and is removed. Later bob/x.txt arrives with the same contents, and is shown as running at her times (open question 2). The same happens if ann edits her file and bob submits its old contents while the program is stopped. Her edit is then observed as a new block.
2. **A copy of a subfolder is observed again.** ann.part doubled all of ann's blocks, even the one that had started (open question 1). A subfolder with Python's temporary name, tmpk3x9a_b2, is read too. One called `#1 team` is passed over without a word.
3. **A subfolder that can't be listed only keeps its blocks while nothing moves.** Renaming it withdraws them, though the ticket calls that a rename. Moving a started block's file out of it, with mode 300, plans that block a second time.
4. **With no plan.txt, a mistaken closed.txt leaves the dome open.** A closure until further notice and a line `oops` gave "no closure is in force", and a block was planned in the closure. The message for a damaged plan.txt advises moving it away, and doesn't say that this forgets the closures.
5. **A closed.txt that's cut short at a line's end lifts the later closures,** and a block is planned in them at once.
6. **A started block that's renamed and edited at once is observed again.**
7. **`chmod 0` on the submission folder ends the program at once,** so that outage is never waited out.

### Tried, with no bug found
All of it was on the built program. NFS, a full disk, paused output and a changed clock weren't tried.
- Subfolders that are unreadable at the start, made so, given back, swapped, unhidden, or moved deeper and back. Names that aren't UTF-8, have a line break or are 255 bytes long. Links, pipes and deeper folders. The plan folder inside, deeper, above, through a link, removed and replaced.
- Restarts with and without the option, 60 kills while busy, a new night with a mistaken closed.txt, and a dozen blank or nearly blank ones.
- 9,450 replans of nights that began with 6 to 30 blocks, with edits, moves, withdrawals and closures. A separate checker found no overlap, missed gap, needless move, or place lost to an equal or lower priority.
- Up to 1,000 blocks, and 60,000 stray files in a subfolder. Most changes took about a second or less. The slowest was a 90-minute closure among 476 scheduled blocks, at 11 s.
