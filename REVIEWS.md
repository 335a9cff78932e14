# Reviews
## 2027-01-07, of 5def74d
Two bugs were seen, both with `--subfolders`. Neither is likely on an ordinary night.

### Bugs
**1. In a busy folder, a block whose file is moved into a new subfolder can be withdrawn, and lose its place.**

Input: run with `--subfolders --notice 0s` on the folder `in`, where ann has 200 blocks of 5s early in the night. d0/x0 is a block of 20m whose earliest and latest are the same time, four hours off. Once it's planned, submit bob/rival.txt with the same times and priority and another target, which is unscheduled. Then run this, which takes 100 seconds:

    import os, random, time
    for i in range(1000):
        os.mkdir(f"in/d{i+1}")
        os.rename(f"in/d{i}/x{i}", f"in/d{i+1}/x{i+1}")
        time.sleep(random.uniform(0.05, 0.15))

Right answer: only `renamed` is printed, and d1000/x1000 has the start that d0/x0 had. The file is always in the folder with the same contents. README.md says that moving a file between subfolders is a rename, and rule 6 of NOTES.md says that a rename changes only the name.

What it did: it printed `withdrawn`, and took the file for a new block at a later replan. The plan ended with bob/rival.txt in its place, and d1000/x1000 unscheduled. A block that had started was printed as `withdrawn` and then `restored`, and kept its times.

It's a race. In two runs of this input, 4 of 45 replans and 0 of 44 withdrew the block. With 20 other blocks, and no rival or one, it happened in all of four runs. It also happened when the file kept its own name, with a move every 20 ms among 1,000 blocks. It didn't happen with no other blocks, with moves between subfolders that were already there, or with renames of the subfolder alone.

**2. After the submission folder's link is repointed, a new subfolder in the old folder ends the program.**

Input: n1 and n2 each hold a block, and `in` is a link to n1. Start on `in` with `--subfolders`. Run `ln -s n2 l && mv -T l in`, and submit in/b.txt, which is planned within five seconds. Then run `mkdir n1/dee`, as someone whose shell is still there might.

Right answer: it carries on, as it does without the option. n1 is no longer the submission folder, and `in` can be listed throughout. NOTES.md only has it exit if the submission folder is moved or removed, or can't be listed.

What it did: it exited at once with 1 and `dropsched: "in": no such file or folder`, so nothing more was replanned that night.

### For the owner to decide
Each of these was seen. README.md or NOTES.md allows it, but it could hurt a user.
1. **One astronomer's file can take another's started block, and is then never observed.** ann/a.txt starts and is removed. Later bob/x.txt arrives with the same contents, and is shown as running at her times (open question 2). The same happens if ann edits her file and bob submits its old contents while the program is stopped. Her edit is then observed as a new block.
2. **A copy of a subfolder is observed again.** ann.part doubled all of ann's blocks, even the one that had started (open question 1). A subfolder with Python's temporary name, tmpk3x9a_b2, is read too. One called `#1 team` is passed over without a word.
3. **A subfolder that can't be listed only keeps its blocks while nothing moves.** Renaming it withdraws them, though the ticket calls that a rename. Moving a started block's file out of it, with mode 300, plans that block a second time.
4. **With no plan.txt, a mistaken closed.txt leaves the dome open.** A closure until further notice and a line `oops` gave "no closure is in force", and a block was planned in the closure. The message for a damaged plan.txt advises moving it away, and doesn't say that this forgets the closures.
5. **A closed.txt that's cut short at a line's end lifts the later closures,** and a block is planned in them at once.
6. **A started block that's renamed and edited at once is observed again.**
7. **`chmod 0` on the submission folder ends the program at once,** so that outage is never waited out.

### Tried, with no bug found
All of it was on the built program. NFS, a full disk, paused output and a changed clock weren't tried.
- Subfolders that are unreadable at the start, made so, given back, swapped, unhidden, or moved deeper and back. Names that aren't UTF-8, have a line break or are 255 bytes long. Links, pipes and deeper folders. The plan folder inside, deeper, above, through a link, removed and replaced.
- Restarts with and without the option, 60 kills while busy, a new night with a mistaken closed.txt, and a dozen blank or nearly blank ones.
- 9,450 replans of nights that began with 6 to 30 blocks, with edits, moves, withdrawals and closures. A separate checker found no overlap, missed gap, needless move, or place lost to an equal or lower priority.
- Up to 1,000 blocks, and 60,000 stray files in a subfolder. Most changes took about a second or less. The slowest was a 90-minute closure among 476 scheduled blocks, at 11 s.
