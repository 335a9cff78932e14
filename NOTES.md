# Notes
## Open questions
None.

## Rules that always hold
1. A block that has started keeps its start time and length, whatever arrives and whatever is closed. It runs to its end even if it's withdrawn or the program is restarted.
2. No two blocks overlap, and each starts within its own window and ends strictly before morning twilight.
3. No block is planned to run while the dome is closed, unless it had started before that closure was noticed, which is when the first plan that has it takes effect.
4. No block goes missing: one that can't fit is listed as unscheduled.
5. A planned block moves only when it has to, loses its place only to a higher priority, and the operator is told why.
6. Renaming a file, with its contents unchanged, changes nothing but the block's name. But its replan tries the unscheduled blocks, as any does. With more than nine blocks still to start, that can find a fit that the last try missed, and move blocks for it.
7. A block belongs to its own file alone, even if another subfolder has one with the same name and contents. No file takes over a block by sitting unchanged, and no save, however slow, hands its block to another file, takes another's, or puts one in the plan twice. A block whose file is removed doesn't live on in another. README.md gives the changes that can't be told from a rename.
8. A withdrawn block only comes back in its own folder, with the contents that it started with.
9. A file with a temporary name, a dot prefix or a part suffix is never opened, not even to list it, and never gets or takes a block. Nothing is read from a subfolder with such a name, or from any without `--subfolders`.
10. Half a file is never taken for a block.
11. Every change to the folder or to closed.txt reaches the plan, reported or not. It's noticed within 15 seconds, if the folder can be listed, and a run of withdrawals or renames never keeps it out for longer. README.md gives the known limits.
12. An empty or mistaken closed.txt never opens the dome, on any night.
13. While the program runs, a plan folder that lacks plan.txt gets it within 15 seconds, if it can be written.
14. Nothing that happens to standard output or standard error holds up the plan.

## Other rules
Scheduling:
- There's no evening twilight, so only a block's own earliest start keeps it out of the afternoon.
- A block has started once the clock reaches its start in the plan file, even if the program isn't running then. So has one that's due before a new plan takes effect, which is a second or two after it's made, or later if the disk or the replan is slow.
- A block whose latest start is sooner than the operator's notice is unscheduled. But one that's already due within the notice may stay there or be put later, and is never brought forward.
- A new block takes the earliest free gap. If there's none, others move within their windows, whatever their priority, and the way that's found to move the fewest is taken. Only then are lower priorities dropped, the lowest first.
- With up to nine blocks still to start, no block moves if it could have stayed along with all those that did. Another choice might still have moved fewer.
- One block outranks any number of lower ones. Among equals, one that has a place keeps it, and then the first to arrive wins, or the first by name if they arrive together.
- With up to nine blocks still to start, a fit is always found if there is one, however many closures there are. With more, one that needs a wide reshuffle can be missed, but a free gap never is.
- A withdrawal doesn't pull later blocks forward, but unscheduled blocks are tried again at every replan.
- A block can also lose its place through a closure, an earlier twilight, or an edit of its own that rules out its old start. One that grows into the next block only pushes it out if it has the higher priority.
- A block is never said to give way to one that the same replan leaves unscheduled. Its reason keeps the name that the other file had then, even if that's later withdrawn. An unscheduled block's own edit clears that reason.
- Why a block is unscheduled can change at any replan, as when it becomes too late for its latest start.
- Times are whole seconds, and there's no time for slewing between blocks.

Files:
- An edit to a block that has started is ignored, and listed under "Not taken", even once the block is over. A copy of its file is always another block.
- A file that's renamed and edited at once is a withdrawal and a new block, which is observed again if it had started. So is one that's renamed while it can't be read, and one that's gone for more than a quarter of a second and then comes back, unless the block has started and is put back, by rule 8.
- Links, pipes, files over 1 MiB and others that can't be read are listed under "Not taken". If a block's file becomes one of those, its last good version stands.
- Blank lines are skipped, and a field's name may have capitals. An unknown or repeated field is a mistake.
- The tables cut a target short at 300 bytes, and a file's name at 556. The last line of plan.txt has it in full.
- The folder is read after a quarter of a second of quiet, or after two seconds if it stays busy. Even then, it waits until any block's file that's missing has been gone for a quarter of a second, but for only half a second in all. A block whose file has just gone or moved by then may start while it waits for the next replan.
- For changes that Linux doesn't report, the files are also read and compared every five seconds. What that finds gets the same wait, in which a block's missing file is looked for about every 10 ms. A look that finds nothing changed prints nothing, logs nothing and leaves plan.txt untouched.

Subfolders, with `--subfolders`:
- A subfolder whose name looks temporary isn't watched, so its row under "Not taken" comes and goes with the looks, every five seconds. It has one even if it's empty, unless it's the plan folder.
- Ties by name go by the bytes of the whole path, so ann.txt comes before ann/a.txt.
- If files with the same contents are renamed at once, a block goes to one in its own subfolder, or else to one with its own name, before any other.
- The blocks of a subfolder that can't be listed still start, move and give way as any do. Its files' rows under "Not taken" stay too, and all of that outlasts a restart that night.
- A subfolder that may be read but not searched, as after `chmod a-x`, counts as one that can't be listed.
- Renaming a subfolder that can't be listed withdraws its blocks, and so does moving a file into one.
- If Linux can't watch every subfolder, that's logged, and from then on their changes are only found by the looks.

Closures:
- A block is in a closure's way if that overlaps its place, and neither its own edit nor twilight has ruled that place out. It doesn't push out an equal that has a place.
- Closures alone keep a block out if they'd leave it no start even with no other blocks. If it takes other blocks too, the reason is "no room in its window".
- A block that's unscheduled for being in the way keeps that reason while its old place is closed, unless it's edited. One that moved keeps its note after the closure is lifted.
- Closures that begin together are listed by until, and then by why. A repeated line is two closures. Those that are over stay in the table while they're in the file.
- `further notice` is in lower case. The tables cut why short at 300 bytes.
- A closed.txt that's a link, a pipe or a folder can't be read. Only the first mistake is named, and it's printed and logged as `ignored`, again only if the complaint changes.
- A changed closed.txt is read after a quarter of a second of quiet, or after two seconds if it keeps changing.

Restarts and failures:
- A restart keeps the saved plan if its twilight is still ahead, or is within 12 hours of the new one. Otherwise it's a new night: plan.txt is replaced, and every file still in the folder is a new block. Any closures that it keeps are printed and logged as `closed`.
- It refuses to start with a twilight that has passed or would cut short a started block, with a damaged plan.txt, with the plan in the submission folder itself, or while another copy uses the same plan folder.
- If the saved plan has a block under a name that isn't read, its file counts as removed.
- Setting the clock back doesn't undo a start. Nothing new is planned before the latest time that a plan was made for.
- If a new plan can't be written, the old one stands, and it tries again every five seconds. At startup, it exits. It also exits if it has written the plan and then can't put it in place, since either plan may be there.
- A missing plan.txt is looked for every five seconds, and written again just as it was, with no replan. That's logged, and so is each try that fails.
- If the plan folder is moved or removed, it keeps trying, and writes its plan in a new one with that name. Losing the folder doesn't count as removing closed.txt, but a new one that lacks the file does. If another copy has started there by then, it exits. A copy that finds no plan.txt doesn't know what has started.
- If Linux reports that the submission folder is moved or removed, or a replan can't list that folder itself, it exits and leaves the plan. A block's start or end brings a replan, and so does a change to closed.txt.
- An outage of the submission folder is logged once, however many looks it lasts for.
- If standard output or standard error is paused, its lines wait for it, and come out whole and in order. They get five seconds after twilight, or after a failure that ends the program, and are lost if it's killed. Standard output that's cut off partway gets two seconds more, and then the exit code is 101, unless it shares the log's terminal, pipe or file.
- If standard output is closed or full, the log says that the changes were lost. If standard error is, its lines are lost in silence, and it's tried again for each new one.
- The tables in plan.txt are never read back. Each plan is a new file, so an edit to them or a `chmod` only lasts until it's next written.
