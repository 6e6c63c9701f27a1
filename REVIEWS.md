# Reviews
The four bugs below have since been fixed. So have the first review's gap 11 and the restore in its gap 1,
and the second's gap 1. The owner has chosen to keep the other gaps.

## 2027-01-08, after `waive` (4d0e827)
Two bugs. Both follow the clearing out of the shared folder, which NOTES.md provides for. None was found
while both folders were left to the program.

### What was tried, on the built program
- 300 random histories of 70 deposits, corrections, withdrawals and waivers, across midnight and changes
  of policy, against a separate model. Every exit code, revision, link and notice agreed.
- A kill, and a disk error, at each file call of those four commands (2,294 runs), each with a repeat.
  200 races of eight commands. A real deadline passing after a waiver. Power cuts weren't tried.
- Odd names, reasons, years and waits; links and pipes; depositing a published file; a file replaced while
  its command waits; a 1 GB piece; and files removed, damaged or restored in either folder.

### Bugs
Each starts with empty folders, README.md's policy and its `forecast`, and this complete edition:
```sh
E="--run 2026-12-01T06Z --for 2026-12-01T18Z"
echo wrong > old; echo right > new
for piece in temperature rain wind; do forecast deposit $E $piece old; done  # publishes revision 1
rm -r shared/2026-12-01T18Z/run-2026-12-01T06Z
```

**1. Other bytes are taken for a published piece, and correcting to them then does nothing.**
```sh
forecast deposit $E rain new                         # "deposited rain", exit 0
forecast correct $E --reason "wrong units" rain new  # "already has rain", exit 0
cat public/2026-12-01T18Z/latest/pieces/rain         # wrong
```
- Right: the deposit is refused, since README.md says that it refuses "any bytes but those in force", and
  revision 1 still holds version 1. The correction makes version 2, revision 2 and a notice.
- Seen: both succeed, but readers keep the wrong rain, with no revision and no notice. It's the same if
  only the edition's `pieces` folder is removed. If 12Z then deposits wind, it borrows the new bytes, so
  two manifests label different files, with different checksums, as 06Z's rain, version 1.

**2. Correcting a cleared-out edition takes the forecast away from readers, and doesn't say so.**
```sh
forecast correct $E --reason "wrong units" rain new  # "corrected rain to version 2", exit 0
ls public/2026-12-01T18Z/latest                      # no such file
```
- Right: revision 2, with the new rain, as the latest. NOTES.md says that a cleared-out piece can still be
  corrected, and README.md that each edition that holds a bad version gets its next revision or is
  suspended. Every piece is at hand. If it can't be published, the command has to say so.
- Seen: no revision, and the link is removed. `seal` and `status` print nothing and exit with 0. Only a
  further deposit for that edition brings out revision 2. Withdrawing temperature, which may be omitted,
  loses the link just as silently. If the cleared-out edition had borrowed the corrected piece, the link
  drops to the older run, and `status` doesn't list the newer one.

### Gaps for the owner to decide
Each was seen, and may be deliberate. The first five also need files to be removed or restored by hand.
1. **A withdrawn piece can come back.** Put back an earlier copy of the shared notices.json, as a restore
   would. `seal` exits with 0, points the link at the withdrawn wind, and erases the withdrawal from the
   public notices too. Or retire the hour as README.md shows: a job that retries publishes it as new.
2. **A cleared-out edition forgets its rules.** A waiver is lost if the piece had since arrived, so a
   withdrawal suspends the edition, against rule 9. A deposit reopens it under today's policy: wind that
   was required was then borrowed, and with another list of pieces every `seal` exits with 3.
3. **A number can be used twice.** Remove revision 2 to close an edition, and clear it out of the shared
   folder. A late deposit publishes a different revision 2, though revision 1 is still there.
4. **A lost file counts as never deposited,** if its edition isn't published yet. With a corrected rain
   lost, the older run's was borrowed, with exit 0. And if the lender is cleared out, a waiver omits a piece
   that's still in the lender's public revision.
5. **Removing the latest revision leaves the link dangling,** though an older run is there. It does go back
   if a piece is withdrawn that the removed revision never held, having arrived after the removal.
6. **A waiver can't always send an edition out.** A required piece's is refused (NOTES.md's open question).
   If the waived piece was the edition's only own one, it stays suspended, "waiting for a piece of its own".
7. **A withdrawal can publish the bad piece.** Kill its deposit just before the rename, and withdraw it. The
   sealed revision appears, with that piece, though the link never leads to it.
8. **An empty file in the shared `pieces` folder is published,** and the real deposit is then refused.
9. **Not every change to a file is noticed,** though NOTES.md says that a changed one isn't taken. If a job
   renames a new file over it while `deposit` waits, the old bytes are published, with exit 0. A rewrite
   that keeps the size and the time also passes.
10. **A change of schedule can lend a staler piece.** Going to [0, 12], 12Z borrowed 00Z's rain, though
    06Z's was there. It's labeled truly.
11. **A job with umask 077 publishes what no other user can read,** the forecast time's folder included.
12. **Each revision reads all of the last one again,** under the lock. Fifty late pieces of 50 MB took 54 s
    in all, and the time grows with the square of their number.

## 2027-01-08, a second look (a7c9077)
Two more bugs. In each, a withdrawn piece becomes the latest again, with no notice. The code is as it was
for the review above, so its bugs and gaps stand.

### What was tried, on the built program
- 250 random histories (17,520 commands), against a separate model. Each began with the builds from before
  versions and waivers, and crossed a real deadline. 2,353 commands were killed or met a full disk, and
  were followed by other commands instead of a repeat. Every refusal, revision, link and notice agreed.
- Retiring a forecast time while `seal` runs, and stopping that part way. Wrong, empty, swapped and nested
  folders. Malformed policies, and arguments that aren't UTF-8.
- TERM, INT and HUP during a 300 MB deposit; closed and full outputs; limits on file size and open files.
- `status` and the link, read throughout 600 racing corrections. An edition of 800 pieces. 43,200 editions.
- Another user's files, with setgid, umask 002, and `chown` and hard links refused. That was all run as
  root, so a real second user is still untried, as are power cuts and NFS.

### Bugs
Each starts with empty folders, README.md's policy and its `forecast`, and this complete edition:
```sh
H=2026-12-02T18Z; E="--run 2026-12-02T06Z --for $H"
echo wrong > old; echo right > new; head -c 200M /dev/urandom > big
forecast deposit $E temperature big; forecast deposit $E rain old; forecast deposit $E wind old
```

**1. Retiring a forecast time as README.md shows can make `seal` publish it again, withdrawn piece and all.**
```sh
forecast withdraw $E --reason "the model blew up" wind
flock shared/$H/.lock rm -rf public/$H shared/$H &
while [ -e shared/$H/.lock ]; do :; done  # so that the minute's seal falls within the removal
forecast seal; wait                       # "published revision 1 (omitted temperature)", exit 0
cat public/$H/latest/pieces/wind          # wrong
```
- Right: nothing is published. README.md gives this very command, and says to run `seal` every minute. The
  producers have finished, so no late piece has opened the time again. Rules 1 and 8 forbid a second
  revision 1, and the withdrawn wind.
- Seen: a different revision 1 is the latest, with the withdrawn wind, and there's no notices.json. `rm`
  fails with "Directory not empty", about the shared folder. Afterward `seal` and `status` print nothing.
- It depends on the order in which the disk lists names. Here `ls -f` gave notices.json and .lock before
  the run, receipt before pieces and terms.json, and temperature first. If it differs, try other dates.
  The commands above did it 10 times in 10. With other dates, and `seal` at a random moment of the removal,
  it was 5 in 60. With pieces of 20 MB or less it wasn't seen in 418 tries, though `rm` failed in 49.
- It needs no race or large file if `rm` is interrupted. Killed at 2 of its 19 steps, the next `seal`
  published the withdrawn wind as the latest.

**2. A withdrawal with the wrong `--shared` folder succeeds, and the next `seal` silently undoes it.**
```sh
forecast correct $E --reason "wrong units" rain new  # any earlier notice will do
mkdir empty                                          # a wrong path, or a disk that isn't mounted
lastpiece --shared empty --public public withdraw $E --reason "the model blew up" wind  # exit 0
forecast seal                                        # prints nothing, exit 0
cat public/$H/latest/pieces/wind                     # wrong
grep -c withdrawn public/$H/notices.json             # 0
```
- Right: either the withdrawal fails, as a deposit does in a folder with no policy.json, or it lasts, by
  rule 8.
- Seen: it says "withdrew wind", removes the link and posts the notice, so the forecaster who checks finds
  it done. Then `seal` puts the link back and erases the notice. That's how gap 1 above ends, but here no
  file was removed or restored.

### Gaps for the owner to decide
Each was seen, and may be deliberate.
1. **One deposit with the wrong `--public` folder closes its edition for good.** With an empty folder in
   its place, as when a disk isn't mounted, revision 1 went there, with exit 0. With the real one back, the
   edition is "closed, since revision 1 was removed", and neither `seal` nor a late piece publishes it.
   A withdrawal there also exits with 0, and the real link stays on the bad piece until the next `seal`.
2. **Repeating a correction undoes a later withdrawal.** Correct wind, withdraw it, and repeat the first
   command, as a job would after a crash. The withdrawn bytes are the latest again, as version 3.
3. **`seal` goes over all that was ever published.** With nothing due, it took 1 s for 10 days of hourly
   forecast times with 20 runs each, and 8 s for 90 days. At that rate it outlasts its minute in two years.
4. **policy.json can't be a symbolic link,** even to a file beside it. A first deposit exits with 3, and
   says why. README.md doesn't mention it.
5. **A reason that isn't UTF-8 is garbled for good.** Latin-1 `café` is accepted, and the public notice has
   a private-use character for the `é`.
