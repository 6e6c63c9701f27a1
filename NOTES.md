# Notes

## Open questions about the spec
None.

## Rules that must always hold
1. Each revision is published once, even when the final pieces arrive together. It never changes, and
   its number is never used again.
2. Readers see a revision whole or not at all, with a manifest that accounts for every piece.
3. The last necessary arrival publishes the edition. Before the deadline, every piece is necessary.
4. A borrowed piece is the previous run's for the same forecast time, and is labeled as borrowed.
5. A required piece is never borrowed, and never left out. It can't be waived, even if it's there.
6. A late piece makes the next numbered revision, unless its edition is suspended or closed. A revision
   loses a piece, or gets a staler one, only through a withdrawal.
7. A late older run never displaces a newer edition as the latest. The latest link goes back only to get
   off a bad version, and a correction never takes the forecast from readers without saying so.
8. Once a correction or withdrawal has exited with 0, the bad version is never in a new revision, nor in
   the one that the latest link leads to, whatever races with it or follows. Its notice is never lost,
   and still counts, while either folder has it.
9. Once a waiver has exited with 0, that edition never waits for that piece after its deadline. A waiver
   never keeps out a piece that the edition has or would have borrowed, and never changes another
   edition's rules or the policy.
10. A command that's given the wrong public folder changes nothing.
11. Whoever can read either folder can read what's put there, whatever the umask.

## Other rules
Taking a piece:
- A piece for a run that hasn't started is refused, since a mistyped run would stay the latest. So is an
  empty file, since it's usually a failed job's, and would keep the real piece out.
- A command opens its file before it waits for its turn, and doesn't store it if its size or modification
  time has changed by the end of the copy. If another file is renamed over it meanwhile, the original
  bytes are taken.
- A deposit never stands in for a corrected file that's been lost. Unless it's refused, it exits with 3
  until the piece is corrected again. So does publishing an edition that needs that file in place of a bad
  version, even with a waiver.

Sealing:
- "The same forecast hour" is the time that the forecast is for, and not the lead time. Each such hour
  has its own latest edition.
- "The previous run" is the one just before on the borrower's own schedule, even if that has just changed.
  It lends only its own pieces, even if it's suspended or closed. One that reaches it late makes a revision
  of a borrower that had omitted the piece.
- An edition needs at least one piece of its own run, whatever may be borrowed or omitted, or is waived.
- An edition whose last revision is partial counts as past its deadline, even if the clock is behind.
- A waiver is granted even if the piece is there, for the day that it's withdrawn.
- A revision that was sealed before a correction or a withdrawal isn't "new" in rule 8. A reader may have
  seen it before a power cut, so it's published as it is, even with a bad version, and the edition is then
  decided again. Unless the edition is closed, the command doesn't exit with 0 while such a draft is left.

The latest link and the notices:
- A newer run's partial edition displaces an older run's complete one as the latest.
- If the link's revision is removed or its manifest is damaged, it's taken to hold a version that has just
  gone bad if that's its own run's, or one that it would borrow, even one that arrived later. If the link is
  removed too, the next command that publishes for that hour points it at the newest edition whose last
  remaining revision holds no bad version, even a late older run's.
- Correcting a withdrawn piece gets a notice too, which names the withdrawn version again.
- A public notices.json that can't be parsed has no notices, and is replaced if the shared copy has any.
  One that can't be read at all stops its forecast time, with exit code 3, even for a withdrawal.

The folders:
- The shared folder can't be the public one, or inside it.
- An edition that's been cleared out of the shared folder can't be given a waiver, and isn't shown by
  `status`, until it's started again. A `borrow` piece that its last revision omits then counts as waived,
  and its other waivers are lost. Its pieces can still be corrected or withdrawn, if a notice or an edition's
  last revision names them, and with no file to compare, `correct` always makes a version. That doesn't
  start it again if the latest link names a later, removed revision of it, since rule 1 comes first.
  `seal` doesn't visit a forecast time that the shared folder lacks.
- Nothing is built on a revision whose manifest doesn't fit its edition's policy and waivers, or from which
  a needed file is missing or has changed. The edition waits, with exit code 3, until that's put right.
- Trouble with one edition doesn't hold up the others, but the command exits with 3, even a deposit
  whose own piece was stored and published. Only the latest link waits, and only while a newer run's
  public folder can't be listed, or what's named as the newest revision doesn't have its own manifest.
  A link that's on a bad version doesn't wait, and passes over such editions.
- A correction or a withdrawal ties the shared folder to a public one, as a revision does, but only if that
  has an edition for its forecast time. Until they're tied, commands for all forecast times take turns.
- A command stores nothing if readers are locked out of its own edition or forecast time, and it can't mend
  that, though any modes that it did mend stay so. If it's another edition, just that one is held up. What
  even its owner can't read is taken to be shut on purpose, and isn't made readable.
