# Notes

## Open questions about the spec
None.

## Rules that must always hold
1. Each revision is published once, even when the final pieces arrive together. It never changes, and
   its number is never used again.
2. Readers see a revision whole or not at all, with a manifest that accounts for every piece.
3. The last necessary arrival publishes the edition. Before the deadline, every piece is necessary.
4. A borrowed piece is the previous run's for the same forecast time, and is labeled as borrowed.
5. A required piece is never borrowed, and never left out. It can't be waived, even if it's there.
6. A late piece makes the next numbered revision, unless its edition is suspended or closed. A revision
   loses a piece, or gets a staler one, only through a withdrawal.
7. A late older run never displaces a newer edition as the latest. The latest link goes back only to get
   off a bad version, which is one that's been replaced or withdrawn.
8. Once a correction or withdrawal has exited with 0, the bad version is never in a new revision, nor in
   the one that the latest link leads to, whatever races with it or follows.
9. Once a waiver has exited with 0, that edition never waits for that piece after its deadline.
10. A waiver never keeps out of an edition a piece that it has, or would have borrowed.
11. A waiver changes no other edition's rules, and nor does it change the policy.
12. While either folder has a notice, it's never lost, and its bad version never becomes the latest again.
13. A command that's given the wrong public folder changes nothing.
14. A correction never takes the forecast from readers without saying so.
15. Whoever can read either folder can read what's put there, whatever the umask.

## Other rules
- "The same forecast hour" is the time that the forecast is for, and not the lead time. Each such hour
  has its own latest edition.
- "The previous run" is the one just before on the borrower's own schedule, even if that has just changed.
  If that run has no such piece of its own, nothing is borrowed from further back.
- A deposit, a correction, a withdrawal or a waiver seals what's due for its own forecast hour, in any
  run. Other hours wait for their own commands, or for `seal`.
- "Published once" outlasts a revision's removal, by a receipt that's saved in the shared folder first.
  So nothing is published while that folder is full or unwritable.
- Nothing remembers a forecast time once both its folders are removed. Late pieces open it again, from
  revision 1 and version 1, and an older run may then be its latest.
- Removing an edition from the public folder doesn't condemn its pieces, and nor does suspending it. The
  next run may still borrow them.
- The shared folder is trusted. A file that's copied straight in or damaged there is published as it's
  found, even if it's empty or half written.
- A revision that was sealed before a correction isn't "new". A reader may have seen it before a power
  cut, so its draft is published as it is, even with a bad version, and the edition is then decided again.
  The latest link never leads to it. Unless its edition is closed, the correction or withdrawal doesn't
  exit with 0 while such a draft is left.
- If the latest link's manifest is gone or damaged, that revision is taken to hold a bad version if the
  piece that has just gone bad is its own run's, or one that it would borrow. That's so even if the piece
  only arrived after the edition closed.
- If a crash leaves the link on a good revision, and a later one of that edition is bad, the link stays.
- Correcting a withdrawn piece gets a notice too, which names the withdrawn version again.
- An edition whose last revision is partial counts as past its deadline, even if the clock is behind.
- A piece that's been cleared out of the shared folder can still be corrected or withdrawn, if a notice or
  an edition's last revision names it. With no bytes to compare, `correct` always makes a version.
- A deposit never stands in for a corrected file that's been lost. Unless it's refused, it exits with 3, as
  does publishing an edition that's waiting to swap its bad version for that file, until the piece is
  corrected again. A waiver doesn't change that, since only a withdrawal may cost a revision a piece.
- A public notices.json that can't be parsed has no notices, and is replaced if the shared copy has any.
  One that can't be read at all stops its forecast time, with exit code 3, even for a withdrawal.
- An edition needs at least one piece of its own run, even if every piece may be borrowed or omitted,
  or has been waived.
- A waiver is granted even if the piece is there, for the day that it's withdrawn. A closed edition's is
  granted too, and publishes nothing for it.
- An edition that's been cleared out of the shared folder can't be given a waiver, and isn't shown by
  `status`, until it's opened again. A `borrow` piece that its last revision omits then counts as waived.
  Its other waivers are lost.
- A bad version doesn't open an edition again if the latest link names a later revision of it, which has
  been removed, since rule 1 comes first. `seal` doesn't visit a forecast time that the shared folder lacks.
- A piece for a run that hasn't started is refused, since a mistyped run would stay the latest.
- An empty file is refused, since it's usually a failed job's, and would keep the real piece out.
- A late piece of the previous run also makes a revision, if it can be borrowed for one that was omitted.
- Once an edition's last revision is removed from the public folder, the edition is closed: its pieces
  are still taken, but nothing more is published.
- Nothing is built on a revision whose manifest doesn't fit its terms, or from which a file that's needed
  is missing or has changed. The edition waits, with exit code 3, until that's put right.
- The latest link doesn't fall back just because its revision is removed. If the link is removed too, the
  next command that publishes for that hour points it at the newest edition whose last remaining revision
  holds no bad version, even a late older run's.
- A file that changes between the start of its command and the end of the copy isn't taken.
- A newer run's partial edition does displace an older run's complete one as the latest.
- Trouble with one edition doesn't hold up the others, but the command exits with 3, even a deposit
  whose own piece was stored and published. Only the latest link waits, and only while a newer run's
  public folder can't be listed, or what's named as the newest revision doesn't have its own manifest.
  A link that's on a bad version doesn't wait, and passes over such editions.
- A correction or a withdrawal ties the shared folder to a public one, as a revision does, but only if that
  has an edition for its forecast time. Until they're tied, commands for all forecast times take turns.
- A command stores nothing if readers are locked out of its own edition or forecast time, and it can't mend
  that, though any modes that it did mend stay so. If it's another edition, just that one is held up. What
  even its owner can't read is taken to be shut on purpose, and isn't opened up.
- The shared folder can't be the public one, or inside it.
