# Notes

## Open questions about the spec
- **What is "the same forecast hour"?** We take it as the time that the forecast is for, and not the
  lead time. So the 06Z run's forecast for 18Z borrows from the 00Z run's forecast for 18Z. An
  edition is one run's forecast for one such hour, and each hour has its own latest edition.
- **What is "the previous run"?** We take it as the run just before on the schedule. If that run has
  no such piece of its own, nothing is borrowed from further back. It's the borrower's own schedule
  that counts, so just after a change it may pass over a run that was made, or name one that wasn't.
- **May a producer correct a piece?** The spec speaks only of late pieces, so no. Depositing the
  same bytes again is harmless, and other bytes are refused.
- **How far does "any invocation" reach?** A deposit seals whatever is due for its own forecast
  hour, in any run. Other hours wait for their own deposits, or for the `seal` command.
- **Does "published once" have to outlast a revision's removal?** We take it so, and save a receipt in
  the shared folder first. So nothing is published while that folder is full or unwritable.
- **Should a retired forecast time stay closed?** Nothing remembers it once both its folders are removed.
  So late pieces open it again, from revision 1, and an older run may then be its latest.
- **Does removing an edition from the public folder condemn it?** We take it not. The next run may still
  borrow its pieces. If the latest link is removed too, an older run becomes the latest, even a late one.
- **Is the shared folder trusted?** We take it so, and record no checksum until publication. A file that's
  copied straight in or damaged there is published as it's found, even if it's empty or half written.

## Rules that must always hold
1. Each revision is published once, even when the final pieces arrive together, and never changes.
2. Readers see a revision whole or not at all, with a manifest that accounts for every piece.
3. The last necessary arrival publishes the edition. Before the deadline, every piece is necessary.
4. A borrowed piece is the previous run's for the same forecast time, and is labeled as borrowed.
5. A required piece is never borrowed, and never left out.
6. A late piece makes the next numbered revision, which loses nothing that the last one had.
7. A late older run never displaces a newer edition as the latest.

## Other rules
- An edition needs at least one piece of its own run, even if every piece may be borrowed or omitted.
- A piece for a run that hasn't started is refused, since a mistyped run would stay the latest.
- An empty file is refused, since it's usually a failed job's, and would keep the real piece out.
- A late piece of the previous run also makes a revision, if it can be borrowed for one that was omitted.
- Once an edition's last revision is removed from the public folder, the edition is closed: its pieces
  are still taken, but nothing more is published.
- Nothing is built on a revision whose manifest doesn't fit its terms, or from which a file that's needed
  is missing or has changed. The edition waits, with exit code 3, until that's put right.
- The latest link doesn't fall back when its revision is removed. If the link is removed too, the next
  deposit or `seal` for that hour points it at the newest revision that's left.
- A file that changes between the start of its deposit and the end of the copy isn't taken.
- A newer run's partial edition does displace an older run's complete one as the latest.
- Trouble with one edition doesn't hold up the others, but the command exits with 3, even a deposit
  whose own piece was stored and published. Only the latest link waits, and only while a newer run's
  public folder can't be listed, or what's named as the newest revision doesn't have its own manifest.
- The shared folder can't be the public one, or inside it.
