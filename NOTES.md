# Notes

## Open questions

- **Should a long gap after the cooling hold fail the batch, even if no hold spans it?** Here it
  does, up to the batch's last reading. The chocolate could have gone over the ceiling unseen, and
  a pass would take the gap as proof that it didn't. The looser reading of the spec is that a gap
  only breaks a hold.
- **Can a batch be melted again and tempered a second time?** Not under the same name. The spec says
  that a reading above the ceiling fails the batch "even if everything afterward looks perfect", so
  a second try has to be logged as a new batch.

## Rules that must always hold

1. A hold counts only if it's one unbroken stretch inside the band. Two short stretches never add
   up.
2. My batch passes only if it was melted, then cooled, then warmed, in that order.
3. Once the cooling hold is complete, one reading above the ceiling fails my batch, however good
   the rest looks.
4. A long gap is never taken as proof that the temperature stayed put, either inside a band or
   under the ceiling.
5. A batch that did everything my recipe asks is never failed.
6. The report points to the readings responsible, by their lines in my log.
7. A line that can't be understood is never skipped or guessed at, since it may be the one that
   fails the batch.
