# Notes

## Rules that must always hold
1. A surplus in one cable range never makes up for a shortage in another.
2. Each accepted reading counts in exactly one cell, even if its pass is uploaded twice.
3. A reading in a rejected stretch doesn't count, whether it was loaded before or after the rejection.
4. A numbered shot never has two times in one pass, whatever the order in which the pieces arrive.
5. Loading a numbered pass again, under the same name, numbers and channels, never makes a reading
   count while a rejection holds it.
6. Every deficient cell is in exactly one patch, along with the deficient cells that it borders.
7. A proposed pass gets no credit for gaps filled by earlier proposals.
8. No allowed line removes more shortfall per minute than the one proposed next.
9. With a cable, a proposal is credited in a range only for cells that all of that range passes over,
   when the line is sailed as given.
10. A target only cuts the list of proposals short, and never changes a proposal or their order. The
    list never goes on once the target is reached, and stops short of it only at the limit or when no
    pass would help. Then the reply says that the target isn't reached.
11. Only navigators load readings, and only quality staff reject them. An admin can do neither.
12. Once a token has been revoked or replaced, nothing more is saved for it. A write that was under
    way gets 401.
13. A refused request changes nothing, so an upload is saved whole or not at all.
14. Other surveys' rejections never make a survey's calls much slower, with no upkeep by hand.

## Other rules

### Surveys and names
- A survey has one vessel. Positions arrive in the grid's own frame, so a rotated survey has to be
  converted before it's loaded.
- A survey can't be changed or deleted. No two surveys, or accounts, have the same name.
- A cell can require up to 65,535 readings of each range.
- A name that's already stored with white space at an end still works, but nothing more can be
  uploaded to such a pass. Other kinds of space, such as a no-break one, are allowed at a name's ends.
- A survey's changes are made one at a time. The five minutes that a change has include its wait, and
  one that's given up may be sent again. Patches have two minutes, as proposals do.

### Readings and shots
- A cell has its lower edges and not its upper ones, and a range has the offset at which it begins.
- A reading outside the grid is kept and reported, but isn't accepted, and counts nowhere.
- Channels are numbered from 1 to 1,000,000, across all cables.
- Times are kept to the microsecond. A shot's year has to be from 0 to 9999 in UTC, and a leap second
  is read as the second after it.
- A reading is named by its time and channel, whatever its pass is called. An upload gets 409 if one
  of its readings is in a pass of another name, or has a different position or offset than before.
- An upload needs at least one reading. If several refusals apply to it, any of them may be given.
- A shot's `number` may be left out, but a null gets 400. Numbers may have gaps and come in any order,
  and different passes may use the same ones. A pass that was stored before shots had numbers has none.
- The rules on numbers cover shots whose readings are rejected or outside the grid. A shot with no
  readings is ignored, and takes no number.

### Rejections
- A rejected stretch includes both of its ends, and applies to the whole survey. It stays when a pass
  is removed. Stretches may overlap, but rejecting the very same one again gets 409.
- A rejection holds a shot even if that had no reading on its channels. One that's made after a pass's
  removal holds none of it, even if it repeats a withdrawn stretch.
- A held reading that's stored already may be sent again. Of several held readings in an upload, the
  refusal names one, of the lowest shot number.

### Proposals
- An extra pass follows a row or a column, and never a diagonal. It may cross several patches, and the
  same line may be proposed again if gaps are left. Proposals aren't stored, and change nothing.
- An extra pass's time is its time on the line, plus a fixed time for the turn. The distance from one
  proposal to the next isn't counted.
- A proposal is credited only for cells that it covers wholly. If no allowed line could cover one, the
  request gets 400. With a cable, it's enough that one range could, even one that adds no readings.
- With a cable, a line may lie outside the grid. It starts and ends on cell edges, and runs down the
  middle of as many whole rows or columns as fit under the swath, even if the grid has fewer.
- What a line covers goes by its exact middle. If that's on half a millimetre, the reply gives the
  millimetre below.
- Of passes that are equally good, one along rows comes first, then a `forward` one, and then the
  lowest line. On the same line, the longer comes first, and then the one whose lower end is lower.
- An empty `direction`, `cable_length`, `heading`, `tail_drift` or `target_percent` counts as left out.
- A target that the vessel can't reach isn't refused. One that's reached already doesn't excuse a
  request that would be refused without it.
