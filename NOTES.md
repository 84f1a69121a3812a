# Notes

## Open questions
- Should withdrawing a corrected stretch be refused while the old rejection still holds its shots?
  Today it's allowed, and those readings then count, since counts go by time alone.

## Rules that must always hold
1. A surplus in one cable range never makes up for a shortage in another.
2. Each accepted reading counts in exactly one cell, even if its pass is uploaded twice.
3. A reading in a rejected stretch doesn't count, whether it was loaded before or after the rejection.
4. Every deficient cell is in exactly one patch, along with the deficient cells that it borders.
5. A proposed pass gets no credit for gaps filled by earlier proposals.
6. No allowed line removes more shortfall per minute than the one proposed next.
7. Only navigators load readings, and only quality staff reject them.
8. Once a token has been revoked or replaced, nothing more is saved for it. A write that was under
   way gets 401.
9. A numbered shot never has two times in one pass, whatever the order in which the pieces arrive.
10. A refused request changes nothing.
11. With a cable, a proposal is credited in a range only for cells that all of that range passes over,
    when the line is sailed as given.
12. A target only cuts the list of proposals short. It never changes a proposal, or their order.
13. The list never goes on once the target is reached, and stops short of it only at the limit or when
    no pass would help. Then the reply says that the target isn't reached.
14. Other surveys' rejections never make a survey's calls much slower, with no upkeep by hand.
15. Loading a numbered pass again, under the same name, numbers and channels, never makes a reading
    count while a rejection holds it.

## Other rules
- A survey has one vessel. Positions arrive in the grid's own frame, with x along its rows and y along
  its columns, so a rotated survey has to be converted before it's loaded.
- A cell has its lower edges and not its upper ones, and a range has the offset at which it begins.
- A reading outside the grid is kept and reported, but isn't accepted, and counts nowhere.
- Times are kept to the microsecond. Channels are numbered from 1 to 1,000,000, across all cables.
- A shot's year has to be from 0 to 9999 in UTC. A leap second is read as the second after it.
- A reading is named by its time and channel, whatever its pass is called.
- A shot's `number` may be left out, but a null gets 400. Numbers may have gaps and come in any order,
  and different passes may use the same ones.
- The rules on numbers cover shots whose readings are rejected or outside the grid. A shot with no
  readings is ignored, and takes no number. If several refusals apply, any of them may be given.
- A pass that was stored before shots had numbers has none.
- An upload is saved whole or not at all, and needs at least one reading. It gets 409 if one of its
  readings is in a pass of another name, or has a different position or offset than before.
- A rejected stretch includes both of its ends, and applies to the whole survey. It stays when a pass
  is removed. Stretches may overlap, but rejecting the very same one again gets 409.
- A rejection holds a shot even if that had no reading on its channels. One that's made after a pass's
  removal holds none of it, even if it repeats a withdrawn stretch.
- A held reading that's stored already may be sent again. Of several held readings in an upload, the
  refusal names one, of the lowest shot number.
- A survey's changes are made one at a time. One that isn't done in five minutes, counting its wait,
  is given up, and may be sent again. Patches and proposals have two minutes.
- A survey can't be changed or deleted. No two surveys, or accounts, have the same name.
- A name that's already stored with white space at an end still works, but nothing more can be
  uploaded to such a pass. Other kinds of space, such as a no-break one, are allowed at a name's ends.
- A cell can require up to 65,535 readings of each range.
- The admin can't load or reject readings. The token in ADMIN_TOKEN can't be revoked or replaced
  through the API.
- A cell with no readings is deficient, so a new survey is one large patch.
- A reading beyond what its cell requires in its range adds nothing to `percent_complete` or
  `percent_after`. So a survey is at 100 only when no cell lacks anything.
- Cells that touch only at a corner aren't joined. They have to share an edge.
- An extra pass follows a row or a column, and never a diagonal. The caller says how many readings it
  adds to each cell that it covers.
- An extra pass's time is its time on the line, plus a fixed time for the turn. The distance from one
  proposal to the next isn't counted.
- A proposal may cross several patches, and the same line may be proposed again if gaps are left.
- A proposal is credited only for cells that it covers wholly. If no allowed line could cover one, the
  request gets 400. With a cable, it's enough that one range could, even one that adds no readings.
- With a cable, a line may lie outside the grid. It starts and ends on cell edges, and runs down the
  middle of as many whole rows or columns as fit under the swath, even if the grid has fewer.
- What a line covers goes by its exact middle. If that's on half a millimetre, the reply gives the
  millimetre below.
- An empty `direction`, `cable_length`, `heading`, `tail_drift` or `target_percent` counts as left out.
- Passes are chosen one at a time, so the whole list may not be the quickest way to fill every gap.
- Of passes that are equally good, one along rows comes first, then a `forward` one, and then the
  lowest line. On the same line, the longer comes first, and then the one whose lower end is lower.
- Proposals aren't stored, and change nothing. They stop when no pass would remove any shortfall.
- A target that the vessel can't reach isn't refused. One that's reached already gives an empty list,
  but doesn't excuse a request that would be refused without it.
