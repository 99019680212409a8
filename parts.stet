// Tells the parts of a run from its inner runs. Both the padding at a run's sides and its pieces go
// by this. Runs are known here by their index in the whole paragraph.

part of baselines

// What a run is to the earlier ones with its id.
type Role =
  // It's the first part. It's also the end, until another part comes.
  | start
  // It's the next part after the one at this index, and takes over from it as the end.
  | part_after(Size)
  // It's an inner run, since some box around it has its id. The outermost such box is a part, and
  // is at this index.
  | inside(Size)

// `depth` is the number of boxes around the part.
data LatestPart { index: Size, depth: Size }

// Takes a paragraph's runs in order, with each box before its contents, and gives each its role.
type PartFinder {
  count: Size = 0,
  latest_parts: Map<Int, LatestPart> = Map(),
  // The boxes around the last run, from the outermost inward.
  boxes: List<Size> = [],
}

// Adds the next run. `at` and `parent` are its index and its box's, among the runs of their line.
inline fn PartFinder.add(
  edit self,
  id: Int,
  at: Size,
  parent: Size?,
  runs: ProofOnly<[Node]>,
) -> Role {
  proved require is_nested(runs) and has_found_parts(self, runs)
  proved require is_next(runs, @count, id, at, parent) and @count < Size.largest()
  claim has_found_parts(self, runs) and @count == old @count + 1
  claim is_role_of(result, runs, old @count)

  index = @count
  box = parent.map(in_line => index - at + in_line)

  // A box is entered by the run right after it, and left by the first run that is outside it.
  if box == index - 1 { @boxes.push(index - 1) }
  while @boxes.last() != box {
    decreases @boxes.size
    invariant is_chain(@boxes, runs) and (@boxes.last() else -1) >= runs[index].parent
    invariant are_depths_of(@latest_parts, @boxes, runs)

    _ = @boxes.pop()
  }

  proof has_its_part(runs, index)
  proof chain_is_the_boxes_around(@boxes, runs, index)
  @count += 1

  here = LatestPart { index, depth: @boxes.size }
  edit latest = @latest_parts.get(id) else {
    @latest_parts[id] = here
    return :start
  }

  // No part is inside another with its id, so only the latest one can be around this run.
  // If it is, it's still in `boxes`, at its own depth.
  if @boxes.get(latest.depth) == latest.index { return :inside(latest.index) }
  :part_after(replace(edit latest, here).index)
}

// Returns the index of an id's latest part. Once every run is added, that's the id's end.
inline fn PartFinder.latest_part(self, id: Int) -> Size {
  proved require @latest_parts.has(id)

  @latest_parts[id].index
}
