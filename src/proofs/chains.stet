// Why the chains that are drawn are real, and have each imposed count once.
part of chains

// The block has each of the stage's members once, and the same lead.
spec fn draws(times: Timeline, stage: Int, block: Block) -> Bool {
  0 <= stage < times.stages.size and block.lead == times.stages[stage].lead and every id: CountId {
    block.times_drawn(id) == Int(times.stages[stage].members.has(id))
  }
}

spec fn is_filled_from(times: Timeline, stage: Int, block: Block, ids: [CountId]) -> Bool {
  0 <= stage < times.stages.size and block.lead == times.stages[stage].lead and every id: CountId {
    block.others.count_of(id)
      == Int(id != block.lead and ids.has(id) and times.stages[stage].members.has(id))
  }
}

// Each stage of the path goes on from the one before it, and the first from `start`.
spec fn is_path(stages: [Stage], start: Size?, path: [Size]) -> Bool {
  every i, stage in path {
    stage < stages.size and stages[stage].previous == if i == 0 { start } else { some(path[i - 1]) }
  }
}

spec fn end_of(start: Size?, path: [Size]) -> Size? {
  if path.size == 0 { start } else { path[path.size - 1] }
}

spec fn length_to(stages: [Stage], stage: Size?) -> Int {
  if stage is some(at) and at < stages.size { total_length(stages[at].end) } else { 0 }
}

spec fn has_all_earlier(stages: [Stage], drawn: Drawn) -> Bool {
  every stage in 0..stages.size {
    if drawn.has(stage) and stages[stage].previous is some(previous) { drawn.has(previous) }
  }
}

proof fn block_is_real(case: Judgment, times: Timeline, stage: Size, block: Block) {
  require times.has_stages_of(case) and draws(times, stage, block)
  claim every id: CountId {
    times.stages[stage].members.has(id) == block.counts().has(id)
  }

  claim block.is_real(case)
}

proof fn block_follows(
  case: Judgment,
  times: Timeline,
  stage: Size,
  block: Block,
  previous: Size,
  earlier: Block,
) {
  require times.has_stages_of(case)
    and draws(times, stage, block)
    and draws(times, previous, earlier)
  require times.stages[stage].previous == previous
  claim follows(case, block.counts(), earlier.counts())

  // The proof is unsteady without this.
  follows_by_the_same_counts(
    case,
    times.stages[stage].members,
    block.counts(),
    times.stages[previous].members,
    earlier.counts(),
  )
}

proof fn follows_by_the_same_counts(
  case: Judgment,
  later: [CountId],
  same_later: [CountId],
  earlier: [CountId],
  same_earlier: [CountId],
) {
  require follows(case, later, earlier)
  require every id in later { same_later.has(id) }
  require every id in earlier { same_earlier.has(id) }
  claim follows(case, same_later, same_earlier)
}

proof fn path_is_a_chain(
  case: Judgment,
  times: Timeline,
  start: Size?,
  path: [Size],
  blocks: [Block],
) {
  require times.has_stages_of(case) and is_path(times.stages, start, path)
  require blocks.size == path.size and every i, block in blocks { draws(times, path[i], block) }
  claim every i, block in blocks { block.is_real(case) } by {
    block_is_real(case, times, path[i], block)
  }

  claim every i in 1..blocks.size { follows(case, blocks[i].counts(), blocks[i - 1].counts()) } by {
    block_follows(case, times, path[i], blocks[i], path[i - 1], blocks[i - 1])
  }
}

proof fn path_adds_up(
  case: Judgment,
  times: Timeline,
  start: Size?,
  path: [Size],
  blocks: [Block],
) {
  require times.has_stages_of(case) and is_path(times.stages, start, path)
  require blocks.size == path.size and every i, block in blocks { draws(times, path[i], block) }
  claim length_to(times.stages, end_of(start, path))
    == length_to(times.stages, start) + blocks.sum(block => served_length(case, block.lead))
  claim every stage in path { stage <= path[path.size - 1] }
  claim every id: CountId {
    blocks.sum(block => block.times_drawn(id))
      == Int(times.stage_of.get(id) is some(stage) and path.has(stage))
  }

  if path.size > 0 {
    spec last = path.size - 1
    path_adds_up(case, times, start, path[..last], blocks[..last])
  }
}

// Every stage leads to a chain's end, and drawing that draws all that it goes on from.
proof fn no_stage_is_missed(case: Judgment, times: Timeline, drawn: Drawn, stage: Size) {
  require times.has_stages_of(case) and times.has_every_end() and stage < times.stages.size
  require has_all_earlier(times.stages, drawn)
    and every last in times.chain_ends { drawn.has(last) }
  claim drawn.has(stage)
  decreases times.stages.size - stage

  prove every later in 0..times.stages.size {
    if times.stages[later].previous == stage { drawn.has(later) }
  } by {
    if times.stages[later].previous == stage { no_stage_is_missed(case, times, drawn, later) }
  }
}

proof fn is_staged_if_imposed(case: Judgment, times: Timeline, id: CountId) {
  require times.has_stages_of(case)
  claim if times.stage_of.get(id) is some(stage) {
    stage < times.stages.size and judgment.is_imposed(case.counts, id)
  } else {
    not judgment.is_imposed(case.counts, id)
  }

  // The proof is unsteady without this.
  if times.stage_of.get(id) is some(stage) {
    prove times.stages[stage].members.has(id)
    prove is_group(case, times.stages[stage].members)
  }
}
