// Compares the map with a diary that has a line for each day of each pairing. The diary makes a
// change blindly, and then keeps it only if the result obeys the rules in SPEC.md.

import tenure { Pairing, Refusal, TenureMap }

type Tag = red | green | blue
type Bird = kite | owl | tern
type Day = Int where 0 <= it <= 11
type Rest = Int where 0 <= it <= 3
type Tags = TenureMap<Tag, Bird, Int>
type Reason = Refusal<Tag, Bird, Int>

type Step =
  | pair(Tag, Bird, Day, Day?)
  | release(Tag, Day)
  | hand_over(Tag, Bird, Day, Day?)
  | swap(Tag, Tag, Day)
  | correct(Tag, Day, Bird)
  | retire(Tag, Day)
  | reinstate(Tag)
  | add_to_stock(Tag)
  | issue(Bird, Day, Day?)
  | replace(Tag, Day)

// The diary stops here. No step can change anything this late, even after the longest rest.
const horizon = 16

data Line { tag: Tag, bird: Bird, day: Int }

data Diary {
  rest: Int,
  lines: List<Line> = [],
  stock: List<Tag> = [],
  retired: Map<Tag, Int> = Map(),
}

fn Diary.bird_on(self, tag: Tag, day: Int) -> Bird? {
  @lines.first_where(line => line.tag == tag and line.day == day)?.bird
}

fn Diary.tag_on(self, bird: Bird, day: Int) -> Tag? {
  @lines.first_where(line => line.bird == bird and line.day == day)?.tag
}

fn Diary.clash(self, a: Line, b: Line) -> Bool {
  a.day == b.day and (a.tag == b.tag or a.bird == b.bird)
    or a.tag == b.tag and a.bird != b.bird and (a.day - b.day).abs() <= @rest
}

fn Diary.is_retired(self, tag: Tag, day: Int) -> Bool {
  @retired.get(tag) is some(from) and from <= day
}

fn Diary.obeys_rules(self) -> Bool {
  if @lines.any(line => @is_retired(line.tag, line.day)) { return false }
  every j in 0..@lines.size {
    every i in 0..j { not @clash(@lines[i], @lines[j]) }
  }
}

// Returns false if there were no days to write.
fn Diary.write(edit self, tag: Tag, bird: Bird, start: Int, end: Int?) -> Bool {
  for day in start..(end else horizon) { @lines.push(Line { tag, bird, day }) }
  start < (end else horizon)
}

// Strikes out the rest of a pairing, and returns its bird and the end that it had.
fn Diary.strike(edit self, tag: Tag, from: Int) -> (Bird, Int)? {
  bird = try @bird_on(tag, from)
  var day = from
  while @lines.find(Line { tag, bird, day }) is some(at) {
    _ = @lines.remove(at)
    day += 1
  }

  (bird, day)
}

// Strikes out the whole of a pairing, and returns it.
fn Diary.strike_run(edit self, tag: Tag, day: Int) -> Pairing<Tag, Bird, Int>? {
  run = @run_of(Line { tag, bird: try @bird_on(tag, day), day })
  _ = @strike(tag, run.start)
  run
}

fn Diary.retire(edit self, tag: Tag, day: Int) {
  _ = @strike(tag, day)
  if not @is_retired(tag, day) { @retired[tag] = day }
}

// Returns false if no tag is free.
fn Diary.issue(edit self, bird: Bird, start: Int, end: Int?) -> Bool {
  tag = @free_tags(bird, start, end).first() else return false
  @write(tag, bird, start, end)
}

// Returns none if the step should be refused.
fn Diary.after(self, step: Step) -> Diary? {
  var next = copy self
  is_done = match step {
    :pair(tag, bird, start, end) => next.write(tag, bird, start, end)
    :release(tag, day) => next.strike(tag, day) is not none
    :hand_over(tag, to, day, end) => {
      (from, _) = try next.strike(tag, day)
      from != to and next.write(tag, to, day + @rest, end)
    }
    :swap(one, other, day) => {
      (bird, end) = try next.strike(one, day)
      (other_bird, other_end) = try next.strike(other, day)
      next.write(other, bird, day + @rest, end)
        and next.write(one, other_bird, day + @rest, other_end)
    }
    :correct(tag, day, to) => {
      run = try next.strike_run(tag, day)
      run.owner != to and next.write(tag, to, run.start, run.end)
    }
    :retire(tag, day) => {
      next.retire(tag, day)
      true
    }
    :reinstate(tag) => {
      next.retired.swap_remove(tag)
      true
    }
    :add_to_stock(tag) => {
      next.stock.push_unique(tag)
      true
    }
    :issue(bird, start, end) => next.issue(bird, start, end)
    :replace(tag, day) => {
      (bird, end) = try next.strike(tag, day)
      next.retire(tag, day)
      next.issue(bird, day, end)
    }
  }

  if is_done and next.obeys_rules() { next } else { none }
}

// Returns each unbroken run of days as one pairing, oldest first.
fn Diary.runs(self) -> List<Pairing<Tag, Bird, Int>> {
  starts = @lines.filter(line => not @lines.has(Line { ..line, day: line.day - 1 }))
  starts.sorted_by(line => line.day).map(line => {
    var day = line.day
    while @lines.has(Line { ..line, day }) { day += 1 }
    end: Int? = if day < horizon { day } else { none }
    Pairing { label: line.tag, owner: line.bird, start: line.day, end }
  })
}

fn Diary.run_of(self, line: Line) -> Pairing<Tag, Bird, Int> {
  @runs().last_where(run => run.label == line.tag and run.start <= line.day)
    else panic("each line is in a run")
}

// Tries each stocked tag, and deals those that are accepted into the three groups.
fn Diary.free_tags(self, bird: Bird, start: Int, end: Int?) -> List<Tag> {
  free = @stock.filter(tag => {
    var next = copy self
    next.write(tag, bird, start, end) and next.obeys_rules()
  })

  var own = List<Line>(), unused = List<Tag>(), others = List<Line>()
  for tag in free {
    match @lines.filter(line => line.tag == tag and line.day < start).max_by(line => line.day) {
      none => unused.push(tag)
      some(line) => if line.bird == bird { own.push(line) } else { others.push(line) }
    }
  }

  own.sorted_by(line => -line.day).map(line => line.tag)
    + unused
    + others.sorted_by(line => line.day).map(line => line.tag)
}

fn Diary.reason_not_to_list(self, bird: Bird, start: Int, end: Int) -> Reason? {
  if end <= start { return :empty_period }
  lines = @lines.filter(line => line.bird == bird and start <= line.day < end)
  :owner_taken(@run_of(try lines.min_by(line => line.day)))
}

fn Diary.reason_not_to_issue(self, bird: Bird, start: Int, end: Int) -> Reason {
  if @reason_not_to_list(bird, start, end) is some(reason) { return reason }
  for later in start + 1..end {
    if not @free_tags(bird, later, end).is_empty() { return :none_free(later) }
  }

  :none_free(none)
}

// Returns why a pairing can't be written beside the lines that are kept, in NOTES.md's order.
fn Diary.reason_against(self, kept: [Line], tag: Tag, bird: Bird, start: Int, end: Int) -> Reason? {
  if end <= start { return :empty_period }
  if @is_retired(tag, end - 1) { return :retired(tag, @retired[tag]) }
  clashes = kept
    .filter(line => any day in start..end { @clash(line, Line { tag, bird, day }) })
    .sorted_by(line => line.day)
  overlaps = clashes.filter(line => start <= line.day < end)
  if overlaps.first_where(line => line.tag == tag) is some(line) {
    :label_taken(@run_of(line))
  } else if overlaps.first() is some(line) {
    :owner_taken(@run_of(line))
  } else if clashes.last_where(line => line.day < start) is some(line) {
    :too_soon_after(@run_of(line))
  } else {
    :too_close_before(@run_of(try clashes.first()))
  }
}

fn Diary.reason_not_to_retire(self, tag: Tag, day: Int) -> Reason? {
  :label_taken(try @runs().first_where(run => run.label == tag and run.start > day))
}

// Returns the reason that a refused step should be given.
fn Diary.reason_for(self, step: Step) -> Reason? {
  var kept = copy self
  match step {
    :pair(tag, bird, start, end) => @reason_against(@lines, tag, bird, start, end else horizon)
    :release(tag, _) => :not_held(tag)
    :hand_over(tag, to, day, end) => {
      (from, _) = kept.strike(tag, day) else return :not_held(tag)
      if from == to { return :same_owner(to) }
      @reason_against(kept.lines, tag, to, day + @rest, end else horizon)
    }
    :swap(one, other, day) => {
      (bird, end) = kept.strike(one, day) else return :not_held(one)
      if one == other { return :same_owner(bird) }
      (other_bird, other_end) = kept.strike(other, day) else return :not_held(other)
      if min(end, other_end) <= day + @rest { return :empty_period }
      @reason_against(kept.lines, other, bird, day + @rest, end)
        else @reason_against(kept.lines, one, other_bird, day + @rest, other_end)
    }
    :correct(tag, day, to) => {
      run = kept.strike_run(tag, day) else return :not_held(tag)
      if run.owner == to { return :same_owner(to) }
      @reason_against(kept.lines, tag, to, run.start, run.end else horizon)
    }
    :retire(tag, day) => @reason_not_to_retire(tag, day)
    :reinstate(_) | :add_to_stock(_) => none
    :issue(bird, start, end) => @reason_not_to_issue(bird, start, end else horizon)
    :replace(tag, day) => {
      (bird, end) = kept.strike(tag, day) else return :not_held(tag)
      kept.retire(tag, day)
      @reason_not_to_retire(tag, day) else kept.reason_not_to_issue(bird, day, end)
    }
  }
}

fn apply(edit tags: Tags, step: Step) {
  match step {
    :pair(tag, bird, start, end) => tags.pair(tag, bird, start, end)
    :release(tag, day) => tags.release(tag, day)
    :hand_over(tag, to, day, end) => _ = tags.hand_over(tag, to, day, end)
    :swap(one, other, day) => _ = tags.swap(one, other, day)
    :correct(tag, day, to) => {
      bird = tags.owner_at(tag, day)
      mistaken = tags.correct(tag, day, to)
      expect mistaken == bird
    }
    :retire(tag, day) => tags.retire(tag, day)
    :reinstate(tag) => tags.reinstate(tag)
    :add_to_stock(tag) => tags.add_to_stock(tag)
    :issue(bird, start, end) => {
      tag = tags.issue(bird, start, end)
      expect tags.label_at(bird, start) == tag
    }
    :replace(tag, day) => {
      bird = tags.owner_at(tag, day)
      replacement = tags.replace(tag, day)
      expect tags.owner_at(replacement, day) == bird
    }
  }
}

fn expect_same_step(edit tags: Tags, edit diary: Diary, step: Step) {
  if diary.after(step) is some(next) {
    apply(edit tags, step)
    diary = next
  } else {
    expect apply(edit tags, step) fails refusal
      and refusal == diary.reason_for(step)
      and if refusal.obstacle() is some(obstacle) { diary.runs().has(obstacle) } else { true }
  }

  expect_same_state(tags, diary)
}

fn expect_same_state(tags: Tags, diary: Diary) {
  expect tags.stock() == diary.stock
  runs = diary.runs()
  for tag in Tag.all {
    expect tags.label_history(tag) == runs.filter(run => run.label == tag)
    expect tags.retired_at(tag) == diary.retired.get(tag)
  }

  for bird in Bird.all {
    expect tags.owner_history(bird) == runs.filter(run => run.owner == bird)
  }
}

fn play(rest: Rest, steps: [Step]) -> (Tags, Diary) {
  var tags = Tags.new(rest), diary = Diary { rest }
  for step in steps { expect_same_step(edit tags, edit diary, step) }
  (tags, diary)
}

test "after any steps, every lookup agrees with the diary" (
  rest: Rest,
  steps: List<Step>,
  tag: Tag,
  bird: Bird,
) {
  (tags, diary) = play(rest, steps)
  for first in -1..horizon {
    expect tags.owner_at(tag, first) == diary.bird_on(tag, first)
    expect tags.label_at(bird, first) == diary.tag_on(bird, first)

    var birds_seen = List<Bird>(), tags_seen = List<Tag>()
    for last in first..horizon {
      if diary.bird_on(tag, last) is some(seen) { birds_seen.push_unique(seen) }
      if diary.tag_on(bird, last) is some(seen) { tags_seen.push_unique(seen) }
      expect tags.possible_owners(tag, first, last) == birds_seen
      expect tags.possible_labels(bird, first, last) == tags_seen
    }
  }
}

fn expect_same_free_tags(tags: Tags, diary: Diary, bird: Bird, start: Day, end: Day?) {
  if diary.reason_not_to_list(bird, start, end else horizon) is some(reason) {
    expect tags.free_labels(bird, start, end) fails refusal and refusal == reason
  } else {
    expect tags.free_labels(bird, start, end) == diary.free_tags(bird, start, end)
  }
}

test "after any steps, the free tags are the diary's" (
  rest: Rest,
  steps: List<Step>,
  bird: Bird,
  end: Day?,
) {
  (tags, diary) = play(rest, steps + [:add_to_stock(:blue), :add_to_stock(:red)])
  for start in 0..=11 { expect_same_free_tags(tags, diary, bird, start, end) }
}

test "a map's pairings rebuild it, even in reverse" (rest: Rest, steps: List<Step>) {
  (tags, _) = play(rest, steps)
  var rebuilt = Tags.new(rest)
  for held in reverse tags.pairings() { rebuilt.pair(held.label, held.owner, held.start, held.end) }
  for tag in Tag.all { expect rebuilt.label_history(tag) == tags.label_history(tag) }
}

test "all that's read back from a map rebuilds it" (rest: Rest, steps: List<Step>) {
  (tags, diary) = play(rest, steps)
  var rebuilt = Tags.new(tags.rest)
  for tag in tags.stock() { rebuilt.add_to_stock(tag) }
  for retired in tags.retirements() { rebuilt.retire(retired.label, retired.at) }
  for held in tags.pairings() { rebuilt.pair(held.label, held.owner, held.start, held.end) }
  expect rebuilt.rest == rest
  expect_same_state(rebuilt, diary)
}

test "a map's pairings are the diary's, oldest first" (rest: Rest, steps: List<Step>) {
  (tags, diary) = play(rest, steps)
  pairings = tags.pairings()
  expect pairings.map(held => held.start).is_sorted()

  // Those that start together are in no promised order.
  expect pairings.sorted_by(held => (held.start, Int(held.label)))
    == diary.runs().sorted_by(run => (run.start, Int(run.label)))
}

// Most random handovers and swaps are refused, so this tries all of them on a busy map.
test "every possible handover and swap agrees with the diary" {
  (tags, diary) = play(each(0, 1, 2), [
    :pair(:red, :kite, 0, 6),
    :pair(:red, :tern, 9, 11),
    :pair(:green, :owl, 1, 7),
    :pair(:green, :owl, 8, none),
    :pair(:blue, :tern, 0, 3),
    :pair(:blue, :kite, 6, none),
  ])

  tag = each(Tag.all)
  day: Day = each(0..=11)
  var steps: List<Step> = Tag.all.map(other => :swap(tag, other, day))
  for bird in Bird.all {
    steps.push(:hand_over(tag, bird, day, none))
    for end in day..=11 { steps.push(:hand_over(tag, bird, day, end)) }
  }

  for step in steps {
    var changed_tags = copy tags, changed_diary = copy diary
    expect_same_step(edit changed_tags, edit changed_diary, step)
  }
}

// Random corrections seldom meet a neighbor, so here each tag has several. With no rest, the last
// two steps are accepted too, and make pairings that touch.
test "every possible correction agrees with the diary" {
  (tags, diary) = play(each(0, 1, 2), [
    :add_to_stock(:green),
    :add_to_stock(:red),
    :pair(:red, :kite, 0, 2),
    :pair(:red, :kite, 3, 5),
    :pair(:red, :owl, 7, 8),
    :pair(:red, :owl, 10, none),
    :pair(:green, :owl, 1, 4),
    :pair(:green, :tern, 6, 9),
    :retire(:green, 9),
    :pair(:red, :tern, 2, 3),
    :pair(:red, :kite, 8, 10),
  ])

  bird = each(Bird.all)
  for tag in Tag.all {
    for day in 0..=11 {
      var changed_tags = copy tags, changed_diary = copy diary
      expect_same_step(edit changed_tags, edit changed_diary, :correct(tag, day, bird))
      expect_same_free_tags(changed_tags, changed_diary, bird, 5, 6)
    }
  }
}

// Random steps seldom fill a stock and then use most of it, so this starts from a map that has.
fn busy_stock(rest: Rest) -> (Tags, Diary) {
  play(rest, [
    :add_to_stock(:blue),
    :add_to_stock(:red),
    :add_to_stock(:green),
    :pair(:red, :kite, 0, 2),
    :pair(:red, :owl, 9, 11),
    :pair(:green, :owl, 0, 2),
    :pair(:green, :kite, 4, 6),
    :pair(:blue, :tern, 1, 4),
    :retire(:blue, 10),
  ])
}

test "every possible issue agrees with the diary" {
  (tags, diary) = busy_stock(each(0, 1, 2))
  bird = each(Bird.all)
  start: Day = each(0..=11)
  var ends: List<Day?> = [none]
  for end in start..=11 { ends.push(end) }
  for end in ends {
    expect_same_free_tags(tags, diary, bird, start, end)
    var changed_tags = copy tags, changed_diary = copy diary
    expect_same_step(edit changed_tags, edit changed_diary, :issue(bird, start, end))
  }
}

test "every possible retirement and replacement agrees with the diary" {
  (tags, diary) = busy_stock(each(0, 1, 2))
  tag = each(Tag.all)
  day: Day = each(0..=11)
  for step in [Step.retire(tag, day), :replace(tag, day)] {
    var changed_tags = copy tags, changed_diary = copy diary
    expect_same_step(edit changed_tags, edit changed_diary, step)
  }
}
