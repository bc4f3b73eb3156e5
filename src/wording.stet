// Words a forecast for staff, grouping the passages that are alike.
import ./forecast { Forecast, Passage }
import ./laps { Run }
import ./setup { Setup }

fn clock_text(time: Duration) -> Text {
  "{time.seconds() / 60}:{(time.seconds() % 60).zero_pad(2)}.{(time.ms() % 1000).zero_pad(3)}"
}

// This rounds up, so that no delay is shown as zero.
fn printed_ms(delay: Duration) -> Int { delay.round_up(1ms).ms() }

fn delay_text(delay: Duration) -> Text { "{printed_ms(delay).with_commas()} ms" }

// The frames are the file's, so that staff can find them, and the times are the run's.
fn passage_line(passage: Passage, run: Run) -> Text {
  first = run.file_number(passage.first_frame)
  last = run.file_number(passage.last_frame)
  if passage.late_frames == 1 {
    return "frame {first} at {clock_text(passage.starts_at)}: late by {delay_text(passage.delay)}"
  }

  "frames {first} to {last} at {clock_text(passage.starts_at)} to {clock_text(passage.ends_at)}: "
    + "{passage.late_frames} late, by {delay_text(passage.delay)} in all"
}

// Where a passage is in the file. Those with the same place are alike, and share a line.
data Place { first_frame: Size, last_frame: Size, seams_crossed: Int }

fn place_of(passage: Passage, run: Run) -> Place {
  Place {
    first_frame: run.file_number(passage.first_frame),
    last_frame: run.file_number(passage.last_frame),
    seams_crossed: run.seams_before(passage.last_frame) - run.seams_before(passage.first_frame),
  }
}

// The passages that share a line: how many there are, and the one that it describes.
data Group { count: Size, worst: Passage }

// The group counts these passages, and describes the earliest with the greatest delay as printed.
spec fn sums_up(group: Group, alike: [Passage]) -> Bool {
  group.count == alike.size and any at, worst in alike {
    worst == group.worst
      and (every other in alike { printed_ms(other.delay) <= printed_ms(worst.delay) })
      and every earlier in alike[..at] { printed_ms(earlier.delay) < printed_ms(worst.delay) }
  }
}

fn Group.of(alike: [Passage]) -> Group {
  claim sums_up(result, alike)

  worst = alike.max_by(passage => printed_ms(passage.delay)) else panic("no group is empty")
  Group { count: alike.size, worst }
}

// The groups are in the order of their earliest passages.
fn find_groups(passages: [Passage], run: Run) -> List<Group> {
  // Each passage is in just one group, which sums up all those in the same place.
  claim every passage in passages {
    any group in result { place_of(group.worst, run) == place_of(passage, run) }
  }

  claim every i, group in result {
    every earlier in result[..i] { place_of(earlier.worst, run) != place_of(group.worst, run) }
  }

  claim every group in result {
    sums_up(group, passages.filter(passage => place_of(passage, run) == place_of(group.worst, run)))
  }

  by_place = passages.group_by(passage => place_of(passage, run))
  prove every place, alike in by_place {
    alike == passages.filter(passage => place_of(passage, run) == place)
  }

  groups = by_place.map((_, alike) => Group.of(alike))
  prove every i, entry in by_place.entry_list() { sums_up(groups[i], entry.value) }
  prove every i, entry in by_place.entry_list() { place_of(groups[i].worst, run) == entry.key }
  groups
}

fn Group.line(self, run: Run) -> Text {
  first = run.seams_before(@worst.first_frame) + 1
  last = run.seams_before(@worst.last_frame) + 1
  span = if first == last { "lap {first}" } else { "laps {first} to {last}" }
  others = if @count == 1 { "" } else { ", and {(@count - 1).with_commas()} more like it" }
  "{passage_line(@worst, run)} ({span}{others})"
}

pub fn lines(forecast: Forecast, setup: Setup) -> List<Text> {
  // The third line is the verdict. Each passage has a line after it, or with several laps, each
  // group of them has.
  claim result.size >= 3
    and (result[2] == "Every frame is on time.") == forecast.passages.is_empty()
  claim if setup.run.lap_count == 1 {
    result.size == 3 + forecast.passages.size and every i, passage in forecast.passages {
      result[3 + i] == "  {passage_line(passage, setup.run)}"
    }
  } else {
    groups = find_groups(forecast.passages, setup.run)
    result.size == 3 + groups.size
      and every i, group in groups { result[3 + i] == "  {group.line(setup.run)}" }
  }

  run = setup.run
  frames = run.animation.file_frame_count.with_noun("frame", "frames")
  tiles = run.animation.file_tile_count.with_noun("tile", "tiles")
  in_laps = if run.lap_count == 1 { "" } else { " in {run.lap_count.with_commas()} laps" }
  verdict = match forecast.passages.size {
    0 => "Every frame is on time."
    else => "{forecast.passages.size.with_noun("passage", "passages")} would outrun the link:"
  }

  summary: List<Text> = [
    "{frames} and {tiles}{in_laps}, lasting {clock_text(forecast.length)} at {setup.fps} fps.",
    "It needs {run.slots_needed()} of the {setup.slot_count} slots, makes {forecast.load_count.with_noun("load", "loads")}, and starts after {delay_text(forecast.warm_up)}.",
    verdict,
  ]
  if run.lap_count == 1 {
    return summary + forecast.passages.map(passage => "  {passage_line(passage, run)}")
  }

  summary + find_groups(forecast.passages, run).map(group => "  {group.line(run)}")
}
