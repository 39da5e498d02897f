// Writes valid logs from generated values, and damages them.

type Gap = Int where 0 <= it <= 450
type RunCode = de | fl | ob | sl
type Slot = Int where 0 <= it <= 2  // With so few, runs often overlap and reuse a number.

// The camera moves some centimetres, and then notes a point, or starts or finishes a run.
pub data Step { gap: Gap, code: RunCode?, slot: Slot? }

type Steps = List<Step> where it.size <= 200  // These fit in 9999.99 m.

pub data SamplePipe { is_down: Bool, steps: Steps, last_gap: Gap }

// Uses the fewest places that will do.
fn metres(centimetres: Int) -> Text {
  whole = centimetres / 100
  places = centimetres % 100
  if places == 0 { return "{whole}" }
  if places % 10 == 0 { "{whole}.{places / 10}" } else { "{whole}.{places.zero_pad(2)}" }
}

// Returns how far the camera has gone at each observation, and the rest of that line.
fn SamplePipe.observations(self) -> List<(Int, Text)> {
  var lines = List<(Int, Text)>(), open = Map<Int, (Int, Text)>(), travelled = 0
  for step in @steps {
    travelled += step.gap
    name = step.code.map(code => code.name.upper_ascii()) else "CR"
    if step.code is none or step.slot is none {
      lines.push((travelled, name))
      continue
    }

    number = [1, 10, 99][step.slot else 0]
    if open.swap_remove(number) is some((started, started_name)) {
      if started == travelled { travelled += 1 }
      lines.push((travelled, "{started_name} F{number}"))
    } else {
      open[number] = (travelled, name)
      lines.push((travelled, "{name} S{number}"))
    }
  }

  for number, (_, name) in open { lines.push((travelled + 1, "{name} F{number}")) }

  lines
}

// The pipe's mirror image has the other direction, and LENGTH minus each distance.
pub fn SamplePipe.mirrored(self) -> SamplePipe { SamplePipe { ..self, is_down: not @is_down } }

pub fn valid_lines(pipes: [SamplePipe]) -> List<Text> {
  var lines: List<Text> = [
    "grades 5 10 20 40", "code CR 3", "code DE 2 run", "code FL 1 run", "service OB 3 run",
    "service SL 1 run",
  ]
  for index, pipe in pipes {
    observations = pipe.observations()
    length = max((observations.last()?.0 else 0) + pipe.last_gap, 1)
    lines.push("pipe P{index} {if pipe.is_down { "down" } else { "up" }} {metres(length)}")
    for (travelled, rest) in observations {
      lines.push("{metres(if pipe.is_down { travelled } else { length - travelled })} {rest}")
    }

    lines.push("end")
  }

  lines
}

// The same log with both kinds rated.
pub fn rated_lines(pipes: [SamplePipe]) -> List<Text> {
  peaks: List<Text> = ["peaks service 1 3 4 7", "peaks structural 2 5 9 14"]
  peaks + valid_lines(pipes)
}

// Shortens the gaps so that observations often coincide, or fall at the very end of a stretch.
pub fn SamplePipe.crowded(self) -> SamplePipe {
  gaps: [Gap; 9] = [0, 0, 1, 1, 49, 50, 98, 99, 100]
  SamplePipe { ..self, steps: @steps.map(step => Step { ..step, gap: gaps[step.gap % 9] }) }
}

// Rewrites a valid log as if the camera had gone the other way past the same defects.
pub fn turned_around(lines: [Text]) -> List<Text> {
  var turned = List<Text>(), block_start = 0
  for line in lines {
    match line.split(' ').list() {
      ["pipe", id, direction, length] => {
        turned.push("pipe {id} {if direction == "up" { "down" } else { "up" }} {length}")
        block_start = turned.size
      }
      [distance, name, mark] if distance[0].is_digit() => turned.insert(
        block_start,
        "{distance} {name} {if mark[0] == 'S' { "F" } else { "S" }}{mark[1..]}",
      )
      [_, _] => turned.insert(block_start, line)
      else => turned.push(line)
    }
  }

  turned
}

// Abandons each block of a valid log that has a camera stop. That picks an observation to stop in
// place of, or the far manhole. A run may start just there, which is an error.
pub fn abandoned(lines: [Text], camera_stops: [u8?]) -> List<Text> {
  var kept = List<Text>(), block_start = 0, block_count = 0, far_end = ""
  for line in lines {
    if line == "end" and camera_stops.get(block_count - 1) is some(some(camera_stop)) {
      at = block_start + camera_stop % (kept.size - block_start + 1)
      stop = if at < kept.size { "abandon {kept[at].cut(' ').0}" } else { "abandon {far_end}" }
      kept.truncate(at)
      kept.push(stop)
      continue
    }

    kept.push(line)
    if line.split(' ').list() is ["pipe", _, direction, length] {
      (block_start, block_count) = (kept.size, block_count + 1)
      far_end = if direction == "up" { "0" } else { length }
    }
  }

  kept
}

table LineEnd   | text: Str {
  lf            | "\n"
  cr_lf         | "\r\n"
  blanks        | " \t\n"
  comment       | " # roots\n"
  tight_comment | "#5\r\n"
  comment_line  | "\n\n# end\n"
}

// A valid, rated log whose blocks may be abandoned, and whose lines end in various ways. It's short
// enough for a test to try something at each of its bytes.
pub data SampleLog { pipes: [SamplePipe; 2], camera_stops: [u8?; 2], line_ends: [LineEnd; 4] }

// Keeps a few steps. The camera moves at each, so no run starts just where it's stopped.
fn SamplePipe.shortened(self) -> SamplePipe {
  steps = @steps.first_items(6).map(step => Step { ..step, gap: max(step.gap, 1) })
  SamplePipe { ..self, steps }
}

pub fn SampleLog.bytes(self) -> List<u8> {
  lines = abandoned(rated_lines(@pipes.map(pipe => pipe.shortened())), @camera_stops)
  var log = ""
  for index, line in lines { log.add("{line}{@line_ends[index % @line_ends.size].text}") }
  log.into_bytes()
}

pub const spare_words: List<Text> = [
  "grades", "code", "pipe", "end", "run", "up", "down", "P0", "CR", "DE", "FL", "XX", "S1", "F1",
  "S10", "F10", "S99", "F99", "S01", "F100", "0", "0.00", "1", "01.5", "100", "101", "9999.99",
  "10000", "1000000", "1.", "#", "\r", "", "service", "OB", "peaks", "structural", "abandon",
  "#\0", "#\rx",
]

// Positions wrap around, so that any value does something.
pub type Damage =
  | drop_line(line: u16)
  | copy_line(from: u16, to: u16)
  | copy_word(from: u16, to: u16, position: u8)
  | set_word(line: u16, position: u8, word: u8)
  | add_word(line: u16, word: u8)

pub fn damaged(take lines: List<Text>, damages: [Damage]) -> List<Text> {
  for damage in damages {
    size = lines.size
    if size == 0 { break }
    match damage {
      :drop_line(line) => _ = lines.remove(line % size)
      :copy_line(from, to) => lines.insert(to % (size + 1), lines[from % size])
      :copy_word(from, to, position) => {
        words = lines[from % size].split(' ').list()
        lines[to % size] = with_word(lines[to % size], position, words[position % words.size])
      }
      :set_word(line, position, word) =>
        lines[line % size] = with_word(lines[line % size], position, spare_word(word))
      :add_word(line, word) => lines[line % size] += "\t{spare_word(word)}"
    }
  }

  lines
}

fn spare_word(choice: Int) -> Str { spare_words[choice % spare_words.size] }

fn with_word(line: Str, position: Int, word: Str) -> Text {
  var words = line.split(' ').list()
  words[position % words.size] = word
  words.join(" ")
}
