// Decides which stages are inlined into their readers, and how long the others keep a buffer.
part proofs/schedule

import ./program { Program, Read, Stage }

pub table Placement | is_buffered: Bool | reason: Str {
  input             | true              | "it's an input"
  output            | true              | "it's the output"
  chosen_buffer     | true              | "--buffer asks for it"
  chosen_inline     | false             | "--inline asks for it"
  reduction         | true              | "it's smaller than what it reads"
  plain_copy        | false             | "it only copies a cell"
  reread            | true              | "its cells are read more than once"
  read_once         | false             | "its cells are read only once"
}

// The stages that the user has placed, by name.
pub data Overrides { inlined: List<Text> = [], buffered: List<Text> = [] }

pub type BadOverride = unknown(Text) | contradicted(Text) | needs_buffer(Text)

pub BadOverride is Shown {
  fn text(self) -> Text {
    match self {
      :unknown(name) => "the output uses no stage called `{name}`"
      :contradicted(name) => "`{name}` can't be both inlined and buffered"
      :needs_buffer(name) => "`{name}` is an input or the output, so it can't be inlined"
    }
  }
}

// A tile's buffers are filled one at a time, in the order of their stages. `last_use` is the last
// stage whose loop reads this one, directly or through inlined stages.
pub data Slot { placement: Placement, last_use: Size }

// Whether each stage from `first` on has its sources for as long as its formula may be evaluated:
// in its own loop if it has a buffer, and otherwise in those that read it. This doesn't call
// `last_run`, or a slip there could pad the estimate and leave `frees_soonest` true.
pub spec fn keeps_sources(slots: [Slot], program: Program, first: Int) -> Bool {
  slots.size == program.stages.size and every index, stage in program.stages {
    slots[index].last_use >= index
      and if index >= first {
        every read in stage.reads {
          read.source < index
            and slots[read.source].last_use >= index
            and (slots[index].placement.is_buffered
              or slots[read.source].last_use >= slots[index].last_use)
        }
      }
  }
}

// Whether no stage could be let go any sooner, with the same stages inlined.
pub spec fn frees_soonest(slots: [Slot], program: Program) -> Bool {
  every others: List<Slot> {
    if keeps_sources(others, program, 0) and are_placed_alike(slots, others) {
      every index, slot in slots { slot.last_use <= others[index].last_use }
    }
  }
}

spec fn are_placed_alike(slots: [Slot], others: [Slot]) -> Bool {
  slots.size == others.size
    and every index, slot in slots { slot.placement == others[index].placement }
}

// Whether each stage's last use is by one that has a buffer, and so has a loop of its own.
pub spec fn end_at_loops(slots: [Slot]) -> Bool {
  every slot in slots {
    slots.get(slot.last_use) is some(user) and user.placement.is_buffered
  }
}

// Whether each formula between the inputs and the output is placed as the user asked.
pub spec fn follows_overrides(slots: [Slot], program: Program, overrides: Overrides) -> Bool {
  slots.size == program.stages.size and every index, stage in program.stages {
    if stage.body is :formula(_) and index < slots.size - 1 {
      is_buffered = slots[index].placement.is_buffered
      (if overrides.buffered.has(stage.name) { is_buffered })
        and (if overrides.inlined.has(stage.name) { not is_buffered })
    }
  }
}

// Returns a Slot for each stage.
pub fn decide(program: Program, overrides: Overrides) -> List<Slot> {
  claim if overrides.inlined.is_empty() and overrides.buffered.is_empty() { succeeds }
  claim if succeeds { follows_overrides(result, program, overrides) }
  claim if succeeds {
    keeps_sources(result, program, 0) and frees_soonest(result, program)
  }

  claim if succeeds and program.uses_every_stage() { end_at_loops(result) }

  validate(program, overrides)
  slots(program, placements(program, overrides))
}

fn validate(program: Program, overrides: Overrides) {
  claim if succeeds {
    every name in overrides.inlined { not overrides.buffered.has(name) }
  }

  for name in overrides.inlined + overrides.buffered {
    index =
      program.stages.find_where(stage => stage.name == name) else fail BadOverride.unknown(name)
    if not overrides.inlined.has(name) { continue }
    if overrides.buffered.has(name) { fail BadOverride.contradicted(name) }
    if index == program.output_index() or program.stages[index].body is :input(_) {
      fail BadOverride.needs_buffer(name)
    }
  }
}

// How often one tile may read the same cell of a stage.
type Reuse = unread | once | repeated

fn placements(program: Program, overrides: Overrides) -> List<Placement> {
  claim result.size == program.stages.size and result[program.output_index()] is :output
  claim every index, stage in program.stages {
    if stage.body is :formula(_) and index < result.size - 1 {
      if overrides.buffered.has(stage.name) {
        result[index].is_buffered
      } else if overrides.inlined.has(stage.name) {
        not result[index].is_buffered
      }
    }
  }

  var placed = List.filled(program.stages.size, Placement.output)
  var reuse = List.filled(program.stages.size, Reuse.unread)
  for index, stage in reverse program.stages {
    if index != program.output_index() { placed[index] = place(stage, reuse[index], overrides) }
    is_recomputed = not placed[index].is_buffered and reuse[index] is :repeated
    for read in stage.reads {
      is_repeated = is_recomputed or rereads(read) or reuse[read.source] is not :unread
      reuse[read.source] = if is_repeated { :repeated } else { :once }
    }
  }

  placed
}

// Inlining saves a buffer, so it's chosen wherever it adds no arithmetic. The exception is a stage
// that reduces resolution, whose small buffer lets the larger ones before it be freed.
fn place(stage: Stage, reuse: Reuse, overrides: Overrides) -> Placement {
  if stage.body is :input(_) { return :input }
  if overrides.buffered.has(stage.name) { return :chosen_buffer }
  if overrides.inlined.has(stage.name) { return :chosen_inline }
  if stage.reads.any(read => read.columns.step > 1 or read.rows.step > 1) { return :reduction }
  if stage.body is :formula(:read(position)) and stage.reads[position].is_one_cell() {
    return :plain_copy
  }

  if reuse is :repeated { :reread } else { :read_once }
}

// Whether two cells of the reader can read the same cell.
fn rereads(read: Read) -> Bool {
  [read.columns, read.rows].any(reach => {
    reach.parts > 1
      or reach.high - reach.low >= reach.step
      or (read.edge is :nearest and reach.low != 0)
  })
}

fn slots(program: Program, placed: [Placement]) -> List<Slot> {
  require placed.size == program.stages.size
  claim keeps_sources(result, program, 0)
  claim frees_soonest(result, program)
  claim every index, slot in result { slot.placement == placed[index] }
  claim if program.uses_every_stage() and placed[program.output_index()] is :output {
    end_at_loops(result)
  }

  var slots =
    List.filled_by(placed.size, index => Slot { placement: placed[index], last_use: index })
  for index, stage in reverse program.stages {
    invariant frees_soonest(slots, program)
    invariant are_used_by_loops(slots, placed, program)

    last_run = slots[index].last_run(index)
    for position, read in stage.reads {
      invariant keeps_sources(slots, program, index + 1)
        and slots[index].last_run(index) == last_run
      invariant frees_soonest(slots, program)
      invariant are_used_by_loops(slots, placed, program)
      invariant every earlier in stage.reads[..position] {
        slots[earlier.source].last_use >= last_run
      }

      slots[read.source].last_use = max(slots[read.source].last_use, last_run)
    }
  }

  slots
}

// The last stage whose loop evaluates the formula of the stage at `index`, which has this slot.
pub fn Slot.last_run(self, index: Size) -> Size {
  if @placement.is_buffered { index } else { @last_use }
}
