// Chooses which of a file's stages run, and in what order.
part proofs/order

import ./cells { Cell }
import ./grid { Inputs }
import ./meaning { Window }
import ./program { Expr, Program, Read, Stage }

// Leaves out the stages that the last one doesn't need. The formulas keep their order, and each
// input moves to just before the first one that reads it, so that its buffer is held for less time.
pub fn arrange(written: Program) -> Program {
  require written.stages[written.output_index()].body is :formula(_)
  claim meaning.is_equivalent(result, written)

  stages = written.stages
  var arranged = List<Stage>(), unused = List<Text>(), new_index = Map<Size, Size>()
  spec var origins = List<Size>()
  needed = needed_stages(stages)
  for index, is_needed in needed {
    invariant are_moved(arranged, stages, origins)
    invariant every from, to in new_index { origins.get(to) == from }
    invariant every earlier in 0..index {
      if needed[earlier] and stages[earlier].body is :formula(_) { new_index.has(earlier) }
    }

    invariant if index == stages.size { origins.last() == index - 1 }

    stage = stages[index]
    if not is_needed { unused.push(stage.name) }
    if not is_needed or stage.body is :input(_) { continue }
    for read in stage.reads {
      invariant are_moved(arranged, stages, origins)
      invariant every from, to in new_index { origins.get(to) == from }
      invariant every earlier in 0..index {
        if needed[earlier] and stages[earlier].body is :formula(_) { new_index.has(earlier) }
      }

      if not new_index.has(read.source) {
        new_index[read.source] = arranged.size
        arranged.push(stages[read.source])
        spec origins = origins + [read.source]
      }
    }

    reads = stage.reads.map(read => Read { ..read, source: new_index[read.source] })
    new_index[index] = arranged.size
    arranged.push(Stage { ..stage, reads })
    spec origins = origins + [index]
  }

  program = Program { inputs: written.inputs, stages: arranged, unused }
  proof same_output(program, written, origins)
  program
}

fn needed_stages(stages: [Stage]) -> List<Bool> {
  proved require program.is_well_formed(stages)
  claim result.size == stages.size and result.last() != false
  claim every index, stage in stages {
    if result[index] {
      every read in stage.reads { result[read.source] }
    }
  }

  var is_needed = List.filled_by(stages.size, index => index == stages.size - 1)
  for index, stage in reverse stages {
    if is_needed[index] {
      for read in stage.reads { is_needed[read.source] = true }
    }
  }

  is_needed
}
