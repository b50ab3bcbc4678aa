// Chooses which of a file's stages run, and in what order.
import ./program { Program, Read, Stage }

// Leaves out the stages that the last one doesn't need. The formulas keep their order, and each
// input moves to just before the first one that reads it, so that its buffer is held for less time.
pub fn arrange(take inputs: List<Text>, stages: [Stage]) -> Program {
  var arranged = List<Stage>(), unused = List<Text>(), new_index = Map<Size, Size>()
  for index, is_needed in needed_stages(stages) {
    stage = stages[index]
    if not is_needed { unused.push(stage.name) }
    if not is_needed or stage.body is :input(_) { continue }
    for read in stage.reads {
      if not new_index.has(read.source) {
        new_index[read.source] = arranged.size
        arranged.push(stages[read.source])
      }
    }

    reads = stage.reads.map(read => Read { ..read, source: new_index[read.source] })
    new_index[index] = arranged.size
    arranged.push(Stage { ..stage, reads })
  }

  Program { inputs, stages: arranged, unused }
}

fn needed_stages(stages: [Stage]) -> List<Bool> {
  var is_needed = List.filled_by(stages.size, index => index == stages.size - 1)
  for index, stage in reverse stages {
    if is_needed[index] {
      for read in stage.reads { is_needed[read.source] = true }
    }
  }

  is_needed
}
