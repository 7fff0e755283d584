import system { FakeLog, FakeStdout }

test "the demo shows its stages, and a reason for each unfused edge" {
  var stdout = FakeStdout.new()
  code = with Console = edit stdout, Log = FakeLog.new() { main() }
  expect code == 0
  expect stdout.out.utf8_lossy().trim_end() == """
    stage 0: embed + relu, with inputs [] and outputs [1]
    stage 1: project, with inputs [1] and outputs [2, 4]
    stage 2: calibrate, with inputs [2] and outputs [3]
    stage 3: scale + bias, with inputs [3, 4] and outputs [6]
    stage 4: softmax, with inputs [6] and outputs []
    edge 1, relu to project: nodes 0 and 2 can't share a stage
    edge 2, project to calibrate: nodes 2 and 3 can't share a stage
    edge 3, calibrate to scale: nodes 3 and 4 can't share a stage
    edge 4, project to scale: stage 2 has to run in between
    edge 6, bias to softmax: the merged stage would be over the size limit
    saved 104 MB
    """
}
