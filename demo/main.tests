import system { FakeStdout }

test "only the two good samples reach their wells" {
  var stdout = FakeStdout.new()
  code = with Console = edit stdout { main() }
  expect code == 0
  expect stdout.out.utf8_lossy().trim_end() == """
    clean: moved 50000 nL
    foam on top: moved 50000 nL
    clotted: a clot blocked the draw (22250 nL drawn, 0 dispensed, 0 still held)
    frothy: the tip drew foam (7100 nL drawn, 0 dispensed, 0 still held)
    air pocket: the tip sucked air (37650 nL drawn, 0 dispensed, 0 still held)
    nearly dry: the source holds too little (0 nL drawn, 0 dispensed, 0 still held)
    763625 nL drawn = 100000 dispensed + 663625 discarded + 0 held
    really in the wells: [49509, 49507, 0, 0, 0, 0]
    """
}
