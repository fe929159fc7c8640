import system { FakeLog, FakeStdout }

const ending = """
  What the mistake reached:
    job 0: replaced by load_rate(1.10)
    job 1: rerun, since it read rate as 11.00, not 1.10
    job 3: rerun, since it read bank as 1100.00, not 110.00
    job 5: rerun, since it read bank as 600.00, not 110.00
  Corrections:
    bank: 656.00 becomes 166.00
  For a person to do:
    job 1: undo charge_card("Ann", 1100.00)
    job 1: perform charge_card("Ann", 110.00)
    job 3: undo wire_rent(500.00)
  Still to do, some days later:
    job 1: perform charge_card("Ann", 110.00)
  What the mistake reached:
    job 1: taken back
    job 3: taken back
    job 5: taken back
  Corrections:
    bank: 56.00 becomes 166.00
  Still to do, as before the accident:
    job 1: perform charge_card("Ann", 110.00)

  """

test "the bank is corrected, and Ann's charge and the rent go to a person" {
  var stdout = FakeStdout.new()
  code = with Console = edit stdout, Log = FakeLog.new() { main() }
  expect code == 0
  expect stdout.out.utf8_lossy().ends_with(ending)
}
