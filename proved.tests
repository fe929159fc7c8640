import ./proofs/table_job { Answers, Call }

fn turn(take choices: List<(Answers, Call)>) -> Map<Answers, Call> { Map.of_pairs(choices) }

fn set_rate(rate: Int) -> TableJob {
  TableJob { turns: [turn([([], :put(0, rate))])], refusals: Map() }
}

test "a table's writes, actions and refusal follow what it reads, through a repair" {
  sell = TableJob {
    turns: [
      turn([([], :get(0))]),
      turn([([9], :put(1, 90)), ([2], :remove(1)), ([none], :put(1, 0))]),
      turn([([2], :request(20))]),
    ],
    refusals: Map<Answers, Text>.of_pairs([([none], "no rate")]),
  }

  start = Map.of_pairs([(1, 7)])
  steps: List<Step> = [:run(set_rate(9)), :run(sell), :restore]
  expect history_after(start, steps).state == Map.of_pairs([(0, 9), (1, 90)])

  replaced = history_after(start, steps + [:repair([:replace(0, set_rate(2))])])
  expect replayed(replaced).state == Map.of_pairs([(0, 2)])
  expect replaced.entries[1].outcome.actions == [20]

  struck = history_after(start, steps + [:repair([:strike(0)])])
  expect replayed(struck).state == start
  expect struck.entries[1].outcome.status == :refused("no rate")

  taken_back = history_after(start, steps + [:repair([:strike(0)]), :take_back(0)])
  expect replayed(taken_back).state == Map.of_pairs([(0, 9), (1, 90)])
}
