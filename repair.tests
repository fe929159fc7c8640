// Tests of how one run of a job is recorded.

type Step = get(Text) | put(Text, Int) | remove(Text) | announce(Text) | refuse
data Script { steps: List<Step> }

Script is Job {
  Key = Text
  Value = Int
  Action = Text

  fn run(self, edit tx: Transaction<Script>) {
    for step in @steps {
      match step {
        :get(key) => _ = tx.get(key)
        :put(key, value) => tx.put(key, value)
        :remove(key) => tx.remove(key)
        :announce(key) => tx.request(if tx.get(key) is some(n) { "{key}={n}" } else { "no {key}" })
        :refuse => fail Refusal { reason: "told to" }
      }
    }
  }
}

fn outcome_of(take steps: List<Step>) -> Outcome<Script> {
  execute(Script { steps }, Map<Text, Int>.of_pairs([("a", 1), ("b", 2)]))
}

fn cell(key: Str, value: Int?) -> Cell<Script> { Cell { key, value } }

test "each key that's read is recorded once, even if it's absent" {
  outcome = outcome_of([:get("b"), :get("z"), :get("b")])
  expect outcome == Outcome {
    status: :committed,
    reads: [cell("b", 2), cell("z", none)],
    writes: [],
    actions: [],
  }
}

test "a read keeps the value from before the job's own write" {
  outcome = outcome_of([:get("a"), :put("a", 5), :put("a", 6)])
  expect outcome.reads == [cell("a", 1)] and outcome.writes == [cell("a", 6)]
}

test "a job sees its own writes, and doesn't depend on what they replaced" {
  outcome = outcome_of([:put("a", 5), :remove("b"), :announce("a"), :announce("b")])
  expect outcome.actions == ["a=5", "no b"]
  expect outcome.reads.is_empty() and outcome.writes == [cell("a", 5), cell("b", none)]
}

test "a refusal drops the writes and actions, and keeps the reads" {
  outcome = outcome_of([:put("b", 5), :announce("a"), :refuse])
  expect outcome
    == Outcome { status: :refused("told to"), reads: [cell("a", 1)], writes: [], actions: [] }
}
