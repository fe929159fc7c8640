#!/bin/sh
# In an importer's release, `first_panic` has to name a job however it panics. It needs a grant,
# which the programs in importing.sh do without.
set -e
package=$PWD
folder=$(mktemp -d)
trap 'rm -rf "$folder"' EXIT

stet new "$folder/app" tool empty > /dev/null
cd "$folder/app"
rm -rf .git src/*
stet add "$package" acme/repair > /dev/null
echo '  may use tasks' >> package.stet

cat > src/main.stet <<'END'
import acme/repair { History, Job, Transaction }

// All but the first panic if there is no rate.
type Trade = load_rate | divide | overflow | index | give_up | recurse

fn steps_to_one(n: Int) -> Int {
  if n == 1 { 0 } else { steps_to_one(n - 1) % 1000 + 1 }
}

Trade is Job {
  Key = Text
  Value = Frozen<Int>
  Action = Int

  fn run(self, edit tx: Transaction<Trade>) {
    rate = if tx.get("rate") is none { 0 } else { 1 }
    match self {
      :load_rate => tx.put("rate", Frozen.of(1))
      :divide => tx.request(100 / rate)
      :overflow => tx.request(Int.max_value() - rate + 1)
      :index => tx.request([7][rate - 1])
      :give_up => if rate == 0 { panic("no rate") }
      :recurse => tx.request(steps_to_one(rate))
    }
  }
}

fn main() {
  for trade in Trade.all {
    var history = History<Trade>.new()
    for job in [:load_rate, trade] { _ = history.run(job) }
    if history.first_panic([:strike(0)]) is some(id) { Console.print("{trade} {id}") }
  }
}
END

stet accept > /dev/null
stet release > /dev/null
out/main > printed 2> /dev/null
printf '%s 1\n' divide overflow index give_up recurse | diff - printed
