#!/bin/sh
# A job that could act by itself, or learn something without a recorded read, mustn't build.
set -e
mkdir -p tmp/misuse

# Builds a program whose job has this type of value and this body.
build() {
  cat > tmp/misuse/main.stet <<END
import repair { History, Job, Transaction }

data Probe {}

Probe is Job {
  Key = Int
  Value = $1
  Action = Text

  fn run(self, edit tx: Transaction<Probe>) {
    $2
  }
}

fn main() {
  var history = History<Probe>.new()
  _ = history.run(Probe {})
}
END
  stet build tmp/misuse/main.stet --dev -o tmp/misuse/main > tmp/misuse/log 2>&1
}

# The first argument is part of the error that the build has to give.
refused() {
  if build "$2" "$3" || ! grep -q "$1" tmp/misuse/log; then
    echo "not refused with '$1': $3"
    cat tmp/misuse/log
    exit 1
  fi
}

build Int 'tx.put(0, tx.get(1) else 0)'
refused effect-not-allowed Int 'tx.put(0, 0); Console.print("paid")'
refused effect-not-allowed Int 'tx.put(0, Clock.now().ms())'
refused effect-not-allowed Int 'tx.put(0, Random.below(2))'
refused "can't be copied" Int 'var peek = copy tx; tx.put(0, peek.get(1) else 0)'
refused private-field Int 'tx.put(0, tx.state.size)'
refused private-field Int 'tx.keys_read.clear()'
refused private-field Int 'tx = Transaction { state: Map(), keys_read: Set(), writes: Map(), actions: [] }'
refused proof-only-function Int 'tx.put(0, tx.base().size)'
refused not-printable Int 'tx.request("{tx}")'
refused unmet-trait 'Map<Int, Int>' 'tx.put(0, Map())'
refused "it's a float" F64 'tx.put(0, -0.0)'
rm -r tmp/misuse
