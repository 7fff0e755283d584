#!/bin/sh
# A caller's test could tell two equal values of these types apart, so they mustn't compile as kinds.
set -eu

. test/support/importing_project.sh
enter_importing_project

check_kind() {
  cat > src/main.stet <<END
import local/fusion { Node }

pub type Activation = relu | leaky_relu(F64)
pub type Layout = scalar | axes(List<Text>)
pub type Step { name: Text, device: Int }

Step is Equal { fn equals(self, other: Step) -> Bool { @name == other.name } }

fn main() { Console.print("{fusion.fuse(List<Node<$1>>(), [], 8, (_, _) => true).saving}") }
END
  stet check > check.log 2>&1
}

check_kind Layout || { cat check.log; exit 1; }
for kind in F64 'Map<Text, Int>' 'Set<Int>' Activation Step; do
  if check_kind "$kind"; then echo "$kind was accepted"; exit 1; fi
  grep 'unmet-trait: .fusion.fuse. needs a key' check.log || { cat check.log; exit 1; }
done
