#!/bin/sh
# A host under `must only panic explicitly` has to prove the `require` of each function that it
# calls. This releases such a host from a project of its own, which sees only what a user would.
set -eu

package=$PWD
work=$(mktemp -d)
trap 'rm -rf "$work"' EXIT

stet new "$work/host" tool empty > /dev/null
cd "$work/host"
stet add "$package" local/playout > /dev/null

cat > src/main.stet <<'END'
must only panic explicitly

import local/playout { Kernel, PartitionId, Plan, Recovery }

data Station { kernel: Kernel<u8>, subtitles: PartitionId }

fn Station.play(edit self, call: Str) {
  @kernel.tick((_, edit _) => fail :task_failed, _ => {})
  if call is "all" | "is_stopped" { Console.print("{@kernel.is_stopped(@subtitles)}") }
  if call is "all" | "state" { Console.print(@kernel.state(@subtitles).name) }
  if call is "all" | "restart" { @kernel.restart(@subtitles) }
}

// With "all", the partition is the kernel's own. Otherwise it's partition 1 of another plan.
fn main() {
  [argument] = Env.args() else panic("name a call")
  call = "{argument}"
  recovery = Recovery { ladder: [:stop_partition] }

  var plan = Plan<u8>.new(frame: 1)
  own = plan.add_partition(recovery)
  plan.add_window(own, start: 0, length: 1)
  plan.add_task(own, 0, period: 1)

  var other_plan = copy plan
  foreign = other_plan.add_partition(recovery)

  subtitles = if call == "all" { own } else { foreign }
  var station = Station { kernel: Kernel.new(plan), subtitles }
  station.play(call)
  Console.print(station.kernel.state(own).name)
}
END
stet release

output=$(out/main all)
[ "$output" = "$(printf 'true\nstopped\nrunning')" ] || { printf 'printed:\n%s\n' "$output"; exit 1; }

for call in is_stopped state restart; do
  if output=$(out/main $call 2>&1); then echo "$call accepted an unknown partition"; exit 1; fi
  case $output in
    *"the kernel has no such partition"*) ;;
    *) printf '%s ended with another message:\n%s\n' $call "$output"; exit 1 ;;
  esac
done
