#!/bin/sh
# A host under `must only panic explicitly` has to prove the `require` of each function that it
# calls. This releases such a host from a project of its own, which sees only what a user would.
set -eu

package=$PWD
work=$(mktemp -d)
trap 'rm -rf "$work"' EXIT

stet new "$work/host" tool empty > /dev/null
cd "$work/host"
stet add "$package" local/playout > /dev/null

# Knowing only its arguments' types has to be enough for any call of the package.
cat > src/every_call.stet <<'END'
import local/playout {
  Area, Capacity, Fault, Kernel, Machine, PartitionId, Plan, QueuingPort, Recovery, SamplingPort,
  Span, StepLimit,
}

pub data Arguments {
  partition: PartitionId,
  sampling: SamplingPort,
  queuing: QueuingPort,
  recovery: Recovery,
  fault: Fault,
  area: Area,
  span: Span,
  size: Size,
  capacity: Capacity,
  limit: StepLimit,
  int: Int,
}

pub fn of_plan(edit plan: Plan<u8>, it: Arguments) -> Kernel<u8> {
  _ = Plan<u8>.new(it.span)
  _ = plan.add_partition(it.recovery, it.size)
  plan.set_recovery(it.partition, it.fault, it.recovery)
  plan.add_window(it.partition, it.size, it.span)
  plan.add_task(it.partition, 0, it.span, it.size, it.span, it.int, it.size)
  plan.add_startup_task(it.partition, 0, it.limit, it.size)
  _ = plan.add_sampling_port(it.partition, [it.partition], it.size, it.size)
  _ = plan.add_queuing_port(it.partition, it.partition, it.size, it.capacity)
  Kernel.new(plan)
}

pub fn of_kernel(edit kernel: Kernel<u8>, it: Arguments) {
  _ = kernel.now()
  _ = kernel.state(it.partition)
  _ = kernel.is_stopped(it.partition)
  kernel.restart(it.partition)
  kernel.tick((_, edit _) => :done, _ => {})
}

pub fn of_machine(edit machine: Machine, it: Arguments, edit buffer: [u8]) {
  machine.write(it.sampling, buffer)
  _ = machine.read(it.sampling, edit buffer)
  _ = machine.pass_on(it.sampling, it.sampling)
  _ = machine.send(it.queuing, buffer)
  _ = machine.look(it.queuing, edit buffer)
  _ = machine.receive(it.queuing, edit buffer)
  machine.load(it.area, it.int, edit buffer)
  machine.store(it.area, it.int, buffer)
  _ = machine.load_int(it.area, it.int)
  machine.store_int(it.area, it.int, it.int)
}
END

# A function that's added later has to be added there too.
for name in $(sed -nE 's/^pub fn (Plan|Kernel|Machine)\.([a-z0-9_]+).*/\2/p' "$package"/*.stet); do
  grep -q "\.$name(" src/every_call.stet || { echo "every_call.stet leaves out $name"; exit 1; }
done

cat > src/main.stet <<'END'
must only panic explicitly

import ./every_call  // The line above covers this too, although nothing calls it.
import local/playout { Kernel, PartitionId, Plan, Recovery }

data Station { kernel: Kernel<u8>, subtitles: PartitionId }

fn Station.play(edit self, call: Str) {
  @kernel.tick((_, edit _) => fail :task_failed, _ => {})
  if call is "all" | "is_stopped" { Console.print("{@kernel.is_stopped(@subtitles)}") }
  if call is "all" | "state" { Console.print(@kernel.state(@subtitles).name) }
  if call is "all" | "restart" { @kernel.restart(@subtitles) }
}

// With "all", the partition is the kernel's own. Otherwise it's partition 1 of another plan.
fn main() {
  [argument] = Env.args() else panic("name a call")
  call = "{argument}"
  recovery = Recovery { ladder: [:stop_partition] }

  var plan = Plan<u8>.new(frame: 1)
  own = plan.add_partition(recovery)
  plan.add_window(own, start: 0, length: 1)
  plan.add_task(own, 0, period: 1)

  var other_plan = copy plan
  foreign = other_plan.add_partition(recovery)

  subtitles = if call == "all" { own } else { foreign }
  var station = Station { kernel: Kernel.new(plan), subtitles }
  station.play(call)
  Console.print(station.kernel.state(own).name)
}
END
stet release

output=$(out/main all)
[ "$output" = "$(printf 'true\nstopped\nrunning')" ] || { printf 'printed:\n%s\n' "$output"; exit 1; }

for call in is_stopped state restart; do
  if output=$(out/main $call 2>&1); then echo "$call accepted an unknown partition"; exit 1; fi
  case $output in
    *"the kernel has no such partition"*) ;;
    *) printf '%s ended with another message:\n%s\n' $call "$output"; exit 1 ;;
  esac
done
