#!/bin/sh
# A step holds `edit Machine`, and the proofs only cover calls of its methods. This checks that the
# compiler refuses the other things that a step might do with it. It runs in the package's folder.
set -eu

mkdir -p tmp
program=tmp/misuse.stet
trap 'rm -f "$program"' EXIT

# Checks a user's program whose step runs the statements in $1.
check_step() {
  cat > "$program" <<END
import playout { Kernel, Machine, Plan, QueuingPort, Recovery }

// A host can keep its kernel anywhere, although a step can't keep a machine.
pub shared type Host { kernel: Kernel<u8> }

fn new_kernel() -> (Kernel<u8>, QueuingPort) {
  var plan = Plan<u8>.new(frame: 1)
  id = plan.add_partition(Recovery { ladder: [:restart_task] })
  plan.add_window(id, start: 0, length: 1)
  plan.add_task(id, 0, period: 1)
  port = plan.add_queuing_port(id, id, max_size: 1, capacity: 1)
  (Kernel.new(plan), port)
}

pub fn with_second_machine(use: fn(edit Machine)) {
  var kernel = new_kernel().0 catch _ { return }
  kernel.tick((_, edit machine) => {
    use(edit machine)
    :done
  }, _ => {})
}

pub fn trade<T>(edit mine: T, lender: fn(fn(edit T))) { lender((edit other) => ${2:-{\}}) }

fn main() {
  (first, port) = new_kernel()
  var kernel = take first
  kernel.tick((_, edit machine) => {
    _ = machine.send(port, "a")
    $1
    :done
  }, _ => {})
}
END
  stet check "$program" 2>&1
}

accepts() {
  output=$(check_step "$1") || { printf 'refused: %s\n%s\n' "$1" "$output"; exit 1; }
}

# $1 is part of the error that's expected, so that a typo can't pass for a refusal.
refuses() {
  error=$1
  shift
  if output=$(check_step "$@"); then printf 'accepted: %s\n' "$1"; exit 1; fi
  case $output in
    *"$error"*) ;;
    *) printf 'refused for another reason: %s\n%s\n' "$1" "$output"; exit 1 ;;
  esac
}

# A step may use its machine in a closure, and may run a kernel of its own.
accepts '_ = ["b", "c"].map(text => machine.send(port, text))'
accepts 'with_second_machine((edit other) => _ = other.send(port, "b") catch _ { return })'

# Trading machines would take every partition's messages away.
refuses 'may contain a check' 'with_second_machine((edit other) => swap(edit machine, edit other))'
refuses 'may contain a check' '
    var second = new_kernel().0 catch _ { return :done }
    second.tick((_, edit other) => { swap(edit other, edit machine); :done }, _ => {})'
refuses 'borrow-escapes' 'trade(edit machine, use => with_second_machine(use))' \
  'swap(edit mine, edit other)'

# Nor can it keep a copy, make a machine or a port, or reach a machine's parts.
refuses 'unique' 'var saved = copy machine; swap(edit saved, edit machine)'
refuses 'private' 'machine = Machine { now: 0, steps_taken: 0, partition: 1 }'
refuses 'internal' 'machine = Machine.lend(1, 0, 0)'
refuses 'private' '_ = machine.send(QueuingPort { index: 0 }, "b")'
refuses 'readonly' 'machine.now = 0'
refuses 'readonly' 'machine.start_reason = :power_on'
refuses 'internal' 'machine.partition = 1'
refuses 'internal' 'machine.ports.queuing.clear()'
refuses 'internal' 'machine.task_memory.push(0)'

# A host can't copy a kernel, and so receive its messages twice.
refuses 'unique' 'second = new_kernel().0 catch _ { return :done }; _ = copy second'
