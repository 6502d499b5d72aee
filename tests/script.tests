// A step that's written as data, and the words for what its calls answer.

import codec
import playout { Area, Fault, Machine, Progress, QueuingPort, SamplingPort }

// A call gives its ports by their positions in these lists.
pub data PortNames { sampling: List<SamplingPort>, queuing: List<QueuingPort> = [] }

// A call that a task makes. The last Size of a `read`, `look`, `receive` or `load` is its buffer's.
pub type Call =
  | write(Size, List<u8>)
  | read(Size, Size)
  | pass_on(Size, Size)
  | send(Size, List<u8>)
  | look(Size, Size)
  | receive(Size, Size)
  | store(Area, Int, List<u8>)
  | load(Area, Int, Size)

// What to do in a tick, whichever task gets it. An ending of none is a fault. So is a refused call,
// unless the task catches it.
pub data Script { calls: List<Call>, catches: Bool, ending: Progress? }

// Takes the step on the real machine, and adds each call's answer to `answers`.
pub fn Script.play(
  self,
  edit machine: Machine,
  ports: PortNames,
  edit answers: List<Text>,
) -> Progress fails Fault {
  for call in @calls {
    answer = make_call(edit machine, ports, call) catch fault {
      if not @catches { fail fault }
      "caught {fault.name}"
    }

    answers.push(answer)
  }

  @ending else fail :task_failed
}

fn make_call(edit machine: Machine, ports: PortNames, call: Call) -> Text fails Fault {
  var buffer = [u8(0); 8]
  match call {
    :write(port, bytes) => {
      machine.write(ports.sampling[port], bytes)
      "written"
    }
    :read(port, room) => match machine.read(ports.sampling[port], edit buffer[..room]) {
      :empty => "empty"
      :fresh(size) => "fresh {codec.hex(buffer[..size])}"
      :stale(size) => "stale {codec.hex(buffer[..size])}"
    }
    :pass_on(source, target) => {
      answer = machine.pass_on(ports.sampling[source], ports.sampling[target])
      if answer is some(size) { "passed {size} bytes on" } else { "passed nothing on" }
    }
    :send(port, bytes) => machine.send(ports.queuing[port], bytes).name
    :look(port, room) => {
      message = machine.look(ports.queuing[port], edit buffer[..room]) else return "saw nothing"
      "saw an age of {message.age} for {codec.hex(buffer[..message.size])}"
    }
    :receive(port, room) => {
      size = machine.receive(ports.queuing[port], edit buffer[..room]) else return "nothing"
      "received {codec.hex(buffer[..size])}"
    }
    :store(area, at, bytes) => {
      machine.store(area, at, bytes)
      "stored"
    }
    :load(area, at, size) => {
      machine.load(area, at, edit buffer[..size])
      "loaded {codec.hex(buffer[..size])}"
    }
  }
}
