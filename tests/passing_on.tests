// How a step passes a value on from one sampling port to another.

import playout { Plan, Progress, Recovery, Tick }
import ./run { Run }
import ./script { Call, PortNames, Script }

table Role    | start: Size | length: Size {
  studio      | 0           | 3
  changeover  | 3           | 3
  transmitter | 6           | 4
}

// The station's ports.
const main = 0
const reserve = 1
const out = 2
const air = 3

// What the tests vary in the ports.
data Wiring {
  reserve_readers: List<Role> = [:changeover, :transmitter],
  out_readers: List<Role> = [:transmitter],
  out_size: Size = 4,
  main_age: Size = 100,
  out_age: Size = 100,
}

// Each role is a partition with one task, whose step comes at the start of its window.
type Station { run: Run<Role>, ports: PortNames }

fn Station.new(wiring: Wiring = Wiring {}) -> Station {
  var plan = Plan<Role>.new(frame: 10)
  ids = Role.all.map(_ => plan.add_partition(Recovery { ladder: [:restart_partition] }))
  for i, role in Role.all {
    plan.add_window(ids[i], role.start, role.length)
    plan.add_task(ids[i], role, period: 10, offset: role.start)
  }

  // These are in the order of the ports' numbers.
  planned: List<(Role, List<Role>, Size, Size)> = [
    (:studio, [:changeover, :transmitter], 4, wiring.main_age),
    (:studio, wiring.reserve_readers, 4, 100),
    (:changeover, wiring.out_readers, wiring.out_size, wiring.out_age),
    (:transmitter, [:studio], 8, 100),
  ]
  sampling = planned.map(((writer, readers, max_size, max_age)) => {
    plan.add_sampling_port(ids[Int(writer)], readers.map(it => ids[Int(it)]), max_size, max_age)
  })

  Station { run: Run.new(plan), ports: PortNames { sampling } }
}

// Has the step at `tick` make these calls, and returns their answers. Earlier steps do nothing.
fn Station.at(
  edit self,
  tick: Tick,
  calls: List<Call>,
  catches: Bool = false,
  ending: Progress? = :done,
) -> ignorable List<Text> {
  script = Script { calls, catches, ending }
  var answers = List<Text>()
  @run.until(tick, (_, edit _) => :done)
  @run.until(tick + 1, (_, edit machine) => script.play(edit machine, @ports, edit answers))
  expect @run.steps.last()?.at == tick
  answers
}

// The buffer fits any of the ports.
fn read_of(port: Size) -> Call { :read(port, 8) }

test "the target gets a copy, which later writes to the source don't reach" {
  var station = Station.new()
  station.at(0, [:write(main, [1, 2, 3])])
  expect station.at(3, [:pass_on(main, out)]) == ["passed 3 bytes on"]
  expect station.at(6, [read_of(out), read_of(main)]) == ["fresh 010203", "fresh 010203"]

  station.at(10, [:write(main, [9])])
  expect station.at(16, [read_of(out)]) == ["fresh 010203"]
  expect station.at(23, [:pass_on(main, out)]) == ["passed 1 bytes on"]
  expect station.at(26, [read_of(out)]) == ["fresh 09"]
  expect station.run.incidents.is_empty()
}

test "a changeover gives the main sound, and then the reserve" {
  var station = Station.new()
  station.at(0, [:write(main, [1]), :write(reserve, [2, 2])])
  station.at(3, [:pass_on(main, out)])
  expect station.at(6, [read_of(out)]) == ["fresh 01"]
  station.at(13, [:pass_on(reserve, out)])
  expect station.at(16, [read_of(out)]) == ["fresh 0202"]
  expect station.run.incidents.is_empty()
}

test "a source with no value leaves the target alone, and one with no bytes doesn't" {
  var station = Station.new()
  expect station.at(3, [:pass_on(main, out)]) == ["passed nothing on"]
  expect station.at(6, [read_of(out)]) == ["empty"]
  expect station.at(13, [:write(out, [7]), :pass_on(main, out)]) == ["written", "passed nothing on"]
  expect station.at(16, [read_of(out)]) == ["fresh 07"]

  station.at(20, [:write(main, [])])
  expect station.at(23, [:pass_on(main, out)]) == ["passed 0 bytes on"]
  expect station.at(26, [read_of(out)]) == ["fresh "]
  expect station.run.incidents.is_empty()
}

test "a partition has to be a reader of the source and the writer of the target" {
  var station = Station.new(Wiring { reserve_readers: [:transmitter] })
  station.at(0, [:write(main, [1]), :write(reserve, [2])])
  expect station.at(3, [:pass_on(reserve, out)], catches: true) == ["caught bad_port"]
  expect station.at(6, [:pass_on(main, out), read_of(out)], catches: true)
    == ["caught bad_port", "empty"]

  // Writing a port gives no right to read it.
  expect station.at(10, [:pass_on(main, reserve), :pass_on(main, main)], catches: true)
    == ["caught bad_port", "caught bad_port"]
  expect station.run.incidents.is_empty()
}

test "the target has to fit the source's longest value, whatever the present one is" {
  var station = Station.new(Wiring { out_size: 2 })
  expect station.at(3, [:pass_on(main, out)], catches: true) == ["caught bad_size"]
  station.at(10, [:write(main, [1])])
  station.at(13, [:pass_on(main, out)])
  expect station.at(16, [read_of(out), :pass_on(main, out)], catches: true)
    == ["empty", "caught bad_port"]
  expect station.run.faults() == [(13, :changeover, :bad_size, :restart_partition)]
}

test "what was passed on stays if the step then fails" {
  var station = Station.new()
  station.at(0, [:write(main, [5, 6])])
  station.at(3, [:pass_on(main, out)], ending: none)
  expect station.at(6, [read_of(out)]) == ["fresh 0506"]
  expect station.run.faults() == [(3, :changeover, :task_failed, :restart_partition)]
}

test "a value can be passed on again" {
  var station = Station.new()
  station.at(0, [:write(main, [1, 2, 3, 4])])
  expect station.at(3, [:pass_on(main, out)]) == ["passed 4 bytes on"]
  expect station.at(6, [:pass_on(out, air)]) == ["passed 4 bytes on"]
  expect station.at(10, [read_of(air)]) == ["fresh 01020304"]
  expect station.run.incidents.is_empty()
}

test "a silent studio's last value goes stale, however often it's passed on" {
  var station = Station.new()
  station.at(0, [:write(main, [1])])
  for frame in 1..=12 {
    expect station.at(10 * frame - 7, [:pass_on(main, out)]) == ["passed 1 bytes on"]
    expect station.at(10 * frame - 4, [:pass_on(out, air)]) == ["passed 1 bytes on"]
    expect station.at(10 * frame, [read_of(air)])
      == [if frame <= 10 { "fresh 01" } else { "stale 01" }]
  }
}

test "a value that was passed on is judged by the target's limit" {
  (main_age, out_age, in_main, in_out) =
    each((5, 6, "stale", "fresh"), (6, 5, "fresh", "stale"), (0, 6, "stale", "fresh"))
  var station = Station.new(Wiring { main_age, out_age })
  station.at(0, [:write(main, [1])])
  station.at(3, [:pass_on(main, out)])
  expect station.at(6, [read_of(main), read_of(out)]) == ["{in_main} 01", "{in_out} 01"]
}

test "an old value replaces a newer one, and doesn't take on its age" {
  var station = Station.new(Wiring { out_age: 10 })
  station.at(0, [:write(reserve, [2])])
  station.at(13, [:write(out, [7]), :pass_on(reserve, out)])
  expect station.at(16, [read_of(out)]) == ["stale 02"]
}

test "a source with no value doesn't make the target's any younger" {
  var station = Station.new(Wiring { out_age: 10 })
  station.at(3, [:write(out, [7])])
  station.at(13, [:pass_on(main, out)])
  expect station.at(16, [read_of(out)]) == ["stale 07"]
}

test "passing a port on to itself changes nothing, not even the age" {
  var station = Station.new(Wiring { out_readers: [:changeover, :transmitter], out_age: 10 })
  expect station.at(3, [:pass_on(out, out), read_of(out)]) == ["passed nothing on", "empty"]
  station.at(13, [:write(out, [7, 8])])
  expect station.at(23, [:pass_on(out, out), read_of(out)]) == ["passed 2 bytes on", "fresh 0708"]
  expect station.at(26, [read_of(out)]) == ["stale 0708"]
  expect station.run.incidents.is_empty()
}
