// An evening's playout, in which the subtitles keep going wrong and the sound never notices.
//
// A panic in one step would end the program, and the sound with it, so each is proved to have none.

import playout {
  Fault, Kernel, Machine, PartitionId, Plan, Progress, QueuingPort, Recovery, SamplingPort,
}

const frame = 20
const line_size = 40
const max_line_age = 2 * frame
const teletext_page = 333

table Role | letter: Char {
  mixer    | 'S'
  loader   | 'L'
  decoder  | 'T'
  display  | 'M'
}

data Wiring { loudness: SamplingPort, heartbeat: SamplingPort, lines: QueuingPort }
data Station { kernel: Kernel<Role>, wiring: Wiring, subtitles: PartitionId }

fn Station.new() -> Station {
  var plan = Plan<Role>.new(frame)

  // Sound is never given up on. The others get three chances in any run of bad frames.
  keep_trying = Recovery { ladder: [:restart_task, :restart_partition], forget_after: 50 * frame }
  three_strikes = Recovery {
    ..keep_trying,
    ladder: [:restart_task, :restart_partition, :stop_partition],
  }

  sound = plan.add_partition(keep_trying)
  subtitles = plan.add_partition(three_strikes, memory: 8)
  monitoring = plan.add_partition(three_strikes)

  plan.add_window(sound, start: 0, length: 4)
  plan.add_window(subtitles, start: 4, length: 6)
  plan.add_window(sound, start: 10, length: 4)
  plan.add_window(monitoring, start: 14, length: 4)

  plan.add_task(sound, :mixer, period: 10, deadline: 4, memory: 8)
  plan.add_startup_task(subtitles, :loader, limit: 4)
  plan.add_task(subtitles, :decoder, period: frame, offset: 6, deadline: 4)
  plan.add_task(monitoring, :display, period: frame, offset: 14)

  wiring = Wiring {
    loudness: plan.add_sampling_port(sound, [monitoring], max_size: 1, max_age: 10),
    heartbeat: plan.add_sampling_port(subtitles, [monitoring], max_size: 0, max_age: 2 * frame),
    lines: plan.add_queuing_port(subtitles, monitoring, max_size: line_size, capacity: 4),
  }

  Station { kernel: Kernel.new(plan), wiring, subtitles }
}

// A block of sound takes three ticks to mix. The count of blocks lives in the task's memory.
fn mix(edit machine: Machine, wiring: Wiring) -> Progress {
  claim never panics

  if machine.steps_taken < 2 { return :busy }
  blocks = machine.load_int(:task, 0).checked_add(1) else fail Fault.task_failed
  machine.store_int(:task, 0, blocks)

  // The evening opens with line-up tone, which mustn't come back when a restart zeroes the count.
  is_tone = machine.start_reason == :power_on and blocks <= 2
  machine.write(wiring.loudness, [if is_tone { 18 } else { u8(22 + blocks % 3) }])
  :done
}

// A restart zeroes the subtitles' memory, so this sets their page again each time that they start.
fn load_page(edit machine: Machine) -> Progress {
  claim never panics

  if machine.steps_taken < 1 { return :busy }
  machine.store_int(:partition, 0, teletext_page)
  :done
}

// What the subtitle feed brings in each frame.
type Packet = lines(List<Text>) | corrupt_after(List<Text>) | endless

const feed: List<Packet> = [
  :lines(["Hyvää iltaa."]),
  :corrupt_after(["Tässä ovat uutiset."]),
  :endless,
  :corrupt_after([]),
  :corrupt_after(["Sää kylmenee.", "Lapissa sataa lunta."]),
  :lines([]),
  :lines([]),
  :lines(["Pahoittelemme häiriötä."]),
  :lines(["Hyvää yötä."]),
]

fn decode(edit machine: Machine, wiring: Wiring) -> Progress {
  claim never panics

  if machine.load_int(:partition, 0) != teletext_page { fail Fault.task_failed }
  if machine.steps_taken < 1 { return :busy }
  packet = feed.get(machine.now / frame) else fail Fault.task_failed  // The feed has run out.
  match packet {
    :endless => return :busy
    :lines(lines) => send_lines(edit machine, wiring, lines)
    :corrupt_after(lines) => {
      send_lines(edit machine, wiring, lines)
      fail Fault.task_failed
    }
  }

  machine.write(wiring.heartbeat, "")
  :done
}

fn send_lines(edit machine: Machine, wiring: Wiring, lines: [Text]) {
  for line in lines {
    if machine.send(wiring.lines, line) == :full { Log.line("the monitor missed a line") }
  }
}

// Shows the state of the other two, and one line of subtitles.
fn display(edit machine: Machine, wiring: Wiring, edit screen: Text) -> Progress {
  claim never panics

  var buffer = [u8(0); line_size]
  screen.add(match machine.read(wiring.loudness, edit buffer) {
    :fresh(_) => "-{buffer[0]} LUFS"
    :stale(_) | :empty => "NO SOUND"
  })

  screen.add(match machine.read(wiring.heartbeat, edit buffer) {
    :fresh(_) => "  text ok"
    :stale(_) | :empty => "  NO TEXT"
  })

  // A line stays queued until it has been shown, or is too old to show.
  while machine.look(wiring.lines, edit buffer) is some(line) {
    is_recent = line.age <= max_line_age
    if is_recent { screen.add("  {buffer[..line.size].utf8_lossy()}") }
    _ = machine.receive(wiring.lines, edit buffer)
    if is_recent { break }
  }

  :done
}

fn Station.play_frame(edit self) {
  var chart = "", screen = "", incidents = List<Text>()
  for _ in 0..frame {
    turn = @kernel.tick(
      (role, edit machine) => match role {
        :mixer => mix(edit machine, @wiring)
        :loader => load_page(edit machine)
        :decoder => decode(edit machine, @wiring)
        :display => display(edit machine, @wiring, edit screen)
      },
      it => incidents.push("tick {it.at}: {it.task.name} {it.fault.name}, so {it.action.name}"),
    )

    chart.push_char(turn.task?.letter else if turn.partition is none { ' ' } else { '.' })
  }

  Console.print("|{chart}|  {screen}")
  for incident in incidents { Console.print("  ! {incident}") }
}

fn main() {
  var station = Station.new()
  Console.print(
    "A row is a frame. S is sound, T subtitles, L their start-up, M monitoring, and a dot unused."
  )
  for number in 0..feed.size {
    if number == 7 {
      Console.print("  > the operator restarts the subtitles")
      station.kernel.restart(station.subtitles)
    }

    station.play_frame()
  }
}
