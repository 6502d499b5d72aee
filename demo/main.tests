import system { FakeLog, FakeStdout }

test "the sound plays on, and the last subtitles arrive after their sender is stopped" {
  var stdout = FakeStdout.new()
  code = with Console = edit stdout, Log = FakeLog.new() { main() }
  expect code == 0
  expect stdout.out.utf8_lossy().lines()[1..] == [
    "|SSS.LLTT..SSS.M...  |  -18 LUFS  text ok  Hyvää iltaa.",
    "|SSS...TT..SSS.M...  |  -23 LUFS  text ok  Tässä ovat uutiset.",
    "  ! tick 27: decoder task_failed, so restart_task",
    "|SSS...TTTTSSS.M...  |  -22 LUFS  NO TEXT",
    "|SSS...TTLLSSS.M...  |  -24 LUFS  NO TEXT",
    "  ! tick 64: decoder deadline_missed, so restart_task",
    "  ! tick 67: decoder task_failed, so restart_partition",
    "|SSS...TT..SSS.M...  |  -23 LUFS  NO TEXT  Sää kylmenee.",
    "  ! tick 87: decoder task_failed, so stop_partition",
    "|SSS.......SSS.M...  |  -22 LUFS  NO TEXT  Lapissa sataa lunta.",
    "|SSS.......SSS.M...  |  -24 LUFS  NO TEXT",
    "  > the operator restarts the subtitles",
    "|SSS.LLTT..SSS.M...  |  -23 LUFS  text ok  Pahoittelemme häiriötä.",
    "|SSS...TT..SSS.M...  |  -22 LUFS  text ok  Hyvää yötä.",
  ]
}

test "a display that has been away passes over the lines that are too old" {
  var station = Station.new(), screen = ""
  for now in 0..3 * frame {
    station.kernel.tick(
      (role, edit machine) => match role {
        :mixer => mix(edit machine, station.wiring)
        :loader => load_page(edit machine)
        :decoder => decode(edit machine, station.wiring)
        :display if now < 2 * frame => :done
        :display => display(edit machine, station.wiring, edit screen)
      },
      _ => {},
    )
  }

  expect screen == "-22 LUFS  NO TEXT  Tässä ovat uutiset."
}
