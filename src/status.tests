import ./job
import ./progress { Progress }
import ./sample_runs { first_run }
import ./shop { sample_job }

fn report_at(confirmed: Size, sent: Size, broke: Int? = none) -> Text {
  report(Run { ..first_run(sample_job, Progress { sent, confirmed }), number: 2, broke })
}

test "a report has the settings and the metal from the confirmed commands alone" {
  expect report_at(17, 21) == """
    run 2: 17 of 27 commands confirmed
    sent but not confirmed: lines 19 to 22
    unrepeatable and in doubt: tap

    After the last confirmed command:
      tool     2, 3 mm across
      tip      x 10 y 8 z 6
      offset   x 0 y 0 z 5
      length   0.5
      spindle  300 rpm
      feed     210 mm/min
      coolant  off

    Metal that may remain (# uncut, 0 to 9 tenths of 5 mm, . none):
      ####################
      ####################
      ####################
      ##6666666666666666##
      ####################
    """
}

test "a cut that was only sent leaves the map as it was" {
  expect report_at(7, 10).cut_text("Metal").1 == report_at(7, 7).cut_text("Metal").1
  expect report_at(7, 10).contains("\n  ##66################\n")
}

test "a broken tool changes the map and what's in doubt, but not the counts or the settings" {
  shown = report_at(23, 25, broke: 9)
  expect shown.starts_with("""
    run 2: 23 of 27 commands confirmed
    run 2: cuts from line 9 on don't count
    sent but not confirmed: lines 25 to 26
    unrepeatable and in doubt: tap

    After
    """)
  expect shown.lines()[5..13] == report_at(23, 25).lines()[3..11]
  expect shown.cut_text("Metal").1 == report_at(7, 7).cut_text("Metal").1
}

test "a tool that broke after the last confirmed command adds nothing to the map" {
  expect report_at(7, 10, broke: 11).cut_text("Metal").1 == report_at(7, 7).cut_text("Metal").1
}

expect settings(State { tip: units.Point { x: 0, y: 0, z: 0 }, has_coolant: true })
  .ends_with("coolant  on")

test "before anything is confirmed, there are no settings to report" {
  expect report_at(0, 1)
    .starts_with("run 2: 0 of 27 commands confirmed\nsent but not confirmed: line 2\n\nMetal")
}

test "a large map is scaled down without hiding any metal" {
  metal = job.parse("""
    stock 80 3 10 cell 1 clearance 1
    metal 0 80*0
    metal 1 2*0 1*9.999 77*0
    metal 2 79*0 1*0.001
    """).metal
  expect map(metal).lines()[1..].join("\n") == "  .9{".".repeat(37)}0"
}
