// The show has nine frames, at 10 a second.
fn cues_of(text: Str) -> List<Cue> { parse(text, 9, 10_000) }

test "a sheet has a cue on each line, apart from comments and blank lines" {
  expect cues_of("# Chords\n\n1 at 0s\r\n\t4  at 2.5s hold 1s# fades\n9 at 24h hold 20ms") == [
    Cue { frame: 0, time: 0s },
    Cue { frame: 3, time: 2500ms, hold: 1s },
    Cue { frame: 8, time: 24h, hold: 20ms },
  ]
  expect cues_of(each("", " \n# none\n")).is_empty()
}

test "times are written as for --hold" {
  time = each("90s", "1.5m", "1m30s", "1min 30s", "90 s", "90000000us", "PT1M30S")
  expect cues_of("2 at {time} hold {time}") == [Cue { frame: 1, time: 90s, hold: 90s }]
}

fn problem_of(line: Str) -> Problem? {
  _ = cues_of("3 at 1s\n\n{line}") catch e {
    expect e.line == 3
    return e.problem
  }

  none
}

test problem_of {
  "4"                       => :malformed
  "4 at"                    => :malformed
  "4 on 2s"                 => :malformed
  "hold at 2s"              => :malformed
  "4-5 at 2s"               => :malformed
  "4 at 2"                  => :malformed
  "4 at 2s 3s"              => :malformed
  "4 at 2.0000001s"         => :malformed
  "4 at hold 1s"            => :malformed
  "4 at 2s hold"            => :malformed
  "4 at 2s hold 1s hold 1s" => :malformed
  "4 at -2s"                => :malformed
  "0 at 2s"                 => :no_such_frame(0, 9)
  "10 at 2s"                => :no_such_frame(10, 9)
  "3 at 2s"                 => :out_of_order(3)
  "2 at 2s"                 => :out_of_order(3)
  "4 at 24h1us"             => :bad_time
  "4 at 1s"                 => :too_early(3, 1s)
  "6 at 1.2s"               => :too_early(5, 1200ms)
  "6 at 1.200001s"          => none
  "4 at 2s hold 19999us"    => :bad_hold
  "4 at 2s hold 1h1us"      => :bad_hold
  "4 at 2s hold 1h"         => none
}

test "the first cue has to be later than the frame before it" {
  expect cues_of("2 at 0s") fails Error { line: 1, problem: :too_early(1, 0s) }
  expect cues_of("5 at 300ms") fails Error { line: 1, problem: :too_early(4, 300ms) }
}

test "any words are read or refused" (picks: List<u8>) {
  words = ["\n", "\n2 at", "\n9 at", "7", "at", "hold", "1s", "50ms", "99999y", "--help", "#"]
  cues = cues_of(picks.map(pick => words[pick % 11]).join(" ")) catch _ { return }
  expect cues.is_sorted_by(cue => cue.frame) and cues.is_sorted_by(cue => cue.time)
}
