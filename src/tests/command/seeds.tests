// What a seed gives.
import server/scenarios { CommandResult }
import /src/main { pressrun }

with scenarios

test "each of several nights is the one that its seed gives alone" {
  both = pressrun("--rush 2s --seed 7 --nights 2 --trace").stdout
  (second, _) = pressrun("--rush 2s --seed 8 --trace").stdout.cut_text("revisions  ")
  expect both.starts_with("seed 7\n") and both.contains("seed 8\n{second}revisions  ")
}

test "each night can be run again by the seed that's printed for it" {
  first = each(Int.min_value(), -1, Int.max_value() - 1, Int.max_value())
  (trace, _) =
    pressrun("--rush 1s --seed {first} --nights 3 --trace").stdout.cut_text("revisions  ")
  nights = trace.split_text("seed ").list()
  expect nights.size == 4
  for night in nights[1..] {
    (seed, some(lines)) = night.cut('\n') else panic("a seed has a line to itself")
    alone = pressrun("--rush 1s --seed {seed} --trace")
    expect alone.stderr == "" and alone.stdout.starts_with("{lines}revisions  ")
  }
}
