// What the real command prints, in the order of the report's parts.
import server/scenarios { run_command, write_file }
import ./command { with_tool }
import ./helpers { drawn_layout, random_trace }
import ./model { Model, read_events }
import ./policy { Policy }

// First and worst fit peak at 7.5% above best fit, and next fit at 10% above.
const close_peaks: [u8] = embed "../examples/close_peaks.trace"

// Returns the numbers on each line that begins with these words.
fn numbers_after(label: Str, text: Str) -> List<List<Int>> {
  rows = text.lines().filter(line => line.starts_with(label))
  rows.map(row => row.replace(",", "").words().filter_map(word => word.to_int()))
}

// Returns the text before the ranking's table, its rows with no places, sorted, and the text after.
fn without_order(output: Str, heading: Str) -> (Text, List<Text>, Text) {
  (before, some(rest)) = output.cut_text(heading) else panic("the heading is missing")
  (rows, some(after)) = rest.cut_text("\n\n") else panic("nothing follows the table")
  (before, rows.lines().map(row => Text(row[1..])).sorted(), after)
}

// The introduction and the samples

test "the report says which holes count as slivers" with scenarios {
  (options, input, bytes) = each(
    ("", "a 1 1000\na 2 1000\nr 1 500\na 3 500\n", "512"),
    ("", "a 1 1000\na 2 1000\nr 1 500\na 3 500\nf 3\na 4 8\n", "32"),
    ("", "a 1 2000\nr 1 1000\n", "1,008"),
    ("--limit 900", "a 1 400\na 2 400\nr 1 300\na 3 200\n", "208"),  // The last request fails.
    ("", "a 1 0x100000000000000\n", "72,057,594,037,927,952"),
    ("--min-block 2000 --align 64", "# nothing yet\n", "2,048"),
  )
  with_tool(() => {
    expect run_command(options, input: input).stdout.lines()[2]
      == "A hole under {bytes} bytes fits no request in this trace, and counts as slivers."
  })
}

test "the report says that most waste passes over frees" with scenarios {
  with_tool(() => {
    expect run_command("", input: "a 1 10000\na 2 8\nf 1\n").stdout.lines()[3]
      == "Most waste is the most bytes wasted just after a request. A free may leave more."
  })
}

test "every printed sample adds up to its region" (seed: u32) with scenarios {
  with_tool(() => {
    output = run_command("--samples 60 --limit 3K", input: random_trace(seed, 60)).stdout
    samples = output.lines().filter(line => line.starts_with("sample "))
    expect samples.size == 4 * 60
    for line in samples {
      numbers = line.replace(",", "").words().filter_map(word => word.to_int())
      expect numbers.size == 7 and numbers[1] == numbers[2..].sum()
    }
  })
}

test "every policy's samples are counted as the top of the report says" (
  seed: u32,
  header: u8,
  min_block: u8,
  doublings: u8,
  is_tight: Bool,
) with scenarios {
  set_time_limit(120s)
  layout = drawn_layout(8 + header % 32, 16 + min_block % 64, doublings % 4)
  limit = if is_tight { 2000 } else { max_size }
  input = random_trace(seed, 60, least_size: seed % 3 * 50)
  events = read_events(input).filter_map(event => event)
  options = "--header {layout.header} --align {layout.alignment} --min-block {layout.min_block}"
  with_tool(() => {
    output = run_command("{options} --limit {limit} --samples 60", input: input).stdout
    [[threshold]] = numbers_after("A hole under ", output) else panic("the threshold is missing")
    expect output.contains("\nMost waste is the most bytes wasted just after a request.")

    for at, policy in Policy.all {
      var model = Model { policy, layout, limit }, needs = List<Int>(), wastes = List<Int>()
      for index, sample in numbers_after("sample ", output)[60 * at..][..60] {
        [_, region, payload, _, _, slivers, holes] = sample else panic("a column is missing")
        _ = model.play(events[index])
        if events[index].size is some(size) {
          needs.push(model.need(size))
          wastes.push(region - payload)
        }

        free = model.pieces.filter(piece => piece.owner is none).map(piece => piece.size)
        live = model.pieces.filter(piece => piece.owner is not none)
        kept = live.sum(piece => piece.size - model.need(piece.payload))
        expect slivers == kept + free.filter(size => size < threshold).sum()
        expect holes == free.filter(size => size >= threshold).sum()
      }

      expect needs.min() == threshold
      most_waste = numbers_after("most waste ", output)[at]
      expect wastes.max() == most_waste[1] - most_waste[2]
    }
  })
}

test "each worst moment has a map, and moments on one line share it" with scenarios {
  first_fit = """
    Map at line 11 (peak, most waste, worst growth), 4 bytes to a character:
        0 |HH####################RR............................HH##RRRR....|
      256 |........................HH##RRRRHH##############################|
      512 |####################|

    == next fit ==
    """
  best_fit = """
    Map at line 10 (most waste), 4 bytes to a character:
        0 |....................................................HH##RRRRHH##|
      256 |##################RRSSSSHH##RRRR|

    == worst fit ==
    """
  with_tool(() => {
    output = run_command("two_holes.trace").stdout
    expect output.contains(first_fit) and output.contains(best_fit)
    expect output.count("Map at line") == 5
    expect run_command("two_holes.trace --limit 400").stdout.count("Map at line 11 (first failure)")
      == 3
    expect not run_command("two_holes.trace --limit 0").stdout.contains("Map at line")
  })
}

// The ranking

test "the example ends with the peaks and the ranking" with scenarios {
  ending = """
    == Where the bytes were at each peak ==
    policy     line  region  payload  headers  rounding  slivers  holes  waste
    first fit    11     592      296       32        40        0    224  50.0%
    next fit     11     592      296       32        40        0    224  50.0%
    best fit      5     384      316       32        36        0      0  17.7%
    worst fit    11     592      296       32        40        0    224  50.0%

    == Ranking ==
    policy        failed  peak region  extra space  holes examined  per request
    1. best fit        0          384         0.0%               3          0.4
    2. first fit       0          592        54.2%               3          0.4
    2. next fit        0          592        54.2%               3          0.4
    4. worst fit       0          592        54.2%               4          0.6

    Of the policies that served every request:
      least space:       best fit
      least search work: best fit, first fit, next fit

    """
  with_tool(() => {
    result = run_command("two_holes.trace")
    expect result.exit_code == 0 and result.stdout.last_bytes(ending.size) == ending
  })
}

test "a policy that failed ranks last, and is never named as the least" with scenarios {
  ending = """
    1. best fit        0          384         0.0%               3          0.4
    2. first fit       1          384            -               3          0.4
    2. next fit        1          384            -               3          0.4
    4. worst fit       1          384            -               4          0.6

    Of the policies that served every request:
      least space:       best fit
      least search work: best fit

    """
  with_tool(() => {
    result = run_command("two_holes.trace --limit 400")
    expect result.exit_code == 0 and result.stdout.last_bytes(ending.size) == ending
    expect result.stdout.count("\nfirst failure ") == 3
    expect run_command("two_holes.trace --limit 0").stdout
      .ends_with("No policy served every request.\n")
  })
}

test "an empty trace is a tie" with scenarios {
  with_tool(() => {
    result = run_command("", input: "# nothing\n")
    expect result.exit_code == 0 and result.stdout.count("\n1. ") == 4
  })
}

test "--spare reorders the ranking, and extra space is still from the smallest peak"
    with scenarios {
  ending = """
    == Ranking ==
    Peaks within 10.0% of the smallest are ranked by search work.
    policy        failed  peak region  extra space  holes examined  per request
    1. next fit        0        1,408        10.0%              11          0.8
    2. first fit       0        1,376         7.5%              13          1.0
    3. best fit        0        1,280         0.0%              19          1.5
    4. worst fit       0        1,376         7.5%              19          1.5

    Of the policies that served every request:
      least space:       best fit
      least search work: next fit

    """
  with_tool(() => {
    expect run_command("--spare 10", input: close_peaks).stdout.last_bytes(ending.size) == ending
  })
}

test "however much is spared, a policy that failed stays below one that didn't" with scenarios {
  ending = """
    1. first fit       0        1,376         7.5%              13          1.0
    2. best fit        0        1,280         0.0%              19          1.5
    3. worst fit       0        1,376         7.5%              19          1.5
    4. next fit        1        1,280            -              11          0.8

    Of the policies that served every request:
      least space:       best fit
      least search work: first fit

    """
  with_tool(() => {
    output = run_command("--spare 1000 --limit 1400", input: close_peaks).stdout
    expect output.last_bytes(ending.size) == ending
  })
}

test "--spare changes only the order and the places, and adds its line" (
  seed: u32,
  spare: Spare,
  limit: u16,
) with scenarios {
  set_time_limit(120s)
  with_tool(() => {
    write_file("trace", random_trace(seed, 60))
    options = "--limit {1500 + limit % 3000} --explain peak trace"
    usual = run_command(options).stdout
    heading = "== Ranking ==\n"
    line = "Peaks within {spare}% of the smallest are ranked by search work.\n"
    spared = run_command("--spare {spare} {options}").stdout
    expect without_order(spared, heading + line) == without_order(usual, heading)
    if spare == 0 { expect spared == usual.replace(heading, heading + line) }
  })
}

// The explanations

test "the worst growth is explained by its holes and its five heaviest pins" with scenarios {
  var input = ""
  sizes = [1016, 100, 1016, 100, 100, 2040, 100, 120, 100, 248, 100, 504, 100, 100, 100]
  for index, size in sizes { input.add("a {index + 1} {size}\n") }
  input.add("f 1\nf 3\nf 6\nf 8\nf 10\nf 12\nf 14\na 16 72\na 17 3000\n")
  best_fit = """
    == best fit, explained ==
    Requested: 3,000. Block needed: 3,008. Result: grew the region.
    moment     line  region  payload  headers  rounding  slivers  holes  waste
    explained    24   9,008    3,872       80        32       32  4,992  57.0%

    Map at line 24 (explained), 36 bytes to a character:
          0 |............................:##:............................###h|
      2,304 |##:........................................................h##:.|
      4,608 |.:###.......###:.............:##h#sS##h#########################|
      6,912 |###########################################################|

    blocks            count  bytes  largest
    live                 10  3,984    3,008
    holes from 32         1     32       32
    holes from 128        1    128      128
    holes from 256        1    256      256
    holes from 512        1    512      512
    holes from 1,024      2  2,048    1,024
    holes from 2,048      1  2,048    2,048

    pin  oldest line  address  blocks  bytes  hole before  hole after  if freed
    1.             2    1,024       1    112        1,024       1,024     2,160
    2.             4    2,160       2    224        1,024       2,048     3,296
    3.            11    5,040       1    112          256         512       880
    4.             7    4,432       1    112        2,048         128     2,288
    5.             9    4,672       1    112          128         256       496

    == worst fit, explained ==
    """
  with_tool(() => {
    expect run_command("--samples 0 --explain growth", input: input).stdout.contains(best_fit)
  })
}

test "a block that's served after its allocation failed keeps that line" with scenarios {
  input = "# a failed allocation\na 1 200\na 2 500\na 3 24\nr 2 100\nf 3\n# the end\n"
  ending = """
    == worst fit, explained ==
    Result: freed.
    moment     line  region  payload  headers  rounding  slivers  holes  waste
    explained     6     352      300       16         4        0     32  14.8%

    Map at line 6 (explained), 4 bytes to a character:
        0 |HH##################################################........HH##|
      256 |#######################R|

    blocks         count  bytes  largest
    live               2    320      208
    holes from 32      1     32       32

    pin  oldest line  address  blocks  bytes  hole before  hole after  if freed
    1.             3      240       1    112           32         end       144

    """
  with_tool(() => {
    output = run_command("--samples 0 --limit 400 --explain 999", input: input).stdout
    expect output.last_bytes(ending.size) == ending
  })
}

test "an empty region is explained with no map, and only the row of live blocks" with scenarios {
  ending = """

    == worst fit, explained ==
    Result: freed.
    moment     line  region  payload  headers  rounding  slivers  holes  waste
    explained     2       0        0        0         0        0      0      -

    blocks  count  bytes  largest
    live        0      0        0

    """
  with_tool(() => {
    output = run_command("--samples 0 --explain 2", input: "a 1 100\nf 1\na 2 8\n").stdout
    expect output.last_bytes(ending.size) == ending
  })
}

test "a policy with no such moment says only that" with scenarios {
  with_tool(() => {
    output = run_command("two_holes.trace --limit 400 --explain failure").stdout
    expect output.contains("\n\n== best fit, explained ==\nNo such moment.\n\n== worst fit, ")
    expect output.count("Requested: 200. Block needed: 208. Result: failed.\n") == 3
    expect output.count("Map at line 11 (explained)") == 3
  })
}
