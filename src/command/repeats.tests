// Files that the log lists twice under two names, and scans that only seem to be.
import file_details
import io
import random
import sim
import system { FakeDisk }
import server/scenarios { run_command }
import ../hole_reader { read_hole }
import ../main { long_comment, refusal, scan_a, with_hole }
import ../samples { scan_of }
import ../settings { Settings }

test "a scan isn't counted again under another name" with scenarios {
  with_hole("start 10\ntray a\nmarker 10.3\ntray A\nmarker 10.6\n", [("a", scan_a)], () => {
    scenarios.main_host().edit_disk(disk => { disk.ignores_case = true })
    expect run_command("hole") == refusal("A: this tray is already listed, under another name")
  })
}

type Alias = symbolic_link | hard_link | linked_folder | other_case | copied_file

// Returns another name for the bytes of a scan. Only a copy is another file.
fn make_alias(alias: Alias, number: Int) -> Text {
  original: Path = "hole/t{number}"
  match alias {
    :symbolic_link => {
      file_details.make_symlink_below(io.Folder.open_to_edit("hole"), "alias", "t{number}")
    }
    :hard_link => file_details.make_hard_link(original, "hole/alias")
    :copied_file => io.copy_file(original, "hole/alias")
    :linked_folder => {
      file_details.make_symlink(".", "hole/alias")
      return "alias/t{number}"
    }
    :other_case => return "T{number}"
  }

  "alias"
}

// A hole of `count` scans of 1 mm, from t0 on, whose log also has an alias of the `original`.
data AliasedHole {
  count: Int,
  alias: Alias,
  original: Int,
  second: Int,  // how many trays the log has above the alias
  damaged: Int? = none,
  log_ending: Text = "",
}

// Returns the alias's name.
fn AliasedHole.write(self) -> Text {
  io.make_folders("hole")
  var names = List.filled_by(@count, number => "t{number}")
  for number, name in names {
    scan: List<u8> = if @damaged == number { [1] } else { scan_of([(:rock, 1)]) }
    io.save("hole/{name}", scan, durable: false)
  }

  names.insert(@second, make_alias(@alias, @original))
  io.save("hole/log.txt", names.map(name => "tray {name}").join("\n") + @log_ending)
  names[@second]
}

fn length_or_fault() -> Text {
  "{read_hole("hole", Settings {}).scanned} mm" catch e { e.message }
}

// The two names may be in one batch or in two, with a damaged scan above, between or below them.
test "no file is counted twice, and the shallowest fault is reported" (seed: u32, alias: Alias)
    with Fs, Disk, FileInfo, FileControl = FakeDisk.new() {
  Fs.ignores_case = alias is :other_case
  var rng = random.new(seed)
  count = 2 + rng.below(if rng.below(4) == 0 { 600 } else { 6 })
  (second, damaged) = (1 + rng.below(count - 1), rng.below(2 * count))
  second_name = AliasedHole { count, alias, original: rng.below(second), second, damaged }.write()
  found = length_or_fault()
  if alias is not :copied_file and second <= damaged {
    expect found == "{second_name}: this tray is already listed, under another name"
  } else if damaged < count {
    expect found == "t{damaged}: an odd number of bytes, so it's incomplete"
  } else {
    expect found == "{count + 1} mm"
  }
}

// Replaces two scans with copies, as a sync tool does. The second copy gets the inode that the
// first scan had, as it does on ext4.
fn replace_scans(first: Path, second: Path) {
  io.copy_file(first, "hole/copy")
  file_details.make_hard_link(first, "hole/freed")
  io.rename("hole/copy", first)
  reused = io.open_to_write("hole/freed")
  reused.resize(0)
  reused.add(io.read(second))
  io.rename("hole/freed", second)
}

// Replaces the scans just before a run's nth file operation, and returns false if it has fewer.
fn expect_despite_replacing(first: Path, second: Path, operation: Int, expected: Str) -> Bool {
  (exit_code, replaced) = sim.pause_at_file_operation(
    operation,
    1m,
    () => sim.process(() => {
      expect length_or_fault() == expected
      0
    }),
    _ => replace_scans(first, second) catch e { panic("{e}") },
  )

  expect exit_code == 0
  replaced is not none
}

test "a good hole isn't refused because its scans are replaced during the run"
    with Fs, Disk, FileInfo, FileControl = FakeDisk.new() {
  Fs.files["hole/log.txt"] = "tray a\ntray b\n{each("", long_comment())}".into_bytes()
  Fs.files["hole/a"] = scan_of([(:rock, 1)])
  Fs.files["hole/b"] = scan_of([(:rock, 2)])
  operation = each(1..=40)
  were_replaced = expect_despite_replacing("hole/a", "hole/b", operation, "3 mm")
  if operation == 40 { expect not were_replaced }  // So no operation was left out.
}

// Any two other scans are replaced, at any moment, so a false repeat may come before a real one.
test "a tray is a repeat just if its file is listed twice, whichever scans are replaced" (
  seed: u32,
  alias: Alias,
  is_long: Bool,
) with Fs, Disk, FileInfo, FileControl = FakeDisk.new() {
  Fs.ignores_case = alias is :other_case
  var rng = random.new(seed)
  count = 3 + rng.below(if rng.below(16) == 0 { 400 } else { 4 })
  original = rng.below(count)
  var others = List.filled_by(count, number => "t{number}").filter(name => name != "t{original}")
  rng.shuffle(edit others)
  second = original + 1 + rng.below(count - original)
  log_ending = "\n" + if is_long { long_comment() } else { "" }
  second_name = AliasedHole { count, alias, original, second, log_ending }.write()
  expected = if alias is :copied_file {
    "{count + 1} mm"
  } else {
    "{second_name}: this tray is already listed, under another name"
  }

  _ = expect_despite_replacing(
    "hole/{others[0]}",
    "hole/{others[1]}",
    1 + rng.below(4 * count + 10),
    expected,
  )
}
