// The machine for main.tests and the main_*.tests files, which run the real main and the real
// Python on a fake disk.
import system { FakeDisk, FakeEnv, FakeLog, FakeStdout }
import ./samples { header, kiln_file }

fn studio() -> FakeDisk {
  var disk = FakeDisk.new()
  disk.files["kiln"] = copy kiln_file.bytes
  disk.files["pots"] = concat([header, "Mug,100,90,cone 6,,2\nTile,80,10,cone 06,yes,\n"])
  disk.files["empty"] = concat([header])
  disk.files["typo"] = concat([header, "Mug,100,9O,cone 6,,\n"])
  disk
}

with Env = FakeEnv.new(),
  Fs, Disk, FileInfo, FileControl = studio(),
  Log = FakeLog.new(),
  Stdout, Console = FakeStdout.new()

// Runs the command, whose arguments are separated by bars, and returns its exit code. Afterward,
// `Stdout.out` has only what this run printed.
pub fn shelves(arguments: Str) -> u8 {
  Env.arguments = arguments.split('|').map(word => Text(word))
  Stdout.out.clear()
  main()
}

// Runs the command on this list, expects it to succeed, and returns what it prints.
pub fn printed(options: Str, list: Str) -> Text {
  Fs.files["list"] = copy list.bytes
  expect shelves(if options == "" { "kiln|list" } else { "kiln|list|{options}" }) == 0
  Stdout.out.utf8_lossy()
}

pub fn refuses(arguments: Str, exit_code: u8, message: Str) {
  expect shelves(arguments) == exit_code
  expect Log.lines.last() == "shelves: {message}"
  expect Stdout.out == ""
}
